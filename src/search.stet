// Where a leg looks for a foothold when it's at full stretch, and the body is waiting for it.
part proofs/search

import ./body { Leg, leg_count }
import ./bounds { is_in_range, is_within_square }
import ./geometry { Rotation, Vector, cosine_of, degree, sine_of }
import ./rules { Body }

// The leg first steps straight across its reach, and then fans out to each side. These are the
// targets' bearings from its home, in degrees. A step feels along its whole line if it has to.
const bearings = [0, 40, -40, 80, -80, 120, -120]

// In the rhythm, nothing limits how long the legs can keep the body waiting by taking turns to be
// in its way, or the caller can by changing blocks. This is the limit. On a floor that's left alone
// it's rarely reached, though one search by a weak toy can take that long.
const ticks_to_stop_trying = 5000

// How many lines each leg has tried, and how many ticks the body has waited, since it last went
// anywhere. The tries also start again if the ground nearby changes.
pub type Search { tries: [Size; leg_count], ticks_waited: Size = 0 }
  claim @ticks_waited <= ticks_to_stop_trying and every count in @tries { count <= 7 }

// The ticks that are left, and then the tries. Until the ticks are gone, any tries can come back.
pub spec fn Search.budget(self) -> Int {
  opaque

  claim result >= 0

  tries_gone = if @is_time_to_stop_trying() { @tries.sum() } else { 0 }
  (ticks_to_stop_trying - @ticks_waited) + (6 * 7 - tries_gone)
}

pub fn Search.new() -> Search { Search { tries: [0; leg_count] } }

pub spec fn Search.tries_by(self, leg: Leg) -> Int { @tries[Int(leg)] }

pub spec fn Search.waited(self) -> Int { @ticks_waited }

pub fn Search.wait(edit self) {
  claim @tries == old @tries
  claim if (old self).is_time_to_stop_trying() {
    self == old self
  } else {
    @budget() < (old self).budget()
  }

  if not @is_time_to_stop_trying() { @ticks_waited += 1 }
}

// Once it's time to stop trying, tries stay used up, so that the wait still ends.
pub fn Search.give_tries_back(edit self) {
  claim @budget() == (old self).budget()

  if not @is_time_to_stop_trying() { @tries = [0; leg_count] }
}

// The legs can still use the tries that they have left. A halt says that the toy has stopped trying
// once one of them has none.
pub fn Search.is_time_to_stop_trying(self) -> Bool { @ticks_waited >= ticks_to_stop_trying }

pub fn Search.is_exhausted(self, leg: Leg) -> Bool { @tries[Int(leg)] >= bearings.size }

pub fn Search.next_target(edit self, leg: Leg, foothold: Vector, home: Vector) -> Vector {
  spec origin = Body { x: home.x, y: home.y, z: 0, heading: 0 }

  require not @is_exhausted(leg)

  // A rotation takes up to 400 mm along each axis and at most doubles it, and 9/10 of that is 720.
  proved require is_in_range(origin) and is_within_square(origin, foothold.x, foothold.y, 400_000)
  claim is_within_square(origin, result.x, result.y, 720_000)
  claim never panics
  claim every other: Leg {
    @tries_by(other) == (old self).tries_by(other) + Int(other == leg)
  }

  claim @ticks_waited == old @ticks_waited
  claim @budget() == (old self).budget() - Int(@is_time_to_stop_trying())

  // The target is more than a pace away, unless the foot is close to its home.
  claim (result.x - foothold.x).abs() > 4000
    or (result.y - foothold.y).abs() > 4000
    or ((foothold.x - home.x).abs() <= 10_000 and (foothold.y - home.y).abs() <= 10_000)

  bearing = Rotation(bearings[@tries[Int(leg)]] * degree)
  proof bearing_leads_away(@tries[Int(leg)], home.x - foothold.x, home.y - foothold.y)
  @tries[Int(leg)] += 1

  // Stopping short of full reach leaves the body room to move in any direction afterward.
  home.plus(bearing.turn(home.minus(foothold)).scaled(9, 10))
}
