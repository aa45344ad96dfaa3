// One leg's step, and the reflexes that its two foot switches trigger.
//
// The toy is blind. A foot sets off along a straight line, and only learns about the floor when its
// toe switch meets the side of a block, or its sole switch meets the top of one.
// - If the toe switch closes, the foot lifts higher. If it can't, it comes down where it is.
// - If the sole switch stays open, the foot feels lower. If it can't, it backs along its line.
//
// A leg keeps its old foothold within reach until it has a new one, so every step ends on a block.
// If the floor changes in midstride, other ground on its way back can take that foothold's place.
part proofs/stepping

import ./blocks { Change, ChangeError, Floor, is_clear, is_on_block, is_open, is_outside_blocks }
import ./body { Leg, Pose, max_drop, min_drop }
import ./geometry { Point, Vector, mm, short_length }
import ./rules {
  Body, can_reach, disk_is_in_square, is_close, is_in_range, is_nearby, reach_is_convex,
  is_within_a_pace, squared,
}

// How far the motors can move a foot in one tick, along the floor and up or down.
const pace_length = 4 * mm
const lift_speed = 3 * mm

// How high a foot lifts to begin with, and how far above a stubbed toe.
const step_height = 12 * mm

// What a leg did in a tick. lifting_higher and feeling_lower are the reflexes, and touching_down is
// the tick in which a foot makes a new footprint.
pub type Activity = planted | swinging | lifting_higher | feeling_lower | touching_down

pub type Limb {
  pub readonly foot: Point,
  // Where the foot is planted, or else the ground that it can go back to. That's where it lifted
  // from, unless the floor has changed since.
  pub readonly foothold: Point,
  // The height at which the foot last stood, which is all that the toy knows of the ground.
  pub readonly level: Int,
  swing: Swing?,
}
  claim if @swing is none { @foot == @foothold }
  claim if @swing is some(swing) { squared(swing.pace.x, swing.pace.y) < 4001 * 4001 }

// A foot moves by whole paces, so that it comes back through exactly the places that it has passed.
// It can get back at its peak, or at crest if a block behind it has been raised higher than that.
type Swing { pace: Vector, paces_taken: Int, paces_wanted: Int, peak: Int, crest: Int }

pub fn Limb.new(foothold: Point) -> Limb {
  Limb { foot: foothold, foothold, level: foothold.z, swing: none }
}

pub fn Limb.is_planted(self) -> Bool { @swing is none }

pub fn Limb.footprint(self) -> Point? {
  if @is_planted() { @foot } else { none }
}

// Whether the leg could stay where it is, and still finish or undo its step, with the body at pose.
pub fn Limb.allows(self, pose: Pose, leg: Leg) -> Bool {
  proved require is_nearby(pose.body(), @foot) and is_nearby(pose.body(), @foothold)
  claim never panics
  claim result == @fits(pose.body(), leg)

  if not pose.reaches(leg, @foot) { return false }
  swing = @swing else return true
  pose.reaches(leg, @foothold) and max(swing.peak, swing.crest) <= highest_reach(pose)
}

pub spec fn Limb.fits(self, body: Body, leg: Leg) -> Bool {
  can_reach(body, leg, @foot)
    and can_reach(body, leg, @foothold)
    and not (@swing is some(swing) and max(swing.peak, swing.crest) > body.z - 15_000)
}

// The foothold is on top of a block, and the foot is within reach, inside no block, and has a clear
// way back.
pub spec fn Limb.is_sound(self, floor: Floor, pose: Pose, leg: Leg) -> Bool {
  is_on_block(floor, @foothold)
    and is_outside_blocks(floor, @foot)
    and @fits(pose.body(), leg)
    and @can_go_back(floor)
    and @level.abs() <= 1 << 31
}

// Begins a step toward a target, unless that's less than a pace away.
pub fn Limb.lift(edit self, pose: Pose, target: Vector) {
  proved require @is_planted()
    and is_nearby(pose.body(), @foot)
    and is_close(pose.body(), target.x, target.y, 1_000_000)
  claim never panics
  claim @foot == old @foot and @foothold == old @foothold and @level == old @level
  claim if (target.x - @foothold.x).abs() > 4000 or (target.y - @foothold.y).abs() > 4000 {
    not @is_planted()
  }

  claim every floor: Floor {
    every leg: Leg {
      if (old self).is_sound(floor, pose, leg) { @is_sound(floor, pose, leg) }
    }
  }

  line = target.minus(@foothold.flat())
  length = short_length(line)
  if length < pace_length { return }

  paces = length.ceil_div(pace_length)
  proof pace_is_short(line.x, line.y, length, paces)
  @swing = Swing {
    pace: line.scaled(1, paces),
    paces_taken: 0,
    paces_wanted: paces,
    peak: peak_above(@foot, pose),
    crest: @foot.z,
  }
}

// The leg as it would be after a block has been given a new height. It fails if the leg can't allow
// that.
pub fn Limb.after(self, change: Change, floor: Floor, pose: Pose, leg: Leg) -> Limb
    fails ChangeError {
  spec changed = change.made_to(floor)

  proved require @is_sound(floor, pose, leg) and floor.is_in_range() and change.is_on(floor)
  claim if succeeds {
    result.is_sound(changed, pose, leg) and result.is_like(self, pose)
  }

  claim if @is_sound(changed, pose, leg) { succeeds }
  claim not (fails :no_such_block) and not (fails :height_out_of_range)
  claim never panics
  claim terminates

  ground = change.height_at(floor, @foot.flat())
  swing = @swing else {
    if ground != @foot.z { fail :under_a_foot }
    return self
  }

  if ground is some(top) and top > @foot.z { fail :foot_in_the_way }

  // The foothold is the farthest ground along the way back that the foot could get to and stand on.
  var found: Limb? = none
  var place = @foot.flat(), crest = @foot.z
  for paces in 0..=swing.paces_taken {
    // The foot can go back so many paces, to this place, at this height.
    invariant @foot.z <= crest <= highest_reach(pose)
    invariant place.x == @foot.x - paces * swing.pace.x
      and place.y == @foot.y - paces * swing.pace.y
    invariant can_reach(pose.body(), leg, place.at_height(@foot.z))
    invariant is_open(changed, place.x, place.y, crest)
    invariant every count in 0..paces {
      is_pace_open(changed, place.at_height(0), swing.pace, count, crest)
    }

    // What's found is sound, and a way back that's still good is followed to its end.
    invariant if found is some(limb) {
      limb.is_sound(changed, pose, leg) and limb.is_like(self, pose)
    }

    invariant if @is_sound(changed, pose, leg) { crest <= swing.way_back_height() }

    if change.height_at(floor, place) is some(top) and top >= lowest_reach(pose) {
      paces_wanted = max(swing.paces_wanted - swing.paces_taken + paces, 0)
      found = Limb {
        ..self,
        foothold: place.at_height(top),
        swing: Swing { ..swing, paces_taken: paces, paces_wanted, crest },
      }
    }

    if paces == swing.paces_taken { break }
    next = place.minus(swing.pace)
    proof reach_is_convex(
      pose.body(),
      leg,
      @foothold,
      place.at_height(@foot.z),
      next.at_height(@foot.z),
      swing.paces_taken - paces,
    )
    prove if @is_sound(changed, pose, leg) {
      is_pace_open(changed, next.at_height(0), swing.pace, 0, swing.way_back_height())
    } by {
      prove is_pace_open(
        changed,
        @foothold,
        swing.pace,
        swing.paces_taken - paces - 1,
        swing.way_back_height(),
      )
    }

    spec lower = crest
    crest = height_to_clear(change, floor, next, swing.pace, crest)
    proof way_grows_by_a_pace(changed, place, next, swing.pace, paces, lower, crest)
    if crest > highest_reach(pose) { break }
    place = next
  }

  found else fail :strands_a_foot
}

// The least height, from z up, at which a foot could go back over a pace to its start.
fn height_to_clear(change: Change, floor: Floor, start: Vector, pace: Vector, z: Int) -> Int {
  proved require change.is_on(floor)
    and is_in_range(Body { x: start.x, y: start.y, z: 0, heading: 0 }, 500_000)
  proved require pace.x.abs() <= 4001 and pace.y.abs() <= 4001
  claim result >= z and is_pace_open(change.made_to(floor), start.at_height(0), pace, 0, result)
  claim every other: Int {
    if other >= z and is_pace_open(change.made_to(floor), start.at_height(0), pace, 0, other) {
      other >= result
    }
  }

  claim never panics

  end = start.plus(pace)
  top_of_start = change.height_at(floor, start) else z
  top_along_x = change.height_at(floor, Vector { ..start, x: end.x }) else z
  top_along_y = change.height_at(floor, Vector { ..start, y: end.y }) else z
  max(max(z, top_of_start), max(top_along_x, top_along_y))
}

// Moves the foot for one tick, if it's in the air.
pub fn Limb.tick(edit self, floor: Floor, pose: Pose, leg: Leg) -> Activity {
  proved require @is_sound(floor, pose, leg) and floor.is_in_range()
  claim never panics
  claim if (old self).is_planted() { self == old self }
  claim @is_sound(floor, pose, leg) and is_within_a_pace(old @foot, @foot)
  claim (result == :planted) == (old self).is_planted()
  claim (result == :touching_down) == (@is_planted() and not (old self).is_planted())

  // Every step ends.
  claim @is_planted()
    or (@foothold == old @foothold
      and @level == old @level
      and @work_left(pose.center.z) < (old self).work_left(pose.center.z))

  edit swing = @swing else return :planted
  if swing.paces_taken != swing.paces_wanted {
    return swing.travel(edit @foot, proof_only(@foothold), floor, pose, leg)
  }

  lower = max(@foot.z - lift_speed, lowest_reach(pose))
  if floor.height_at(@foot.flat()) is some(top) and top >= lower {
    self = Limb(Point { ..@foot, z: top })
    return :touching_down
  }

  @foot.z = lower
  if lower == lowest_reach(pose) { swing.paces_wanted -= 1 }
  if lower < @level { :feeling_lower } else { :swinging }
}

// Raises the foot toward its peak, and moves it one pace, unless a block or its reach stops it.
fn Swing.travel(
  edit self,
  edit foot: Point,
  foothold: ProofOnly<Point>,
  floor: Floor,
  pose: Pose,
  leg: Leg,
) -> Activity {
  proved require @paces_taken != @paces_wanted and can_reach(pose.body(), leg, foothold)
  proved require @is_sound(foot, foothold, floor, pose, leg) and is_in_range(pose.body(), 300_000)
  claim never panics
  claim @is_sound(foot, foothold, floor, pose, leg) and is_within_a_pace(old foot, foot)
  claim @work_left(foot.z, pose.center.z) < (old self).work_left((old foot).z, pose.center.z)
  claim @pace == old @pace and result is :swinging | :lifting_higher

  if foot.z < @peak { foot.z = min(foot.z + lift_speed, @peak) }

  proof disk_is_in_square(@pace.x, @pace.y, 4001)
  direction = (@paces_wanted - @paces_taken).sign()
  next = foot.flat().plus(@pace.scaled(direction, 1)).at_height(foot.z)
  prove if direction < 0 { can_reach(pose.body(), leg, next) } by {
    reach_is_convex(pose.body(), leg, foothold, foot, next, @paces_taken)
  }

  prove if direction < 0 {
    is_pace_open(floor, foothold, @pace, @paces_taken - 1, @way_back_height())
  }

  if not pose.reaches(leg, next) {
    @paces_wanted = @paces_taken
    return :swinging
  }

  if is_toe_stubbed(floor, foot, next) {
    if foot.z == highest_reach(pose) { @paces_wanted = @paces_taken }
    @peak = max(@peak, peak_above(foot, pose))
    return :lifting_higher
  }

  prove if direction > 0 {
    is_pace_open(floor, foothold, @pace, @paces_taken, @way_back_height())
  }

  foot = next
  @paces_taken += direction
  :swinging
}

// This tries the other two corners of a pace too, or else a foot could slip between two blocks that
// only meet at an edge.
fn is_toe_stubbed(floor: Floor, foot: Point, next: Point) -> Bool {
  not is_clear(floor, next)
    or not is_clear(floor, Point { ..next, x: foot.x })
    or not is_clear(floor, Point { ..next, y: foot.y })
}

fn peak_above(foot: Point, pose: Pose) -> Int { min(foot.z + step_height, highest_reach(pose)) }
fn highest_reach(pose: Pose) -> Int { pose.center.z - min_drop }
fn lowest_reach(pose: Pose) -> Int { pose.center.z - max_drop }
