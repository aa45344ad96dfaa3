// The energy that a tick uses, in whole units.
import ./body { Pose, leg_count }
import ./geometry { full_turn, short_length }
import ./stepping { Activity }
import ./support { Footprints }

// These are for each micrometer, and each thousandth of a degree.
const travel_price = 1
const turn_price = 2
const climb_price = 10

const step_price = 10_000

// A leg pays for each tick of a reflex, but only for so many in one step.
const reflex_price = 1000
const max_reflex_ticks = 30

type ReflexTicks = Int where 0 <= it <= max_reflex_ticks

pub data Cost { travel: Int = 0, climbing: Int = 0, steps: Int = 0, reflexes: Int = 0 }

pub fn Cost.total(self) -> Int { @travel + @climbing + @steps + @reflexes }

// How many ticks of reflexes each leg has been charged for since it last lifted.
pub type Meter { reflex_ticks: [ReflexTicks; leg_count] }

pub fn Meter.new() -> Meter { Meter { reflex_ticks: [0; leg_count] } }

// The cost of a tick that took the body from one pose to another, and ended on these footprints.
pub fn Meter.charge(
  edit self,
  from: Pose,
  to: Pose,
  activities: [Activity; leg_count],
  footprints: Footprints,
) -> Cost {
  var steps = 0, reflexes = 0
  for index, activity in activities {
    if activity == :planted and footprints[index] is none {
      @reflex_ticks[index] = 0
      steps += step_price
    } else if activity is :lifting_higher | :feeling_lower
        and @reflex_ticks[index] < max_reflex_ticks {
      @reflex_ticks[index] += 1
      reflexes += reflex_price
    }
  }

  climbing = climb_price * max(to.center.z - from.center.z, 0)
  Cost { travel: travel_cost(from, to), climbing, steps, reflexes }
}

fn travel_cost(from: Pose, to: Pose) -> Int {
  distance = short_length(to.center.flat().minus(from.center.flat()))

  // A heading wraps around, and the body took the shorter way.
  angle = (to.heading - from.heading).abs()
  travel_price * distance + turn_price * min(angle, full_turn - angle)
}
