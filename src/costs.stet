// The energy that a tick uses, in whole units.
import ./body { Leg, Pose, for_each_leg, leg_count }
import ./bounds { is_one_move }
import ./geometry { Point, full_turn, short_length }
import ./rules { is_travel_cost }
import ./stepping { Activity }
import ./support { Footprints }

// These are for each micrometer, and each thousandth of a degree.
const travel_price = 1
const turn_price = 2
const climb_price = 10

const step_price = 10_000

// A leg pays for each tick of a reflex, but only for so many in one step.
const reflex_price = 1000
const max_reflex_ticks = 30

type ReflexTicks = Int where 0 <= it <= max_reflex_ticks

pub data Cost { travel: Int = 0, climbing: Int = 0, steps: Int = 0, reflexes: Int = 0 }

pub fn Cost.total(self) -> Int { @travel + @climbing + @steps + @reflexes }

// How many ticks of reflexes each leg has been charged for since it last lifted.
pub type Meter { reflex_ticks: [ReflexTicks; leg_count] }

pub fn Meter.new() -> Meter { Meter { reflex_ticks: [0; leg_count] } }

// The most that reflexes can still cost before another leg lifts.
pub spec fn Meter.most_owed(self) -> Int { 1000 * (6 * 30 - @reflex_ticks.sum()) }

pub spec fn is_lift(activity: Activity, footprint: Point?) -> Bool {
  activity == :planted and footprint is none
}

spec fn is_reflex(activity: Activity) -> Bool { activity is :lifting_higher | :feeling_lower }

// A lift costs 10,000, and each of the first 30 ticks of reflexes after it costs 1,000.
pub spec fn Meter.has_charged(
  self,
  was: Meter,
  cost: Cost,
  activities: [Activity; leg_count],
  footprints: Footprints,
) -> Bool {
  opaque

  lifts = Leg.all.count(leg => is_lift(activities[Int(leg)], footprints[Int(leg)]))
  reflexes =
    Leg.all.count(leg => is_reflex(activities[Int(leg)]) and was.reflex_ticks[Int(leg)] < 30)
  cost.steps == 10_000 * lifts
    and cost.reflexes == 1000 * reflexes
    and every index, activity in activities {
      @reflex_ticks[index]
        == if is_lift(activity, footprints[index]) {
          0
        } else {
          min(was.reflex_ticks[index] + Int(is_reflex(activity)), 30)
        }
    }
}

// The cost of a tick that took the body from one pose to another, and ended on these footprints.
pub fn Meter.charge(
  edit self,
  from: Pose,
  to: Pose,
  activities: [Activity; leg_count],
  footprints: Footprints,
) -> Cost {
  proved require is_one_move(from.body(), to.body())
  claim is_travel_cost(result.travel, from.body(), to.body())
  claim result.climbing == 10 * max(to.center.z - from.center.z, 0)
  claim @has_charged(old self, result, activities, footprints)

  // The spring's reserve covers any tick and what's owed after it, and only a lift adds to that.
  claim result.travel + result.climbing + result.steps + result.reflexes + @most_owed() <= 250_000
  claim if result.steps == 0 { result.reflexes + @most_owed() == (old self).most_owed() }
  claim if activities == [Activity.planted; 6] and not footprints.has(none) { self == old self }
  claim never panics

  has_lifted =
    for_each_leg(leg => activities[Int(leg)] == :planted and footprints[Int(leg)] is none)
  is_charged = for_each_leg(leg => {
    activities[Int(leg)] is :lifting_higher | :feeling_lower
      and @reflex_ticks[Int(leg)] < max_reflex_ticks
  })

  @reflex_ticks = for_each_leg(leg => {
    if has_lifted[Int(leg)] { 0 } else { @reflex_ticks[Int(leg)] + Int(is_charged[Int(leg)]) }
  })

  Cost {
    travel: travel_cost(from, to),
    climbing: climb_price * max(to.center.z - from.center.z, 0),
    steps: step_price * has_lifted.count(is_so => is_so),
    reflexes: reflex_price * is_charged.count(is_so => is_so),
  }
}

fn travel_cost(from: Pose, to: Pose) -> Int {
  proved require is_one_move(from.body(), to.body())
  claim is_travel_cost(result, from.body(), to.body()) and 0 <= result <= 3000
  claim never panics

  distance = short_length(to.center.flat().minus(from.center.flat()))
  prove distance <= 1800

  // A heading wraps around, and the body took the shorter way.
  angle = (to.heading - from.heading).abs()
  travel_price * distance + turn_price * min(angle, full_turn - angle)
}
