// Six coupled counters, one for each leg, that say when to step.
//
// A leg is due to lift when its counter fills, and should land early in the next count. There's no
// schedule. Each counter only hurries or delays its neighbors, and the gait emerges from that. A
// counter also waits for a leg that's late, so the others slow down with it.
import ./body { Leg, leg_count }
import ./gait { Gait }

// Every gait's cycle divides this.
const period = 14_400

// Each tick, a counter is nudged by this fraction of its disagreement with a neighbor. Much less
// wouldn't let one waiting counter hold back the other five.
const nudge_divisor = 4

// On each side, steps travel from the rear to the front, a turn apart. The middle legs keep the
// sides half a cycle apart. These links mustn't form a loop, because the nudges around a loop can
// cancel out and lock in a wrong rhythm.
const side_links: [(Leg, Leg); 4] = [
  (:left_rear, :left_middle),
  (:left_middle, :left_front),
  (:right_rear, :right_middle),
  (:right_middle, :right_front),
]

pub type Rhythm { counters: [Int; leg_count] }
  claim every counter in @counters { 0 <= counter < 2 * period }

// Starts as a tripod, with the left front leg and its two partners due.
pub fn Rhythm.new() -> Rhythm {
  Rhythm { counters: [period, period / 2, period, period / 2, period, period / 2] }
}

pub fn Rhythm.is_due(self, leg: Leg) -> Bool { @counters[Int(leg)] >= period }

// Starts a new count for a leg that has taken its turn.
pub fn Rhythm.restart(edit self, leg: Leg) {
  require @is_due(leg)

  @counters[Int(leg)] -= period
}

pub fn Rhythm.tick(edit self, gait: Gait, is_airborne: fn(Leg) -> Bool) {
  rate = period / gait.cycle_ticks()
  turn = period / gait.turns

  var pulls = [0; leg_count]
  for (leader, follower) in side_links { @add_pull(edit pulls, leader, follower, turn) }
  @add_pull(edit pulls, :left_middle, :right_middle, period / 2)

  for leg in Leg.all {
    is_late = is_airborne(leg) and @counters[Int(leg)] >= turn
    if is_late or @is_due(leg) { continue }

    // A nudge can stop a counter or double its rate, but never runs it backward.
    @counters[Int(leg)] += rate + (pulls[Int(leg)] / nudge_divisor).clamp(-rate, rate)
  }
}

// Pulls two counters, equally and by the shorter way around, toward being `lag` apart.
fn Rhythm.add_pull(self, edit pulls: [Int; leg_count], leader: Leg, follower: Leg, lag: Int) {
  proved require 0 <= lag <= period and every pull in pulls { pull.abs() <= 10 * period }
  claim every index, pull in pulls { (pull - (old pulls)[index]).abs() <= period }
  claim never panics

  lead = @counters[Int(leader)] - @counters[Int(follower)]
  excess = (lead - lag + period / 2).floor_mod(period) - period / 2
  pulls[Int(leader)] -= excess
  pulls[Int(follower)] += excess
}
