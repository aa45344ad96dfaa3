// Checks what a tick costs, and what that does to the spring.
import windup { Cost, Frame, Leg, Point, Walker }
import /src/plain { distance }
import ./frames { has_lifted, is_down, is_in_reflex }

// The strength that a walker's next tick should have.
pub fn expected_strength(walker: Walker) -> Int {
  spring = walker.spring else return walker.strength
  min(walker.strength, walker.strength * (spring.size + 4 * spring.left) / (2 * spring.size))
}

// Whether a walker should be run down in its next tick.
pub fn should_be_run_down(walker: Walker) -> Bool {
  spring = walker.spring else return false
  spring.left < 250_000 or expected_strength(walker) < 20 <= walker.strength
}

// How many ticks of reflexes each leg has shown since it was last on the floor.
pub data CostChecker { reflex_ticks: [Int; 6] = [0; 6] }

// Takes each tick in turn.
pub fn CostChecker.check(edit self, before: Frame, after: Frame) {
  for leg in Leg.all {
    if is_down(after, leg) { @reflex_ticks[Int(leg)] = 0 }
    if is_in_reflex(after, leg) { @reflex_ticks[Int(leg)] += 1 }
  }

  length = distance(before.center, Point { ..after.center, z: before.center.z })
  angle = (after.heading - before.heading + 180_000).floor_mod(360_000) - 180_000
  expect F64(after.cost.travel - 2 * angle.abs()) == length.floor()
  expect after.cost.climbing == 10 * max(after.center.z - before.center.z, 0)
  expect after.cost.steps == 10_000 * Leg.all.count(leg => has_lifted(before, after, leg))
  expect after.cost.reflexes
    == 1000 * Leg.all.count(leg => is_in_reflex(after, leg) and @reflex_ticks[Int(leg)] <= 30)
  expect after.halt is none or after.cost == Cost {}
}

// The walker is the one that has just shown the frame.
pub fn check_books(left_before: Int?, frame: Frame, walker: Walker) {
  cost = frame.cost.travel + frame.cost.climbing + frame.cost.steps + frame.cost.reflexes
  expect frame.energy_left == left_before.map(left => left - cost)
  expect frame.energy_left == walker.spring?.left
  expect not (frame.energy_left is some(left) and left < 0)
}
