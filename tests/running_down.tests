// The rig checks the spring's books in every frame, and what a toy does once it's run down.
import windup { Command, Cost, Halt, Point, mm }
import ./rig { Rig, forward, step_up_rig }

const run_down = Halt { is_run_down: true }

// The number of the latest tick. The rig's first frame is from before the walk.
fn ticks(rig: Rig) -> Int { rig.frames.size - 1 }

test "a large spring pays for the whole way to the table's edge" {
  var rig = step_up_rig()
  rig.walker.fit_spring(100_000_000)
  expect "{rig.run_to_halt(forward)}" == "no foothold for left_front"
  expect ticks(rig) == 2298 and rig.latest().center.x == 904_827
  expect rig.total_cost()
    == Cost { travel: 784_827, climbing: 250_000, steps: 1_000_000, reflexes: 510_000 }
  expect rig.latest().energy_left == 97_455_173
}

fn strong_rig() -> Rig {
  var rig = step_up_rig()
  rig.walker.strength = 100
  rig.walker.fit_spring(1_000_000)
  rig
}

test "with less than 250,000 left, it finishes its steps, and halts without rising" {
  var rig = strong_rig()
  last = rig.run(forward, 228)
  expect last.energy_left == 249_590
  expect last.center == Point { x: 383_750, y: 140 * mm, z: 76_666 }

  expect rig.run_to_halt(forward) == run_down
  halted = rig.latest()
  expect ticks(rig) == 242 and halted.energy_left == 244_590
  expect rig.run(forward, 100) == halted
  expect rig.frames[228..].all(frame => frame.center == last.center)
  expect halted.center.z < halted.joints.sum(joints => joints.foot.z).floor_div(6) + 60 * mm
}

test "a run-down toy gives its other reasons first, and walks on without its spring" {
  var rig = strong_rig()
  expect "{rig.run_to_halt(forward)}" == "the spring has run down"
  expect "{rig.run_to_halt(Command {})}" == "told to stop, the spring has run down"
  rig.walker.strength = 19
  expect "{rig.run_to_halt(Command {})}"
    == "told to stop, the motors are too weak, the spring has run down"

  rig.walker.remove_spring()
  rig.walker.strength = 35
  expect rig.run_to_column(14).energy_left is none
}

test "a toy with exactly 250,000 left isn't run down" {
  var rig = strong_rig()
  _ = rig.run_to_halt(forward)
  expect rig.walker.wind(249_999 - 244_590) == 5409
  expect rig.run(forward, 1).halt == run_down
  expect rig.walker.wind(1) == 1
  expect rig.run(forward, 1).halt is none
}

test "a run-down toy sinks to its ride height before it halts" {
  var rig = Rig((column, _) => if column >= 15 { -40 } else { 0 })
  rig.walker.strength = 100
  rig.walker.fit_spring(500_000)
  while not rig.is_run_down() { _ = rig.run(forward, 1) }
  last = rig.latest()

  expect rig.run_to_halt(forward) == run_down
  halted = rig.latest()
  expect halted.center.z < last.center.z
  expect halted.center.z == halted.joints.sum(joints => joints.foot.z).floor_div(6) + 60 * mm
}

test "changing the spring doesn't start a new search" {
  var rig = step_up_rig()
  halt = rig.run_to_halt(forward)
  rig.walker.fit_spring(500_000)
  expect rig.run(forward, 1).halt == halt
  _ = rig.walker.wind(1)
  expect rig.run(forward, 1).halt == halt
  rig.walker.remove_spring()
  expect rig.run(forward, 1).halt == halt
}

test "a run-down toy doesn't report what's in its way" {
  var rig = Rig((column, row) => if (column, row) == (15, 20) { 61 } else { 0 })
  rig.walker.strength = 100
  var trial = copy rig
  expect trial.run_to_halt(forward) == Halt { is_body_blocked: true }

  // This spring runs down just as the body gets to the post.
  rig.walker.fit_spring(trial.total_cost().total() + 249_999)
  expect rig.run_to_halt(forward) == run_down
  rig.walker.remove_spring()
  expect rig.run(forward, 1).halt == Halt { is_body_blocked: true }
}
