// The rig checks the spring's books in every frame, and what a toy does once it's run down.
import random
import windup { Command, Cost, Halt, Percent, Point, Strength, mm }
import ./support/chance { tamper_with_floor }
import ./support/floors {
  cluttered_rig, heading_for, level_lane_rig, post_rig, square_rig, step_up_rig,
}
import ./support/frames { legs_down }
import ./support/rig { Rig, forward }

const run_down = Halt { is_run_down: true }

test "a large spring pays for the whole way to the lane's end" {
  var rig = step_up_rig()
  rig.walker.fit_spring(100_000_000)
  expect "{rig.run_to_halt(forward)}" == "no foothold for left_front"
  expect rig.ticks() == 2298 and rig.latest().center.x == 904_827
  expect rig.total_cost()
    == Cost { travel: 784_827, climbing: 250_000, steps: 1_000_000, reflexes: 510_000 }
  expect rig.latest().energy_left == 97_455_173
}

fn strong_rig() -> Rig {
  var rig = step_up_rig()
  rig.walker.strength = 100
  rig.walker.fit_spring(1_000_000)
  rig
}

test "with less than 250,000 left, it finishes its steps, and halts without rising" {
  var rig = strong_rig()
  last = rig.run(forward, 228)
  expect last.energy_left == 249_590
  expect last.center == Point { x: 383_750, y: 140 * mm, z: 76_666 }

  expect rig.run_to_halt(forward) == run_down
  halted = rig.latest()
  expect rig.ticks() == 242 and halted.strength == 98 and halted.energy_left == 244_590
  expect rig.run(forward, 100) == halted
  expect rig.frames[228..].all(frame => frame.center == last.center)
  expect halted.center.z < halted.joints.sum(joints => joints.foot.z).floor_div(6) + 60 * mm
}

test "a run-down toy gives its other reasons first, and walks on without its spring" {
  var rig = strong_rig()
  expect "{rig.run_to_halt(forward)}" == "the spring has run down"
  expect "{rig.run_to_halt(Command {})}" == "told to stop, the spring has run down"
  rig.walker.strength = 19
  expect "{rig.run_to_halt(Command {})}"
    == "told to stop, the motors are too weak, the spring has run down"

  rig.walker.remove_spring()
  rig.walker.strength = 35
  expect rig.run_to_column(14).energy_left is none
}

test "a toy with exactly 250,000 left isn't run down" {
  var rig = strong_rig()
  _ = rig.run_to_halt(forward)
  expect rig.walker.wind(249_999 - 244_590) == 5409
  expect rig.run(forward, 1).halt == run_down
  expect rig.walker.wind(1) == 1
  expect rig.run(forward, 1).halt is none
}

test "a run-down toy sinks to its ride height before it halts" {
  var rig = square_rig((column, _) => if column >= 15 { -40 } else { 0 })
  rig.walker.strength = 100
  rig.walker.fit_spring(500_000)
  while not rig.is_run_down() { _ = rig.run(forward, 1) }
  last = rig.latest()

  expect rig.run_to_halt(forward) == run_down
  halted = rig.latest()
  expect halted.center.z < last.center.z
  expect halted.center.z == halted.joints.sum(joints => joints.foot.z).floor_div(6) + 60 * mm
}

test "a run-down toy doesn't report what's in its way" {
  var rig = post_rig()
  rig.walker.strength = 100
  var trial = copy rig
  expect trial.run_to_halt(forward) == Halt { is_body_blocked: true }

  // This spring runs down just as the body gets to the post.
  rig.walker.fit_spring(trial.total_cost().total() + 249_999)
  expect rig.run_to_halt(forward) == run_down
  rig.walker.remove_spring()
  expect rig.run(forward, 1).halt == Halt { is_body_blocked: true }
}

fn wound_lane_rig() -> Rig {
  var rig = level_lane_rig(200)
  rig.walker.fit_spring(10_000_000)
  rig
}

test "as the spring fades, the toy slows to a ripple and a wave, and then halts" {
  var rig = wound_lane_rig()
  expect rig.run_to_halt(forward) == run_down
  expect rig.frames.find_where(frame => frame.strength == 34) == 3003
  expect rig.frames.find_where(frame => frame.gait == :ripple) == 3061
  expect rig.frames.find_where(frame => frame.gait == :wave) == 3839
  expect rig.frames.find_where(frame => frame.strength == 19) == 4704

  halted = rig.latest()
  expect rig.ticks() == 4723 and halted.center.x == 4_922_504 and halted.energy_left == 347_496
  expect halted.cost.total() == 0 and rig.run(forward, 100) == halted
  expect rig.walker.strength == 35
}

// Returns the whole millimeters that one winding takes the toy.
fn distance_at(speed: Percent) -> Int {
  var rig = wound_lane_rig()
  while rig.run(Command { speed }, 1).halt is none {}
  expect rig.latest().halt == run_down
  rig.latest().center.x / mm - 120
}

test distance_at {
  100 => 4802
  50  => 3209
  10  => 877
  7   => 634
  5   => 867
}

// Returns the tick in which the toy halts at full speed, and the energy that it leaves unused.
fn unused_at(strength: Strength) -> (Int, Int?) {
  var rig = wound_lane_rig()
  rig.walker.strength = strength
  expect rig.run_to_halt(forward) == run_down
  (rig.ticks(), rig.latest().energy_left)
}

test unused_at {
  20 => (9032, 2_499_726)
  25 => (5732, 1_499_793)
  30 => (6046, 823_162)
  35 => (4723, 347_496)
  40 => (4457, 242_609)
}

test "wound again, it goes on from where it stands, and a copy doesn't" {
  var rig = wound_lane_rig()
  _ = rig.run_to_halt(forward)
  var unwound = copy rig.walker

  expect rig.walker.wind(20_000_000) == 9_652_504
  next = rig.run(forward, 1)
  expect next.strength == 35 and next.halt is none
  expect next.cost.total() == 416 and next.energy_left == 9_999_584
  last = rig.run(forward, 479)
  expect last.center.x == 5_481_670 and last.energy_left == 8_860_834

  expect unwound.spring?.left == 347_496 and unwound.tick(forward).halt == run_down
}

test "whether a faded toy is run down depends on its set strength" {
  var rig = wound_lane_rig()
  _ = rig.run_to_halt(forward)
  rig.walker.strength = 20
  expect rig.run(forward, 1).halt == run_down
  rig.walker.strength = 19
  expect rig.run(forward, 1).halt == Halt { is_too_weak: true }
  rig.walker.strength = 36
  expect rig.run(forward, 1).halt is none
}

// Pits make for the longest reflexes, and so for the most to pay after the toy has run down.
test "the least that lets a toy go on always pays for its steps" (seed: Int) {
  var rig = cluttered_rig(seed, 90, 50, heading: heading_for(seed)), rng = random.new(seed)
  rig.walker.strength = 100
  _ = rig.run(forward, 100)
  rig.walker.fit_spring(500_000)
  for _ in 0..5 {
    for _ in 0..100 + rng.below(100) {
      _ = rig.walker.wind(max(250_000 - (rig.walker.spring?.left else panic("it's fitted")), 0))
      _ = rig.run(forward, 1)
    }

    expect not rig.is_run_down() or rig.run_to_halt(forward).is_run_down
  }
}

test "a run-down toy gets its feet down, though blocks change before every tick" (seed: Int) {
  var rig = cluttered_rig(seed, 60, 20, heading: heading_for(seed)), rng = random.new(seed)
  rig.walker.strength = 100
  _ = rig.run(forward, rng.below(200))
  rig.walker.fit_spring(500_000)
  for _ in 0..3000 {
    if rig.is_run_down() { break }
    if rig.run(forward, 1).halt is not none { return }
  }

  deadline = rig.frames.size + 2000
  while rig.run(forward, 1).halt is none {
    for _ in 0..5 { _ = tamper_with_floor(edit rig, edit rng) }
    expect rig.frames.size < deadline
  }

  expect rig.latest().halt?.is_run_down == true and legs_down(rig.latest()) == 6
}
