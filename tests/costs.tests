// The rig checks each frame's cost against what the frames show.
import windup { Command, Cost, Frame, Leg, degree }
import ./support/floors {
  centered_square_rig, level_square_rig, small_square_rig, square_rig, step_up_rig,
}
import ./support/rig { forward }

test "a straight walk on a level floor only pays for travel and steps" {
  var rig = centered_square_rig()
  first = rig.run(forward, 1).cost
  expect first == Cost { travel: 1250, steps: 30_000 } and first.total() == 31_250
  _ = rig.run(forward, 479)
  expect rig.total_cost() == Cost { travel: 578_750, steps: 600_000 }
}

test "a step that would be shorter than 4 mm is skipped, and costs nothing" {
  var slower = small_square_rig(), faster = small_square_rig()
  skipped = slower.run(Command { speed: 7 }, 1)
  expect not skipped.footprints.has(none) and skipped.cost.total() == 87

  taken = faster.run(Command { speed: 8 }, 1)
  expect Leg.all.filter(leg => taken.footprints[Int(leg)] is none)
    == [:left_front, :left_rear, :right_middle]
  expect taken.cost == Cost { travel: 100, steps: 30_000 }
}

test "a turn on the spot pays for its angle" {
  var rig = centered_square_rig()
  _ = rig.run(Command { turn: 100 }, 480)
  expect rig.total_cost() == Cost { travel: 520_412, steps: 600_000 }
}

test "a turn costs the same when the heading wraps around" {
  var rig = level_square_rig(heading: each(0, 360 * degree - 1))
  expect rig.run(Command { turn: each(-100, 100) }, 1).cost.travel == 2 * 562
}

fn reflex_ticks(frame: Frame) -> Int {
  frame.activities.count(activity => activity is :lifting_higher | :feeling_lower)
}

test "only the first 30 ticks of reflexes in a step are charged" {
  var rig = step_up_rig()
  _ = rig.run_to_halt(forward)
  expect rig.frames.sum(reflex_ticks) == 708
  expect rig.total_cost()
    == Cost { travel: 784_827, climbing: 250_000, steps: 1_000_000, reflexes: 510_000 }
}

test "sinking is free, and gives nothing back" {
  var rig = square_rig((column, _) => if column >= 14 { -25 } else { 0 })
  expect rig.run_to_column(20).center.z == 35_000
  expect rig.total_cost().climbing == 0
}
