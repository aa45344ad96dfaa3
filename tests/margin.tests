// Walks that the 5 mm margin has to change, or to leave alone. The rig checks each frame's balance.
import random
import windup { Command, Vector, mm }
import ./support/floors { centered_square_rig, lane_rig }
import ./support/rig { Rig, backward, forward }

fn walk_to_the_edge(height_of: fn(Int, Int) -> Int) {
  var rig = lane_rig(24, height_of)
  halt = rig.run_to_halt(forward)
  expect halt.has_no_foothold.has(true) and not halt.is_body_blocked
  expect rig.latest().center.x > 880 * mm
}

test "it keeps the margin down a step or up one, and goes on to the lane's end" {
  height = each(-40, 25)
  walk_to_the_edge((column, _) => if column >= 8 { height } else { 0 })
}

test "it keeps the margin over a checkerboard, and goes on to the lane's end" {
  walk_to_the_edge((column, row) => if 8 <= column <= 15 { (column + row) % 2 * 15 } else { 0 })
}

test "a weak toy keeps the margin as it walks backward" {
  var rig = centered_square_rig()
  rig.walker.strength = 30
  expect rig.run(backward, 480).center.x <= 450 * mm
  expect not rig.has_halted()
}

test "it keeps the margin over 20 columns of rubble, without halting" {
  var rng = random.new(each(0..24))
  var rig = lane_rig(40, (column, _) => if 8 <= column < 28 { rng.below(46) } else { 0 })
  _ = rig.run_to_column(32)
  expect not rig.has_halted()
}

// Covers all that each frame shows. The tests' checksums are from before there was a margin.
fn checksum(rig: Rig) -> Int {
  var numbers = List<Int>()
  for frame in rig.frames {
    numbers.extend([frame.center.x, frame.center.y, frame.center.z, frame.heading])
    numbers.extend([Int(frame.gait), Int(frame.halt is none)])
    for index, joints in frame.joints {
      numbers.extend([Int(frame.activities[index]), Int(frame.footprints[index] is none)])
      for point in [joints.hip, joints.knee, joints.foot] {
        numbers.extend([point.x, point.y, point.z])
      }
    }
  }

  var total = 0
  for number in numbers {
    total = (total * 1_000_003 + number).floor_mod(999_999_999_989)
  }

  total
}

test "the margin doesn't change a straight walk on a level floor" {
  var rig = centered_square_rig()
  expect rig.run(forward, 480).center.flat() == Vector { x: 1_378_750, y: 800 * mm }
  expect checksum(rig) == 456_570_421_318
}

test "the margin doesn't change a turn on the spot" {
  var rig = centered_square_rig()
  expect rig.run(Command { turn: 100 }, 480).heading == 260_206
  expect checksum(rig) == 274_974_862_785
}
