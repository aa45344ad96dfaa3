// Walks that are hard on the 5 mm margin. The rig checks the balance of each frame.
import random
import windup { mm }
import ./support/floors { centered_square_rig, lane_rig }
import ./support/rig { backward, forward }

fn walk_to_the_edge(height_of: fn(Int, Int) -> Int) {
  var rig = lane_rig(24, height_of)
  halt = rig.run_to_halt(forward)
  expect halt.has_no_foothold.has(true) and not halt.is_body_blocked
  expect rig.latest().center.x > 880 * mm
}

test "it keeps the margin down a step or up one, and goes on to the lane's end" {
  height = each(-40, 25)
  walk_to_the_edge((column, _) => if column >= 8 { height } else { 0 })
}

test "it keeps the margin over a checkerboard, and goes on to the lane's end" {
  walk_to_the_edge((column, row) => if 8 <= column <= 15 { (column + row) % 2 * 15 } else { 0 })
}

test "a weak toy keeps the margin as it walks backward" {
  var rig = centered_square_rig()
  rig.walker.strength = 30
  expect rig.run(backward, 480).center.x <= 450 * mm
  expect not rig.has_halted()
}

test "it keeps the margin over 20 columns of rubble, without halting" {
  var rng = random.new(each(0..24))
  var rig = lane_rig(40, (column, _) => if 8 <= column < 28 { rng.below(46) } else { 0 })
  _ = rig.run_to_column(32)
  expect not rig.has_halted()
}
