// A foot that's 12 mm up and 4 mm into the second block, on its way to the middle of it.
fn midstride(floor: Floor) -> Limb {
  var limb = Limb(start)
  limb.lift(stance, next_block)
  while limb.foot.x < 44 * mm { _ = limb.tick(floor, stance, :left_middle) }
  expect limb.foot == Point { ..start, x: 44 * mm, z: 12 * mm }
  limb
}

// Changes a block of the first row in midstride, and then finishes the step.
fn step_with_change(take floor: Floor, column: Int, height: Int) -> (Point, List<Activity>) {
  change = Change { column, row: 0, height: i32(height) }
  limb = midstride(floor).after_change(change, floor, stance, :left_middle)
  change.apply(edit floor)
  finish_step(limb, floor)
}

test "a planted foot only minds the block that it's on" {
  (floor, height) = (Floor(2, [0, 0]), i32(each(-1, 1, 500 * mm)))
  (under, beside) = (Change { column: 0, row: 0, height }, Change { column: 1, row: 0, height })
  expect Limb(start).after_change(under, floor, stance, :left_middle) fails :under_a_foot
  expect Limb(start).after_change(beside, floor, stance, :left_middle) == Limb(start)
}

test "a block can rise to touch a lifted foot, and no higher" {
  expect step_with_change(Floor(2, [0, 0]), 1, 12 * mm).0 == next_block.at_height(12 * mm)
  expect step_with_change(Floor(2, [0, 0]), 1, 12 * mm + 1) fails :foot_in_the_way
}

test "a foot with ground under it doesn't notice what becomes of the block that it left" {
  (floor, height) = (Floor(2, [0, 0]), each(-500 * mm, -1, 1, 45 * mm, 500 * mm))
  expect step_with_change(floor, 0, height) == finish_step(midstride(floor), floor)
}

test "a foot backs out of a new pit" {
  expect step_with_change(Floor(2, [0, 0]), 1, -500 * mm).0 == Point { ..start, x: 36 * mm }
}

test "a foot over a pit comes back to its block, which has to stay within reach" {
  floor = Floor(2, [0, -500 * mm])
  height = each(-45 * mm, -1, 1, 45 * mm)
  expect step_with_change(floor, 0, height).0 == Point { ..start, x: 36 * mm, z: height }
  expect step_with_change(floor, 0, each(-45 * mm - 1, 45 * mm + 1)) fails :strands_a_foot
}

test "a wall can't cut off a foot's only way back, even at a corner" {
  floor = Floor(2, [0, 0, 0, -500 * mm])
  var limb = Limb(start)
  limb.lift(stance, Vector { x: 60 * mm, y: 60 * mm })
  while limb.foot.x < 44 * mm { _ = limb.tick(floor, stance, :left_middle) }

  (column, row) = each((1, 0), (0, 1))
  wall = Change { column, row, height: 45 * mm + 1 }
  expect limb.after_change(wall, floor, stance, :left_middle) fails :strands_a_foot

  // A lower one is allowed, but then the body mustn't sink.
  hemmed_in = limb.after_change(Change { ..wall, height: 45 * mm }, floor, stance, :left_middle)
  expect hemmed_in.allows(stance, :left_middle)
  expect not hemmed_in.allows(stance.at_height(60 * mm - 1), :left_middle)
  expect limb.allows(stance.at_height(60 * mm - 1), :left_middle)
}
