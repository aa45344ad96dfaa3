// Where a toy can be placed, and why it can't be placed elsewhere.
import windup { Command, Floor, Vector, Walker, mm }
import ./support/floors { square_rig }

test "a walker can only be placed where it can stand" {
  floor = Floor(10, List.filled(100, 0))
  x = each(Int.min_value(), 95 * mm - 1, 305 * mm, Int.max_value())
  expect Walker(floor, Vector { x, y: 200 * mm }) fails :off_the_floor
  expect Walker(Floor(each(1, 100), List.filled(100, 0)), Vector {
    x: 0,
    y: 0,
  }) fails :off_the_floor

  expect Walker(floor, Vector { x: 95 * mm, y: 200 * mm }) succeeds
  expect square_rig((column, _) => if column > 11 { 90 } else { 0 }) succeeds
  expect square_rig((column, _) => if column > 11 { 91 } else { 0 }) fails :too_uneven
  expect square_rig((_, row) => if row == 20 { 61 } else { 0 }) fails :block_in_the_way
}

// Places the toy at (x, 140 mm) on 7 by 7 blocks, with a post at (3, 3) and a step at (5, 5). The
// lengths are in millimeters.
fn placement_refusal(x: Int, step_height: Int) -> Text {
  var heights = List.filled(7 * 7, 0)
  heights[3 * 7 + 3] = 200 * mm
  heights[5 * 7 + 5] = step_height * mm
  floor = Floor(7, heights)
  _ = Walker(floor, Vector { x: x * mm, y: 140 * mm }) catch reason { return "{reason}" }
  "accepted"
}

// The post is in the body's way each time, but that's the last of the reasons.
test placement_refusal {
  185, 91 => "part of the walker would be off the floor"
  140, 91 => "the blocks under the feet are too uneven for the legs to reach"
  140, 90 => "a block is in the way of the body"
}

test "a place can be measured at the far end of a floor that's 4 km long" {
  floor = Floor(100_000, List.filled(700_000, 0))
  var walker = Walker(floor, Vector { x: 3_999_000 * mm, y: 140 * mm })
  travel = walker.tick(Command {}).center.flat().minus(Vector { x: 0, y: 140 * mm })
  expect travel.length() == 3_999_000 * mm
  expect travel.is_within(4_000_000 * mm) and not travel.is_within(mm)
  expect travel.scaled(3_999_000 * mm, travel.length()) == travel
}
