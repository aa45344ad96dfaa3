test "a floor has to be a rectangle of heights that fit" {
  expect Floor(each(-1, 0), [0]) fails :no_blocks
  expect Floor(3, []) fails :no_blocks
  expect Floor(each(2, 4, Int.max_value()), [0, 0, 0]) fails :incomplete_row
  expect Floor(2, [0, each(1 << 31, -(1 << 31) - 1)]) fails :height_out_of_range(1)
  expect Floor(2, [-(1 << 31), (1 << 31) - 1]) succeeds
}

fn floor_refusal(columns: Int, heights: [Int]) -> Text {
  _ = Floor(columns, heights) catch reason { return "{reason}" }
  "accepted"
}

// The second floor has a bad height too, but its shape is the first reason.
test floor_refusal {
  0, [0]                      => "a floor needs at least one row and one column"
  2, [0, 0, 2_147_483_648]    => "the heights don't fill a whole number of rows"
  2, [0, 0, 0, 2_147_483_648] => "height 3 doesn't fit in 32 bits"
}

test "rows run along x, and there's nothing past the edges" {
  floor = Floor(3, [1, 2, 3, 4, 5, 6])
  expect floor.height_at(Vector { x: 40 * mm - 1, y: 0 }) == 1
  expect floor.height_at(Vector { x: 40 * mm, y: 0 }) == 2
  expect floor.height_at(Vector { x: 0, y: 40 * mm }) == 4
  expect floor.height_at(Vector { x: 120 * mm - 1, y: 80 * mm - 1 }) == 6
  expect floor.height_at(Vector { x: each(-1, 120 * mm, Int.min_value()), y: 0 }) is none
  expect floor.height_at(Vector { x: 0, y: each(-1, 80 * mm, Int.max_value()) }) is none
}

test "a point may touch a block, but not be inside it" {
  floor = Floor(1, [5])
  expect is_clear(floor, Point { x: 0, y: 0, z: 5 })
  expect not is_clear(floor, Point { x: 0, y: 0, z: 4 })
  expect is_clear(floor, Point { x: -1, y: 0, z: 4 })
}

test "a disk meets a block's sides and corners at its radius" {
  floor = Floor(1, [5])
  far_side = 90 * mm - 1
  for (x, y) in [(-50 * mm, 9), (9, -50 * mm), (far_side, 9), (9, far_side), (-30 * mm, -40 * mm)] {
    expect not is_disk_clear(floor, Point { x, y, z: 4 }, 50 * mm)
    expect is_disk_clear(floor, Point { x, y, z: 4 }, 50 * mm - 1)
    expect is_disk_clear(floor, Point { x, y, z: 5 }, 50 * mm)
  }
}

test "a change alters one block of one floor, as it said that it would" {
  original = Floor(3, [1, 2, 3, 4, 5, 6])
  change = Change { column: each(0..3), row: each(0..2), height: 9 }
  var floor = copy original
  change.apply(edit floor)
  for index in 0..6 {
    (column, row) = (index % 3, index / 3)
    is_changed = (column, row) == (change.column, change.row)
    expect floor.block_height(column, row) == if is_changed { 9 } else { index + 1 }
    expect original.block_height(column, row) == index + 1
  }

  edges = [-1, 0, 40 * mm - 1, 40 * mm, 80 * mm - 1, 80 * mm, 120 * mm - 1, 120 * mm]
  for x in edges {
    for y in edges {
      expect change.height_at(original, Vector { x, y }) == floor.height_at(Vector { x, y })
    }
  }
}

test "a changed block meets a disk at its radius, if it's higher" {
  change = Change { column: 0, row: 1, height: 5 }
  (x, y) = each((-50 * mm, 50 * mm), (9, 130 * mm - 1), (-30 * mm, 0))
  expect change.meets_disk(Point { x, y, z: 4 }, 50 * mm)
  expect not change.meets_disk(Point { x, y, z: 4 }, 50 * mm - 1)
  expect not change.meets_disk(Point { x, y, z: 5 }, 50 * mm)
}
