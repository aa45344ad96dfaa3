test "a floor has to be a rectangle of heights that fit" {
  expect Floor(each(-1, 0), [0]) fails :no_blocks
  expect Floor(3, []) fails :no_blocks
  expect Floor(each(2, 4, Int.max_value()), [0, 0, 0]) fails :incomplete_row
  expect Floor(2, [0, each(1 << 31, -(1 << 31) - 1)]) fails :height_out_of_range(1)
  expect Floor(2, [-(1 << 31), (1 << 31) - 1]) succeeds
}

test "rows run along x, and there's nothing past the edges" {
  floor = Floor(3, [1, 2, 3, 4, 5, 6])
  expect floor.height_at(Vector { x: 40 * mm - 1, y: 0 }) == 1
  expect floor.height_at(Vector { x: 40 * mm, y: 0 }) == 2
  expect floor.height_at(Vector { x: 0, y: 40 * mm }) == 4
  expect floor.height_at(Vector { x: 120 * mm - 1, y: 80 * mm - 1 }) == 6
  expect floor.height_at(Vector { x: each(-1, 120 * mm, Int.min_value()), y: 0 }) is none
  expect floor.height_at(Vector { x: 0, y: each(-1, 80 * mm, Int.max_value()) }) is none
}

test "a point may touch a block, but not be inside it" {
  floor = Floor(1, [5])
  expect is_clear(floor, Point { x: 0, y: 0, z: 5 })
  expect not is_clear(floor, Point { x: 0, y: 0, z: 4 })
  expect is_clear(floor, Point { x: -1, y: 0, z: 4 })
}

test "a disk meets a block's sides and corners at its radius" {
  floor = Floor(1, [5])
  far_side = 90 * mm - 1
  for (x, y) in [(-50 * mm, 9), (9, -50 * mm), (far_side, 9), (9, far_side), (-30 * mm, -40 * mm)] {
    expect not is_disk_clear(floor, Point { x, y, z: 4 }, 50 * mm)
    expect is_disk_clear(floor, Point { x, y, z: 4 }, 50 * mm - 1)
    expect is_disk_clear(floor, Point { x, y, z: 5 }, 50 * mm)
  }
}
