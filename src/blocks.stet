// The floor is a grid of square blocks, each with its own height. Beyond its edges there's nothing
// to stand on.
part changes

import ./bounds { is_in_range }
import ./geometry { Point, Vector, mm }
import ./rules { body_at }

pub const block_size = 40 * mm

// Copies of a floor share its heights, until one of them is changed.
pub type Floor { pub readonly columns: Size, pub readonly rows: Size, heights: Frozen<List<i32>> }
  claim @heights.size == @columns * @rows

// Every place on the floor is far enough from the limits of an Int.
pub spec fn Floor.is_in_range(self) -> Bool { @columns <= 1 << 47 and @rows <= 1 << 47 }

pub proof fn floor_is_in_range(floor: Floor) {
  require floor.columns >= 2 and floor.rows >= 2
  claim floor.is_in_range()
}

// height_out_of_range holds the height's position in the list.
pub type FloorError = no_blocks | incomplete_row | height_out_of_range(Int)

FloorError is Shown {
  fn text(self) -> Text {
    match self {
      :no_blocks => "a floor needs at least one row and one column"
      :incomplete_row => "the heights don't fill a whole number of rows"
      :height_out_of_range(index) => "height {index} doesn't fit in 32 bits"
    }
  }
}

// Makes a floor from its blocks' heights, row by row. The first block's corner is at (0, 0), and
// each row runs along x.
pub fn Floor.new(columns: Int, heights: [Int]) -> Floor fails FloorError {
  claim succeeds
    == (columns >= 1
      and heights.size >= 1
      and heights.size % columns == 0
      and every height in heights { -(1 << 31) <= height < 1 << 31 })
  claim if succeeds {
    result.columns == columns
      and result.columns * result.rows == heights.size
      and every index, height in heights { result.heights[index] == height }
  }

  claim never panics

  if columns < 1 or heights.is_empty() { fail :no_blocks }
  if heights.size % columns != 0 { fail :incomplete_row }

  var stored = List<i32>()
  stored.reserve(heights.size)
  for index, height in heights {
    stored.push(i32.of(height) else fail :height_out_of_range(index))
  }

  Floor { columns, rows: heights.size / columns, heights: Frozen.of(stored) }
}

// The top of the block at a place, or none if that's off the floor. A place on the line between
// two blocks belongs to the later one.
pub fn Floor.height_at(self, place: Vector) -> Int? {
  claim (result is not none) == (0 <= place.x < @columns * 40_000 and 0 <= place.y < @rows * 40_000)
  claim every z: Int { is_on_block(self, place.at_height(z)) == (result == z) }
  claim never panics

  (column, row) = (place.x.floor_div(block_size), place.y.floor_div(block_size))
  prove covers(column, row, place.x, place.y)
  @block_height(column, row)
}

pub fn Floor.block_height(self, column: Int, row: Int) -> Int? {
  if 0 <= column < @columns and 0 <= row < @rows {
    Int(@heights[row * @columns + column])
  } else {
    none
  }
}

// A point is on top of a block. This and the rules below search the whole floor, and don't share
// the code's way of finding a block.
pub spec fn is_on_block(floor: Floor, point: Point) -> Bool {
  opaque

  claim if result { is_outside_blocks(floor, point) }
  claim if result {
    0 <= point.x < floor.columns * 40_000
      and 0 <= point.y < floor.rows * 40_000
      and point.z.abs() <= 1 << 31
  }

  any row in 0..floor.rows {
    any column in 0..floor.columns {
      covers(column, row, point.x, point.y)
        and floor.heights.get(row * floor.columns + column) is some(top)
        and top == point.z
    }
  }
}

pub spec fn is_outside_blocks(floor: Floor, point: Point) -> Bool {
  is_open(floor, point.x, point.y, point.z)
}

pub spec fn is_open(floor: Floor, x: Int, y: Int, z: Int) -> Bool {
  opaque

  every row in 0..floor.rows {
    every column in 0..floor.columns {
      not (covers(column, row, x, y)
        and floor.heights.get(row * floor.columns + column) is some(top)
        and top > z)
    }
  }
}

spec fn covers(column: Int, row: Int, x: Int, y: Int) -> Bool {
  column * 40_000 <= x < (column + 1) * 40_000 and row * 40_000 <= y < (row + 1) * 40_000
}

// Whether a point is outside every block. It may be touching the top of one.
pub fn is_clear(floor: Floor, point: Point) -> Bool {
  claim result == is_outside_blocks(floor, point)

  not (floor.height_at(point.flat()) is some(top) and top > point.z)
}

pub spec data Disk { x: Int, y: Int, z: Int, radius: Int }

// No block under a level disk is higher than it.
pub spec fn misses_blocks(floor: Floor, disk: Disk) -> Bool {
  opaque

  every row in 0..floor.rows {
    every column in 0..floor.columns { misses_block(floor, disk, column, row) }
  }
}

spec fn misses_block(floor: Floor, disk: Disk, column: Int, row: Int) -> Bool {
  opaque

  claim result
    or disk.radius < 0
    or column * 40_000 - disk.radius <= disk.x < (column + 1) * 40_000 + disk.radius
  claim result
    or disk.radius < 0
    or row * 40_000 - disk.radius <= disk.y < (row + 1) * 40_000 + disk.radius

  x = max(0, max(column * 40_000 - disk.x, disk.x + 1 - (column + 1) * 40_000))
  y = max(0, max(row * 40_000 - disk.y, disk.y + 1 - (row + 1) * 40_000))
  x * x + y * y > disk.radius * disk.radius
    or not (0 <= column < floor.columns and 0 <= row < floor.rows)
    or not (floor.heights.get(row * floor.columns + column) is some(top) and top > disk.z)
}

// Whether a level disk is outside every block.
pub fn is_disk_clear(floor: Floor, center: Point, radius: Size) -> Bool {
  spec disk = Disk { x: center.x, y: center.y, z: center.z, radius }

  proved require is_in_range(body_at(center, 0)) and radius <= 300_000
  claim result == misses_blocks(floor, disk)
  claim never panics

  first_column = (center.x - radius).floor_div(block_size)
  last_column = (center.x + radius).floor_div(block_size)
  first_row = (center.y - radius).floor_div(block_size)
  last_row = (center.y + radius).floor_div(block_size)
  for row in first_row..last_row + 1 {
    invariant every r in first_row..row {
      every c in first_column..last_column + 1 { misses_block(floor, disk, c, r) }
    }

    for column in first_column..last_column + 1 {
      if floor.block_height(column, row) is some(top) and top > center.z {
        gap = Vector { x: gap_to_block(center.x, column), y: gap_to_block(center.y, row) }
        if gap.is_within(radius) { return false }
      }
    }
  }

  true
}

// The distance, along one axis, from a coordinate to the nearest part of a column or a row.
fn gap_to_block(coordinate: Int, index: Int) -> Int {
  start = index * block_size
  coordinate.clamp(start, start + block_size - 1) - coordinate
}
