// The tests' own copy of a walker's floor, which they check the toy against.
import windup { Point, mm }
import /src/plain { distance }

pub type Ground { columns: Int, heights: List<Int> }

pub fn Ground.new(columns: Int, take heights: List<Int>) -> Ground { Ground { columns, heights } }

// Returns the height that the block had.
pub fn Ground.set_block(edit self, column: Int, row: Int, height: Int) -> Int {
  replace(edit @heights[row * @columns + column], height)
}

pub fn Ground.top_of(self, column: Int, row: Int) -> Int? {
  if not (0 <= column < @columns and row >= 0) { return none }
  @heights.get(row * @columns + column)
}

// How far the body's rim would be from the nearest block that's higher than it.
pub fn Ground.clearance(self, center: Point) -> F64 {
  (center_column, center_row) = block_of(center)
  var nearest = F64.infinity()
  for row in center_row - 2..=center_row + 2 {
    for column in center_column - 2..=center_column + 2 {
      if @top_of(column, row) is some(top) and top > center.z {
        nearest = min(nearest, gap_to(center, column, row))
      }
    }
  }

  nearest - 60_000.0
}

// The column and the row that a point is over.
pub fn block_of(point: Point) -> (Int, Int) {
  (point.x.floor_div(40 * mm), point.y.floor_div(40 * mm))
}

// How far a point is from the nearest part of a block, seen from above.
pub fn gap_to(point: Point, column: Int, row: Int) -> F64 {
  x = point.x.clamp(column * 40 * mm, (column + 1) * 40 * mm - 1)
  y = point.y.clamp(row * 40 * mm, (row + 1) * 40 * mm - 1)
  distance(point, Point { ..point, x, y })
}
