// The tests' own copy of a walker's floor, which they check the toy against.
import windup { Point }
import /src/plain { distance }

pub type Ground { columns: Int, heights: List<Int> }

pub fn Ground.new(columns: Int, take heights: List<Int>) -> Ground { Ground { columns, heights } }

// Returns the height that the block had.
pub fn Ground.set_block(edit self, column: Int, row: Int, height: Int) -> Int {
  replace(edit @heights[row * @columns + column], height)
}

pub fn Ground.top_at(self, x: Int, y: Int) -> Int? {
  if x < 0 or y < 0 or x / 40_000 >= @columns { return none }
  @heights.get(y / 40_000 * @columns + x / 40_000)
}

// How far the body's rim would be from the nearest block that's higher than it.
pub fn Ground.clearance(self, center: Point) -> F64 {
  var nearest = F64.infinity()
  for row in center.y / 40_000 - 2..=center.y / 40_000 + 2 {
    for column in center.x / 40_000 - 2..=center.x / 40_000 + 2 {
      x = center.x.clamp(column * 40_000, column * 40_000 + 39_999)
      y = center.y.clamp(row * 40_000, row * 40_000 + 39_999)
      if @top_at(x, y) is some(top) and top > center.z {
        nearest = min(nearest, distance(center, Point { ..center, x, y }))
      }
    }
  }

  nearest - 60_000.0
}
