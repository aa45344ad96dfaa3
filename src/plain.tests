// Slow and obvious versions of the geometry, which share no code with the package.
import ./geometry { Point }

// Whether the center is at least 5 mm inside every side of the feet's outline.
pub fn is_surrounded(feet: [Point], center: Point) -> Bool {
  feet.size >= 3 and depth_inside(feet, center) >= 5000.0
}

// The line from one foot to another is a side of the outline if no foot is to its right.
fn depth_inside(feet: [Point], center: Point) -> F64 {
  var depth = F64.infinity()
  for a in feet {
    for b in feet {
      if a == b or feet.any(foot => leftward(a, b, foot) < 0) { continue }
      depth = min(depth, F64(leftward(a, b, center)) / distance(a, Point { ..b, z: a.z }))
    }
  }

  depth
}

// How far a point is to the left of the line from a to b, times that line's length.
fn leftward(a: Point, b: Point, point: Point) -> Int {
  (b.x - a.x) * (point.y - a.y) - (b.y - a.y) * (point.x - a.x)
}

pub fn distance(a: Point, b: Point) -> F64 {
  F64((a.x - b.x).pow(2) + (a.y - b.y).pow(2) + (a.z - b.z).pow(2)).sqrt()
}

// Where a body is, as it's seen from above.
pub type Outline { x: F64, y: F64, radians: F64 }

pub fn Outline.new(center: Point, heading: Int) -> Outline {
  Outline { x: F64(center.x), y: F64(center.y), radians: to_radians(heading) }
}

pub fn Outline.center(self, z: Int) -> Point { Point { x: rounded(@x), y: rounded(@y), z } }

// Goes forward, and then turns.
pub fn Outline.advanced(self, length: Int, angle: Int) -> Outline {
  Outline {
    x: @x + F64(length) * @radians.cos(),
    y: @y + F64(length) * @radians.sin(),
    radians: @radians + to_radians(angle),
  }
}

// How far a point is, seen from above, from a place that's so many millimeters ahead of the center
// and to its left.
pub fn Outline.distance_to(self, place: (Int, Int), point: Point) -> F64 {
  (ahead, left) = (F64(place.0) * 1000.0, F64(place.1) * 1000.0)
  x = @x + ahead * @radians.cos() - left * @radians.sin() - F64(point.x)
  y = @y + ahead * @radians.sin() + left * @radians.cos() - F64(point.y)
  (x * x + y * y).sqrt()
}

fn to_radians(angle: Int) -> F64 { (F64(angle) / 1000.0).to_radians() }
fn rounded(number: F64) -> Int { number.round().to_int() else panic("it's finite") }
