// How far the line between two feet is from the center. The feet are measured from the center, and
// distances are compared by their squares, so that there are no roots.
part of rules

// The second foot is counterclockwise from the first, and their line misses the center by 5 mm or
// more.
pub spec fn is_wide_turn(a: Place, b: Place) -> Bool {
  opaque

  claim if result { cross(a, b) > 0 }

  misses_center(a, b, 5000 * 5000)
}

spec fn misses_center(a: Place, b: Place, distance_squared: Int) -> Bool {
  cross(a, b) > 0 and cross(a, b) * cross(a, b) >= distance_squared * squared(b.x - a.x, b.y - a.y)
}

spec fn cross(a: Place, b: Place) -> Int { a.x * b.y - a.y * b.x }

// How far a place is along a ray and to its left, times the ray's length.
pub spec fn along(place: Place, ray: Place) -> Place {
  Place { x: place.x * ray.x + place.y * ray.y, y: cross(ray, place) }
}

pub proof fn width_is_the_same_along(a: Place, b: Place, ray: Place) {
  require ray.x != 0 or ray.y != 0
  claim is_wide_turn(a, b)
    == misses_center(along(a, ray), along(b, ray), 5000 * 5000 * squared(ray.x, ray.y))

  (from, to, scale) = (along(a, ray), along(b, ray), squared(ray.x, ray.y))
  (side, new_side) = (squared(b.x - a.x, b.y - a.y), squared(to.x - from.x, to.y - from.y))
  prove cross(from, to) == scale * cross(a, b)
  prove new_side == scale * side
}

// If a side crosses the x axis and misses the center by some distance, an end has that much x.
pub proof fn crossing_is_far(a: Place, b: Place, distance_squared: Int) {
  require misses_center(a, b, distance_squared), a.y < 0 <= b.y, distance_squared >= 0
  claim max(a.x, b.x) > 0 and max(a.x, b.x) * max(a.x, b.x) >= distance_squared

  (far, rise) = (max(a.x, b.x), b.y - a.y)

  // Moving both ends out to the farther one's x can't shrink their triangle with the center.
  prove cross(a, b) <= far * rise
  square_is_bounded(cross(a, b), far * rise)
  prove distance_squared * squared(b.x - a.x, rise) >= distance_squared * rise * rise
}

// If both ends of a side have some distance of x, and are that far to either side of the x axis,
// its line misses the center by as much.
proof fn straddling_is_wide(a: Place, b: Place, distance: Int, distance_squared: Int) {
  require distance > 0, 0 <= distance_squared <= distance * distance
  require a.x >= distance, -a.y >= distance, b.x >= distance, b.y >= distance
  claim misses_center(a, b, distance_squared)

  (run, rise) = ((b.x - a.x).abs(), b.y - a.y)

  // The side is no longer than its run and its rise together.
  prove cross(a, b) >= distance * (run + rise)
  square_is_bounded(distance * (run + rise), cross(a, b))
  product_is_bounded(
    distance_squared,
    squared(b.x - a.x, rise),
    distance * distance,
    (run + rise) * (run + rise),
  )
}
