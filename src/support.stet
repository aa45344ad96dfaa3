// Whether the planted feet hold the toy up.
part proofs/support

import ./body { leg_count }
import ./geometry { Point, Vector }

// Where each leg is planted, in the order of `Leg`, or none for a leg that's in the air.
pub type Footprints = [Point?; leg_count]

// Whichever way the toy might tip, a planted foot is farther that way than the center of weight.
pub spec fn surrounds(footprints: Footprints, center: Point) -> Bool {
  every way: Vector {
    if way.x != 0 or way.y != 0 { has_foot_ahead(footprints, center, way) }
  }
}

spec fn has_foot_ahead(footprints: Footprints, center: Point, way: Vector) -> Bool {
  any footprint in footprints { footprint is some(foot) and ahead(foot, center, way) > 0 }
}

spec fn ahead(foot: Point, center: Point, way: Vector) -> Int {
  way.x * (foot.x - center.x) + way.y * (foot.y - center.y)
}

// Walks around the planted feet, and tests that the center is strictly on the left of each side.
// It needs no convex hull, since reach keeps the feet in counterclockwise order around the center.
pub fn is_balanced(footprints: Footprints, center: Point) -> Bool {
  claim if result { surrounds(footprints, center) }

  some(some(last)) = footprints.last_where(footprint => footprint is not none) else return false
  var previous = last.flat().minus(center.flat())
  for footprint in footprints {
    if footprint is some(foot) {
      next = foot.flat().minus(center.flat())
      if previous.cross(next) <= 0 { return false }
      previous = next
    }
  }

  proof ring_surrounds(footprints, center)
  true
}
