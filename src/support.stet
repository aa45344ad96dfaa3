// Whether the planted feet hold the toy up.
part proofs/support

import ./body { Leg, leg_count }
import ./bounds { can_measure }
import ./geometry { Point, Vector, mm }
import ./rules {
  Place, along, body_at, can_reach, crossing_is_far, is_wide_turn, reach_keeps_order, squared,
  width_is_the_same_along,
}

// How far the center of weight stays inside every side of the planted feet's outline. Any five feet
// keep almost 8 mm. With a margin beyond that, a toy on six feet might have no leg that can lift.
const margin = 5 * mm

// Where each leg is planted, in the order of `Leg`, or none for a leg that's in the air.
pub type Footprints = [Point?; leg_count]

// Whichever way the toy might tip, a planted foot is at least 5 mm farther that way than the center
// of weight. One of those ways is straight out through each side of the feet's outline.
pub spec fn surrounds(footprints: Footprints, center: Point) -> Bool {
  every way: Place {
    if way.x != 0 or way.y != 0 { has_foot_ahead(footprints, center, way) }
  }
}

// Seen from the center, each foot is less than half a turn counterclockwise from the two before it,
// and the line from either of them misses the center by 5 mm or more.
pub spec fn is_in_order(footprints: Footprints, center: Point) -> Bool {
  opaque

  every index in 0..6 {
    turns_left(footprints[index], footprints[(index + 1) % 6], center)
      and turns_left(footprints[index], footprints[(index + 2) % 6], center)
  }
}

spec fn turns_left(from: Point?, to: Point?, center: Point) -> Bool {
  not (from is some(a) and to is some(b) and not is_side(a, b, center))
}

spec fn has_foot_ahead(footprints: Footprints, center: Point, way: Place) -> Bool {
  any footprint in footprints { footprint is some(foot) and is_well_ahead(foot, center, way) }
}

// `ahead` is a distance times the way's length, so this compares squares.
spec fn is_well_ahead(foot: Point, center: Point, way: Place) -> Bool {
  opaque

  lead = ahead(foot, center, way)
  lead > 0 and lead * lead >= 5000 * 5000 * squared(way.x, way.y)
}

spec fn ahead(foot: Point, center: Point, way: Place) -> Int {
  way.x * (foot.x - center.x) + way.y * (foot.y - center.y)
}

// Walks around the planted feet, and tests that the center is a margin to the left of each side.
// It needs no convex hull, since reach keeps the feet in counterclockwise order around the center.
pub fn is_balanced(footprints: Footprints, center: Point) -> Bool {
  proved require every place in footprints {
    if place is some(foot) { can_measure(body_at(center, 0), foot) }
  }

  claim never panics
  claim if result { surrounds(footprints, center) }
  claim if is_in_order(footprints, center) and footprints.count(place => place is none) <= 1 {
    result
  }

  some(some(last)) = footprints.last_where(footprint => footprint is not none) else return false
  var previous = last.flat().minus(center.flat())
  for footprint in footprints {
    invariant previous.x.abs() <= 300_000 and previous.y.abs() <= 300_000

    if footprint is some(foot) {
      next = foot.flat().minus(center.flat())
      if not clears_center(previous, next) { return false }
      previous = next
    }
  }

  proof ring_surrounds(footprints, center)
  true
}

// Whether the center is a margin or more to the left of the line from one foot to another. Both are
// measured from the center.
fn clears_center(from: Vector, to: Vector) -> Bool {
  proved require from.x.abs() <= 300_000 and from.y.abs() <= 300_000
  proved require to.x.abs() <= 300_000 and to.y.abs() <= 300_000
  claim result == is_wide_turn(Place { x: from.x, y: from.y }, Place { x: to.x, y: to.y })
  claim never panics

  // This is the side's length times the center's distance from it.
  area = from.cross(to)
  area > 0 and to.minus(from).scaled(margin, 1).is_within(area)
}
