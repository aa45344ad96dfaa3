// Why feet that form a ring surround the center. Turning left puts the feet that are behind a line
// through the center in order, so the first of them follows a foot that's ahead of the line. That
// means that a side crosses every ray from the center, and one of its ends is well along the ray.
part of support

spec fn turn(a: Point, b: Point, center: Point) -> Int {
  (a.x - center.x) * (b.y - center.y) - (a.y - center.y) * (b.x - center.x)
}

spec fn seen_from(center: Point, foot: Point) -> Place {
  Place { x: foot.x - center.x, y: foot.y - center.y }
}

spec fn is_side(a: Point, b: Point, center: Point) -> Bool {
  is_wide_turn(seen_from(center, a), seen_from(center, b))
}

spec fn follows_another(foot: Point, footprints: Footprints, center: Point) -> Bool {
  any footprint in footprints { footprint is some(other) and is_side(other, foot, center) }
}

spec fn is_ring(footprints: Footprints, center: Point) -> Bool {
  (any footprint in footprints { footprint is not none }) and every footprint in footprints {
    if footprint is some(foot) { follows_another(foot, footprints, center) }
  }
}

spec fn leftward(foot: Point, center: Point, way: Place) -> Int {
  way.x * (foot.y - center.y) - way.y * (foot.x - center.x)
}

// The second case is for two feet that are on the line, at opposite ends.
spec fn precedes(a: Point, b: Point, center: Point, way: Place) -> Bool {
  opaque
  ahead(a, center, way) <= 0
    and ahead(b, center, way) <= 0
    and (turn(a, b, center) > 0 or (leftward(a, center, way) > 0 and leftward(b, center, way) < 0))
}

// A turn has the same sign when it's measured along and across any way.
proof fn turn_along(a: Point, b: Point, center: Point, way: Place) {
  require way.x != 0 or way.y != 0
  claim (turn(a, b, center) > 0)
    == (ahead(a, center, way) * leftward(b, center, way)
      > leftward(a, center, way) * ahead(b, center, way))

  prove ahead(a, center, way) * leftward(b, center, way)
      - leftward(a, center, way) * ahead(b, center, way)
    == (way.x * way.x + way.y * way.y) * turn(a, b, center)
}

proof fn precedes_chains(a: Point, b: Point, c: Point, center: Point, way: Place) {
  about precedes(a, b, center, way), precedes(b, c, center, way)
  claim if (way.x != 0 or way.y != 0)
      and precedes(a, b, center, way)
      and precedes(b, c, center, way) {
    precedes(a, c, center, way)
  }

  if (way.x != 0 or way.y != 0) and precedes(a, b, center, way) and precedes(b, c, center, way) {
    turn_along(a, b, center, way)
    turn_along(b, c, center, way)
    turn_along(a, c, center, way)
  }
}

// A planted foot that isn't ahead, and that no other precedes.
spec fn earliest(footprints: [Point?], center: Point, way: Place) -> Point? {
  require way.x != 0 or way.y != 0
  claim if result is some(first) {
    ahead(first, center, way) <= 0 and any footprint in footprints { footprint == result }
  }

  claim every footprint in footprints {
    if footprint is some(foot) and ahead(foot, center, way) <= 0 {
      result is some(first) and not precedes(foot, first, center, way)
    }
  }

  last = footprints.last() else return none
  rest = earliest(footprints[..footprints.size - 1], center, way)
  foot = last else return rest
  if ahead(foot, center, way) > 0 { return rest }
  if rest is some(first) and not precedes(foot, first, center, way) { first } else { foot }
}

// A side that crosses a ray does so at least 5 mm along it, and one of its ends is no nearer.
proof fn side_has_end_ahead(a: Point, b: Point, center: Point, way: Place) {
  require is_side(a, b, center), leftward(a, center, way) < 0, leftward(b, center, way) >= 0
  claim is_well_ahead(a, center, way) or is_well_ahead(b, center, way)

  (from, to) = (seen_from(center, a), seen_from(center, b))
  width_is_the_same_along(from, to, way)
  crossing_is_far(along(from, way), along(to, way), 5000 * 5000 * squared(way.x, way.y))
}

proof fn ring_has_foot_ahead(footprints: Footprints, center: Point, way: Place) {
  require is_ring(footprints, center), way.x != 0 or way.y != 0
  claim has_foot_ahead(footprints, center, way)

  (left, right) = (Place { x: -way.y, y: way.x }, Place { x: way.y, y: -way.x })

  // The feet aren't all on the right of the ray.
  if earliest(footprints, center, left) is some(first) {
    prove follows_another(first, footprints, center)
  }

  // The side that leads to the first foot on its left crosses it.
  if earliest(footprints, center, right) is some(first) {
    prove follows_another(first, footprints, center)
    prove every footprint in footprints {
      if footprint is some(other) and is_side(other, first, center) {
        is_well_ahead(other, center, way) or is_well_ahead(first, center, way)
      }
    } by {
      if footprint is some(other) and is_side(other, first, center) {
        prove not precedes(other, first, center, right)
        side_has_end_ahead(other, first, center, way)
      }
    }
  }
}

proof fn ring_surrounds(footprints: Footprints, center: Point) {
  require is_ring(footprints, center)
  claim surrounds(footprints, center)

  prove every way: Place {
    if way.x != 0 or way.y != 0 { has_foot_ahead(footprints, center, way) }
  } by {
    ring_has_foot_ahead(footprints, center, way)
  }
}

// So any five feet that are within reach hold the toy up.
pub proof fn feet_are_in_order(footprints: Footprints, center: Point, heading: Int) {
  spec body = body_at(center, heading)

  require every leg: Leg {
    if footprints[Int(leg)] is some(foot) { can_reach(body, leg, foot) }
  }

  claim is_in_order(footprints, center)

  prove every index in 0..6 {
    every gap in 1..3 {
      turns_left(footprints[index], footprints[(index + gap) % 6], center)
    }
  } by {
    if footprints[index] is some(a) and footprints[(index + gap) % 6] is some(b) {
      reach_keeps_order(body, Leg.all[index], Leg.all[(index + gap) % 6], a, b)
    }
  }
}

pub proof fn six_feet_surround(footprints: Footprints, center: Point, heading: Int) {
  spec body = body_at(center, heading)

  require every leg: Leg {
    footprints[Int(leg)] is some(foot) and can_reach(body, leg, foot)
  }

  claim surrounds(footprints, center)

  feet_are_in_order(footprints, center, heading)
  ring_surrounds(footprints, center)
}
