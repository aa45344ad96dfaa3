// Why feet that form a ring surround the center. If they were all behind some line through it,
// turning left would put them in order, and the first in that order would have no foot before it.
part of support

spec fn turn(a: Point, b: Point, center: Point) -> Int {
  (a.x - center.x) * (b.y - center.y) - (a.y - center.y) * (b.x - center.x)
}

spec fn follows_another(foot: Point, footprints: Footprints, center: Point) -> Bool {
  any footprint in footprints { footprint is some(other) and turn(other, foot, center) > 0 }
}

spec fn is_ring(footprints: Footprints, center: Point) -> Bool {
  (any footprint in footprints { footprint is not none }) and every footprint in footprints {
    if footprint is some(foot) { follows_another(foot, footprints, center) }
  }
}

spec fn leftward(foot: Point, center: Point, way: Vector) -> Int {
  way.x * (foot.y - center.y) - way.y * (foot.x - center.x)
}

// The second case is for two feet that are on the line, at opposite ends.
spec fn precedes(a: Point, b: Point, center: Point, way: Vector) -> Bool {
  opaque
  ahead(a, center, way) <= 0
    and ahead(b, center, way) <= 0
    and (turn(a, b, center) > 0 or (leftward(a, center, way) > 0 and leftward(b, center, way) < 0))
}

// A turn has the same sign when it's measured along and across any way.
proof fn turn_along(a: Point, b: Point, center: Point, way: Vector) {
  require way.x != 0 or way.y != 0
  claim (turn(a, b, center) > 0)
    == (ahead(a, center, way) * leftward(b, center, way)
      > leftward(a, center, way) * ahead(b, center, way))

  prove ahead(a, center, way) * leftward(b, center, way)
      - leftward(a, center, way) * ahead(b, center, way)
    == (way.x * way.x + way.y * way.y) * turn(a, b, center)
}

proof fn precedes_chains(a: Point, b: Point, c: Point, center: Point, way: Vector) {
  about precedes(a, b, center, way), precedes(b, c, center, way)
  claim if (way.x != 0 or way.y != 0)
      and precedes(a, b, center, way)
      and precedes(b, c, center, way) {
    precedes(a, c, center, way)
  }

  if (way.x != 0 or way.y != 0) and precedes(a, b, center, way) and precedes(b, c, center, way) {
    turn_along(a, b, center, way)
    turn_along(b, c, center, way)
    turn_along(a, c, center, way)
  }
}

// A planted foot that no other precedes.
spec fn earliest(footprints: [Point?], center: Point, way: Vector) -> Point? {
  require way.x != 0 or way.y != 0
  claim result is none or any footprint in footprints { footprint == result }
  claim every footprint in footprints {
    if footprint is some(foot) {
      result is some(first) and not precedes(foot, first, center, way)
    }
  }

  last = footprints.last() else return none
  first = earliest(footprints[..footprints.size - 1], center, way) else return last
  if last is some(foot) and precedes(foot, first, center, way) { foot } else { first }
}

proof fn ring_has_foot_ahead(footprints: Footprints, center: Point, way: Vector) {
  require is_ring(footprints, center), way.x != 0 or way.y != 0
  claim has_foot_ahead(footprints, center, way)

  if earliest(footprints, center, way) is some(first) {
    prove follows_another(first, footprints, center)
  }
}

proof fn ring_surrounds(footprints: Footprints, center: Point) {
  require is_ring(footprints, center)
  claim surrounds(footprints, center)

  prove every way: Vector {
    if way.x != 0 or way.y != 0 { has_foot_ahead(footprints, center, way) }
  } by {
    ring_has_foot_ahead(footprints, center, way)
  }
}

// So any five feet that are within reach hold the toy up.
pub proof fn feet_are_in_order(footprints: Footprints, center: Point, heading: Int) {
  spec body = body_at(center, heading)

  require every leg: Leg {
    if footprints[Int(leg)] is some(foot) { can_reach(body, leg, foot) }
  }

  claim is_in_order(footprints, center)

  prove every index in 0..6 {
    every gap in 1..3 {
      turns_left(footprints[index], footprints[(index + gap) % 6], center)
    }
  } by {
    if footprints[index] is some(a) and footprints[(index + gap) % 6] is some(b) {
      reach_keeps_order(body, Leg.all[index], Leg.all[(index + gap) % 6], a, b)
    }
  }
}

pub proof fn six_feet_surround(footprints: Footprints, center: Point, heading: Int) {
  spec body = body_at(center, heading)

  require every leg: Leg {
    footprints[Int(leg)] is some(foot) and can_reach(body, leg, foot)
  }

  claim surrounds(footprints, center)

  feet_are_in_order(footprints, center, heading)
  ring_surrounds(footprints, center)
}
