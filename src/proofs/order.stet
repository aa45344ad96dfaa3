// Feet that are within reach are in counterclockwise order around the center. For two legs that are
// neighbors, or have one leg between them, there's a ray from the center that runs between their
// reaches, at less than a right angle from each.
part of rules

// A foot is farther than the center in any direction in which its home is 41 mm farther.
proof fn reach_stays_ahead(body: Body, leg: Leg, foot: Point, way: Place) {
  require can_reach(body, leg, foot), squared(way.x, way.y) <= 100 * 100
  require home_offset(leg).x * way.x + home_offset(leg).y * way.y >= 4_100_000

  spec ray = stretched(way, body.heading)
  claim (foot.x - body.x) * ray.x + (foot.y - body.y) * ray.y > 0

  (c, s) = (cosine_of(body.heading), sine_of(body.heading))
  (offset, home) = (home_offset(leg), turned(home_offset(leg), body.heading))
  exact = stretched(offset, body.heading)
  error = Place { x: (home.x << 20) - exact.x, y: (home.y << 20) - exact.y }
  stray = Place { x: foot.x - body.x - home.x, y: foot.y - body.y - home.y }
  is_unit(body.heading)

  prove squared(ray.x, ray.y) == squared(way.x, way.y) * squared(c, s)
  square_is_bounded(error.x, 1 << 19)
  square_is_bounded(error.y, 1 << 19)
  dot_is_bounded(stray, ray, 40_000, 101 << 20)
  dot_is_bounded(error, ray, 1 << 20, 101 << 20)
  stretching_keeps_angles(offset, way, body.heading)
  prove exact.x * ray.x + exact.y * ray.y >= 4_090_000 << 40
}

// A direction on the body, as it points on the floor, and about 2^20 times as long.
spec fn stretched(way: Place, heading: Int) -> Place {
  (cosine, sine) = (cosine_of(heading), sine_of(heading))
  Place { x: way.x * cosine - way.y * sine, y: way.x * sine + way.y * cosine }
}

proof fn stretching_keeps_angles(a: Place, b: Place, heading: Int) {
  claim stretched(a, heading).x * stretched(b, heading).x
      + stretched(a, heading).y * stretched(b, heading).y
    == (a.x * b.x + a.y * b.y) * squared(cosine_of(heading), sine_of(heading))
}

proof fn ray_is_between(a: Place, b: Place, ray: Place) {
  require a.x * ray.x + a.y * ray.y > 0, a.x * ray.y - a.y * ray.x > 0
  require b.x * ray.x + b.y * ray.y > 0, b.y * ray.x - b.x * ray.y > 0
  claim a.x * b.y - a.y * b.x > 0

  // The sine of a sum of two angles, each of which is acute.
  prove (a.x * b.y - a.y * b.x) * squared(ray.x, ray.y)
    == (a.x * ray.x + a.y * ray.y) * (b.y * ray.x - b.x * ray.y)
      + (b.x * ray.x + b.y * ray.y) * (a.x * ray.y - a.y * ray.x)
}

// The rays to the next leg, and to the one after it.
spec fn ray_after(leg: Leg, is_next: Bool) -> Place {
  (x, y) = match leg {
    :left_front => if is_next { (45, 89) } else { (0, 100) }
    :left_middle => if is_next { (-45, 89) } else { (-89, 45) }
    :left_rear => if is_next { (-100, 0) } else { (-89, -45) }
    :right_rear => if is_next { (-45, -89) } else { (0, -100) }
    :right_middle => if is_next { (45, -89) } else { (89, -45) }
    :right_front => if is_next { (100, 0) } else { (89, 45) }
  }

  Place { x, y }
}

pub proof fn reach_keeps_order(body: Body, leg: Leg, later: Leg, a: Point, b: Point) {
  require 1 <= (Int(later) - Int(leg)).floor_mod(6) <= 2
  require can_reach(body, leg, a), can_reach(body, later, b)
  claim (a.x - body.x) * (b.y - body.y) - (a.y - body.y) * (b.x - body.x) > 0

  way = ray_after(leg, (Int(later) - Int(leg)).floor_mod(6) == 1)
  reach_stays_ahead(body, leg, a, way)
  reach_stays_ahead(body, later, b, way)
  reach_stays_ahead(body, leg, a, Place { x: way.y, y: -way.x })
  reach_stays_ahead(body, later, b, Place { x: -way.y, y: way.x })
  ray_is_between(
    Place { x: a.x - body.x, y: a.y - body.y },
    Place { x: b.x - body.x, y: b.y - body.y },
    stretched(way, body.heading),
  )
}
