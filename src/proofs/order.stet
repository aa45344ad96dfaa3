// Feet that are within reach are in counterclockwise order around the center. For two legs that are
// neighbors, or have one leg between them, there's a ray from the center that runs between their
// reaches, at less than a right angle from each. Each reach is over 5 mm along that ray, and over
// 5 mm to its side, so the line between the feet misses the center by the margin.
part of rules

// A foot is over 5 mm farther than the center in any direction in which its home is 47 mm farther.
proof fn reach_stays_ahead(body: Body, leg: Leg, foot: Point, way: Place) {
  require can_reach(body, leg, foot), squared(way.x, way.y) <= 100 * 100
  require home_offset(leg).x * way.x + home_offset(leg).y * way.y >= 4_700_000

  spec ray = stretched(way, body.heading)
  claim (foot.x - body.x) * ray.x + (foot.y - body.y) * ray.y >= 5000 * (101 << 20)
  claim squared(ray.x, ray.y) <= (101 << 20) * (101 << 20)

  (c, s) = (cosine_of(body.heading), sine_of(body.heading))
  (offset, home) = (home_offset(leg), turned(home_offset(leg), body.heading))
  exact = stretched(offset, body.heading)
  error = Place { x: (home.x << 20) - exact.x, y: (home.y << 20) - exact.y }
  stray = Place { x: foot.x - body.x - home.x, y: foot.y - body.y - home.y }
  is_unit(body.heading)

  prove squared(ray.x, ray.y) == squared(way.x, way.y) * squared(c, s)
  square_is_bounded(error.x, 1 << 19)
  square_is_bounded(error.y, 1 << 19)
  dot_is_bounded(stray, ray, 40_000, 101 << 20)
  dot_is_bounded(error, ray, 1 << 20, 101 << 20)
  stretching_keeps_angles(offset, way, body.heading)
  prove exact.x * ray.x + exact.y * ray.y >= 4_690_000 << 40
}

// A direction on the body, as it points on the floor, and about 2^20 times as long.
spec fn stretched(way: Place, heading: Int) -> Place {
  (cosine, sine) = (cosine_of(heading), sine_of(heading))
  Place { x: way.x * cosine - way.y * sine, y: way.x * sine + way.y * cosine }
}

proof fn stretching_keeps_angles(a: Place, b: Place, heading: Int) {
  claim stretched(a, heading).x * stretched(b, heading).x
      + stretched(a, heading).y * stretched(b, heading).y
    == (a.x * b.x + a.y * b.y) * squared(cosine_of(heading), sine_of(heading))
}

// The rays to the next leg, and to the one after it.
spec fn ray_after(leg: Leg, is_next: Bool) -> Place {
  (x, y) = match leg {
    :left_front => if is_next { (45, 89) } else { (0, 100) }
    :left_middle => if is_next { (-45, 89) } else { (-89, 45) }
    :left_rear => if is_next { (-100, 0) } else { (-89, -45) }
    :right_rear => if is_next { (-45, -89) } else { (0, -100) }
    :right_middle => if is_next { (45, -89) } else { (89, -45) }
    :right_front => if is_next { (100, 0) } else { (89, 45) }
  }

  Place { x, y }
}

pub proof fn reach_keeps_order(body: Body, leg: Leg, later: Leg, a: Point, b: Point) {
  require 1 <= (Int(later) - Int(leg)).floor_mod(6) <= 2
  require can_reach(body, leg, a), can_reach(body, later, b)

  spec from = Place { x: a.x - body.x, y: a.y - body.y }
  spec to = Place { x: b.x - body.x, y: b.y - body.y }
  claim is_wide_turn(from, to)

  way = ray_after(leg, (Int(later) - Int(leg)).floor_mod(6) == 1)
  reach_stays_ahead(body, leg, a, way)
  reach_stays_ahead(body, later, b, way)
  reach_stays_ahead(body, leg, a, Place { x: way.y, y: -way.x })
  reach_stays_ahead(body, later, b, Place { x: -way.y, y: way.x })

  ray = stretched(way, body.heading)
  width_is_the_same_along(from, to, ray)
  straddling_is_wide(
    along(from, ray),
    along(to, ray),
    5000 * (101 << 20),
    5000 * 5000 * squared(ray.x, ray.y),
  )
}
