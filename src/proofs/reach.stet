// What follows from a foot's being within reach, whatever the body's heading.
part of rules

proof fn square_is_bounded(number: Int, limit: Int) {
  require number.abs() <= limit
  claim 0 <= number * number <= limit * limit
}

pub proof fn disk_is_in_square(x: Int, y: Int, radius: Int) {
  require radius >= 0
  claim if squared(x, y) <= radius * radius { x.abs() <= radius and y.abs() <= radius }
}

proof fn products_are_bounded(length: Int, heading: Int) {
  claim (length * cosine_of(heading)).abs() <= length.abs() * (1 << 20)
  claim (length * sine_of(heading)).abs() <= length.abs() * (1 << 20)
}

// The Cauchy-Schwarz inequality: a dot product is at most the product of two lengths.
proof fn dot_is_bounded(a: Place, b: Place, a_length: Int, b_length: Int) {
  require a_length >= 0, squared(a.x, a.y) <= a_length * a_length
  require b_length >= 0, squared(b.x, b.y) <= b_length * b_length
  claim -a_length * b_length <= a.x * b.x + a.y * b.y <= a_length * b_length

  (dot, cross) = (a.x * b.x + a.y * b.y, a.x * b.y - a.y * b.x)

  // Lagrange's identity.
  prove squared(dot, cross) == squared(a.x, a.y) * squared(b.x, b.y)

  // So the dot and the cross product lie in a disk, whose radius is the product of the lengths.
  product_is_bounded(squared(a.x, a.y), squared(b.x, b.y), a_length * a_length, b_length * b_length)
  disk_is_in_square(dot, cross, a_length * b_length)
}

// Turning keeps a hip and a home 65 to 68 mm apart.
proof fn hip_is_near_home(body: Body, leg: Leg, hip: Point) {
  require is_hip(body, leg, hip)
  claim 64_000 * 64_000
    <= squared(home_of(body, leg).x - hip.x, home_of(body, leg).y - hip.y)
    <= 68_000 * 68_000

  (c, s) = (cosine_of(body.heading), sine_of(body.heading))
  (a, b) = (home_offset(leg).x - hip_offset(leg).x, home_offset(leg).y - hip_offset(leg).y)
  (x, y) = (home_of(body, leg).x - hip.x, home_of(body, leg).y - hip.y)
  (u, v) = (a * c - b * s, a * s + b * c)
  is_unit(body.heading)

  // Before rounding, the turned offset's length is the offset's times the rotation's.
  prove squared(u, v) == squared(a, b) * squared(c, s)
  prove (64_900 << 20) * (64_900 << 20) <= squared(u, v) <= (67_400 << 20) * (67_400 << 20)
  rounding_keeps_length(u, v, x, y)
}

proof fn rounding_keeps_length(u: Int, v: Int, x: Int, y: Int) {
  require (64_900 << 20) * (64_900 << 20) <= squared(u, v) <= (67_400 << 20) * (67_400 << 20)
  require ((x << 20) - u).abs() <= 1 << 20 and ((y << 20) - v).abs() <= 1 << 20
  claim 64_000 * 64_000 <= squared(x, y) <= 68_000 * 68_000

  error = Place { x: (x << 20) - u, y: (y << 20) - v }
  dot_is_bounded(Place { x: u, y: v }, error, 67_400 << 20, 2 << 20)
}

// The foot is never straight below the hip either, so the leg has a plane to bend in.
pub proof fn reach_is_within_span(body: Body, leg: Leg, hip: Point, foot: Point) {
  require is_hip(body, leg, hip), can_reach(body, leg, foot)
  claim can_span(hip, foot) and squared(foot.x - hip.x, foot.y - hip.y) > 0

  home = home_of(body, leg)
  (out, stray) = (
    Place { x: home.x - hip.x, y: home.y - hip.y },
    Place { x: foot.x - home.x, y: foot.y - home.y },
  )
  hip_is_near_home(body, leg, hip)
  dot_is_bounded(out, stray, 68_000, 40_000)
  prove foot.x != hip.x or foot.y != hip.y
}

// If a foot and its foothold are in reach, so is the place that's one of its equal paces back.
pub proof fn reach_is_convex(
  body: Body,
  leg: Leg,
  foothold: Point,
  foot: Point,
  back: Point,
  paces: Int,
) {
  require can_reach(body, leg, foothold), can_reach(body, leg, foot), paces >= 1, back.z == foot.z
  require foot.x == foothold.x + paces * (foot.x - back.x),
    foot.y == foothold.y + paces * (foot.y - back.y)
  claim can_reach(body, leg, back)

  home = home_of(body, leg)
  disk_is_convex(
    Place { x: foot.x - home.x, y: foot.y - home.y },
    Place { x: foot.x - back.x, y: foot.y - back.y },
    paces,
  )
}

proof fn disk_is_convex(end: Place, pace: Place, paces: Int) {
  require paces >= 1, squared(end.x, end.y) <= 40_000 * 40_000
  require squared(end.x - paces * pace.x, end.y - paces * pace.y) <= 40_000 * 40_000
  claim squared(end.x - pace.x, end.y - pace.y) <= 40_000 * 40_000

  prove paces * squared(end.x - pace.x, end.y - pace.y)
      + paces * (paces - 1) * squared(pace.x, pace.y)
    == (paces - 1) * squared(end.x, end.y) + squared(end.x - paces * pace.x, end.y - paces * pace.y)
}

pub proof fn span_is_short(hip: Point, foot: Point) {
  require can_span(hip, foot)
  claim (foot.x - hip.x).abs() <= 151_000
    and (foot.y - hip.y).abs() <= 151_000
    and (foot.z - hip.z).abs() <= 151_000
}

// The knee's distance along the line from the hip to the foot is no more than a thigh.
pub proof fn knee_is_on_thigh(span: Int, span_squared: Int) {
  require 15_000 <= span <= 151_000, span * span <= span_squared < (span + 1) * (span + 1)
  claim ((70_000 * 70_000 - 85_000 * 85_000 + span_squared) / (2 * span)).abs() <= 70_000
}

pub proof fn turn_is_bounded(along: Int, spread: Int, off: Int, drop: Int, span: Int) {
  require along.abs() <= 70_000,
    off.abs() <= 70_000,
    spread.abs() <= 151_000,
    drop.abs() <= 151_000,
    span >= 1
  claim (along * spread).abs() <= 1 << 34 and (off * drop).abs() <= 1 << 34
  claim (off * spread).abs() <= 1 << 34 and (along * drop).abs() <= 1 << 34
  claim ((along * spread + off * drop) / span).abs() <= 1 << 35
  claim ((off * spread - along * drop) / span).abs() <= 1 << 35
}

pub proof fn part_is_bounded(length: Int, numerator: Int, denominator: Int) {
  require length.abs() <= 151_000, numerator.abs() <= 1 << 35, denominator >= 1
  claim (length * numerator).abs() <= 1 << 53
    and (length * numerator / denominator).abs() <= 1 << 53
}
