// What follows from a foot's being within reach, whatever the body's heading.
part of rules

// Turning keeps a hip and a home 65 to 68 mm apart.
proof fn hip_is_near_home(body: Body, leg: Leg, hip: Point) {
  require is_hip(body, leg, hip)
  claim 64_000 * 64_000
    <= squared(home_of(body, leg).x - hip.x, home_of(body, leg).y - hip.y)
    <= 68_000 * 68_000

  (c, s) = (cosine_of(body.heading), sine_of(body.heading))
  (a, b) = (home_offset(leg).x - hip_offset(leg).x, home_offset(leg).y - hip_offset(leg).y)
  (x, y) = (home_of(body, leg).x - hip.x, home_of(body, leg).y - hip.y)
  (u, v) = (a * c - b * s, a * s + b * c)
  is_unit(body.heading)

  // Before rounding, the turned offset's length is the offset's times the rotation's.
  prove squared(u, v) == squared(a, b) * squared(c, s)
  prove (64_900 << 20) * (64_900 << 20) <= squared(u, v) <= (67_400 << 20) * (67_400 << 20)
  rounding_keeps_length(u, v, x, y)
}

proof fn rounding_keeps_length(u: Int, v: Int, x: Int, y: Int) {
  require (64_900 << 20) * (64_900 << 20) <= squared(u, v) <= (67_400 << 20) * (67_400 << 20)
  require ((x << 20) - u).abs() <= 1 << 20 and ((y << 20) - v).abs() <= 1 << 20
  claim 64_000 * 64_000 <= squared(x, y) <= 68_000 * 68_000

  error = Place { x: (x << 20) - u, y: (y << 20) - v }
  dot_is_bounded(Place { x: u, y: v }, error, 67_400 << 20, 2 << 20)
}

// The foot is never straight below the hip either, so the leg has a plane to bend in.
pub proof fn reach_is_within_span(body: Body, leg: Leg, hip: Point, foot: Point) {
  require is_hip(body, leg, hip), can_reach(body, leg, foot)
  claim can_span(hip, foot) and squared(foot.x - hip.x, foot.y - hip.y) > 0

  home = home_of(body, leg)
  (out, stray) = (
    Place { x: home.x - hip.x, y: home.y - hip.y },
    Place { x: foot.x - home.x, y: foot.y - home.y },
  )
  hip_is_near_home(body, leg, hip)
  dot_is_bounded(out, stray, 68_000, 40_000)
  prove foot.x != hip.x or foot.y != hip.y
}

// If a foot and its foothold are in reach, so is the place that's one of its equal paces back.
pub proof fn reach_is_convex(
  body: Body,
  leg: Leg,
  foothold: Point,
  foot: Point,
  back: Point,
  paces: Int,
) {
  require can_reach(body, leg, foothold), can_reach(body, leg, foot), paces >= 1, back.z == foot.z
  require foot.x == foothold.x + paces * (foot.x - back.x),
    foot.y == foothold.y + paces * (foot.y - back.y)
  claim can_reach(body, leg, back)

  home = home_of(body, leg)
  disk_is_convex(
    Place { x: foot.x - home.x, y: foot.y - home.y },
    Place { x: foot.x - back.x, y: foot.y - back.y },
    paces,
    40_000,
  )
}
