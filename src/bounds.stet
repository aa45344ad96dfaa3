// Bounds that keep the code's arithmetic from overflowing. They only serve the proofs that it never
// panics, so each has room to spare. What the toy promises is in rules.stet.
import ./geometry { Point }
import ./rules { Body }

// Along x or y, a foot that's within reach is no farther than this from the center. At any heading,
// its home is within 95 + 80 mm, and its reach adds 40 mm.
pub const max_foot_offset = 216_000

// A walker's body is always here, since one of its feet is on the floor.
pub spec fn is_by_the_floor(body: Body) -> Bool { is_within_margin(body, max_foot_offset) }

// A calculation can start from here. The code only goes a stride and a leg's length beyond a body
// that's by the floor, so a meter covers every hip, home and foot, and every pose that it tries.
pub spec fn is_in_range(body: Body) -> Bool { is_within_margin(body, 1_000_000) }

// The body is within a margin of the largest floor, which is 2^47 blocks long and has heights of 32
// bits. That's still well short of the largest Int.
spec fn is_within_margin(body: Body, margin: Int) -> Bool {
  limit = (40_000 << 47) + margin
  -margin <= body.x <= limit and -margin <= body.y <= limit and body.z.abs() <= (1 << 31) + margin
}

// Seen from above, a place is in a square around the body's center.
pub spec fn is_within_square(body: Body, x: Int, y: Int, half_width: Int) -> Bool {
  (x - body.x).abs() <= half_width and (y - body.y).abs() <= half_width
}

// A point's offsets from the body are small enough to multiply. The 300 mm covers any foot, from
// where the body is or from one move on.
pub spec fn can_measure(body: Body, point: Point) -> Bool {
  is_in_range(body)
    and is_within_square(body, point.x, point.y, 300_000)
    and (point.z - body.z).abs() <= 300_000
}

// No tick takes the center farther than this. A tripod covers 60 mm in 48 ticks, and the body rises
// or sinks by 0.25 mm.
pub spec fn is_center_within_one_move(from: Body, to: Body) -> Bool {
  is_within_square(from, to.x, to.y, 1250) and (to.z - from.z).abs() <= 250
}

// The heading is limited too, since a tripod turns by 27 degrees in 48 ticks.
pub spec fn is_one_move(from: Body, to: Body) -> Bool {
  turn = (to.heading - from.heading).abs()
  is_center_within_one_move(from, to) and (turn <= 563 or turn >= 360_000 - 563)
}
