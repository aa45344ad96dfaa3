// What the toy promises: its measurements and limits, for claims to use. They're in terms of what a
// `Frame` shows. The bounds against overflow are in bounds.stet.
//
// This repeats numbers and formulas that are in the code, on purpose: a slip in one place then
// fails a proof. All that the two share is the table of sines.
part proofs/inequalities, proofs/margin, proofs/order, proofs/reach, proofs/steering

import ./blocks { Disk, Floor, misses_blocks }
import ./body { Leg }
import ./bounds { is_within_square, max_foot_offset }
import ./gait { Gait }
import ./geometry {
  Point, cosine_of, is_unit, product_is_bounded, sine_is_continuous, sine_of, sines_never_lengthen,
}
import ./spring { Spring }
import ./steering { Command }

// A frame's center and heading.
pub spec data Body { x: Int, y: Int, z: Int, heading: Int }

pub spec fn body_at(center: Point, heading: Int) -> Body {
  Body { x: center.x, y: center.y, z: center.z, heading }
}

// A place or a direction, as it's seen from above.
pub spec data Place { x: Int, y: Int }

// Where an offset from the center, ahead and to the left, is on the floor, to the nearest
// micrometer.
pub spec fn on_floor(body: Body, offset: Place) -> Place {
  Place { x: body.x + turned(offset, body.heading).x, y: body.y + turned(offset, body.heading).y }
}

spec fn turned(offset: Place, heading: Int) -> Place {
  opaque

  claim max(result.x.abs(), result.y.abs()) <= offset.x.abs() + offset.y.abs()

  (cosine, sine) = (cosine_of(heading), sine_of(heading))
  proof sines_never_lengthen(offset.x, heading)
  proof sines_never_lengthen(offset.y, heading)
  Place {
    x: (offset.x * cosine - offset.y * sine + (1 << 19)).floor_div(1 << 20),
    y: (offset.x * sine + offset.y * cosine + (1 << 19)).floor_div(1 << 20),
  }
}

spec fn hip_offset(leg: Leg) -> Place {
  match leg {
    :left_front => Place { x: 45_000, y: 35_000 }
    :left_middle => Place { x: 0, y: 40_000 }
    :left_rear => Place { x: -45_000, y: 35_000 }
    :right_rear => Place { x: -45_000, y: -35_000 }
    :right_middle => Place { x: 0, y: -40_000 }
    :right_front => Place { x: 45_000, y: -35_000 }
  }
}

spec fn home_offset(leg: Leg) -> Place {
  match leg {
    :left_front => Place { x: 95_000, y: 80_000 }
    :left_middle => Place { x: 0, y: 105_000 }
    :left_rear => Place { x: -95_000, y: 80_000 }
    :right_rear => Place { x: -95_000, y: -80_000 }
    :right_middle => Place { x: 0, y: -105_000 }
    :right_front => Place { x: 95_000, y: -80_000 }
  }
}

pub spec fn home_of(body: Body, leg: Leg) -> Place { on_floor(body, home_offset(leg)) }

pub spec fn is_hip(body: Body, leg: Leg, hip: Point) -> Bool {
  on_floor(body, hip_offset(leg)) == Place { x: hip.x, y: hip.y } and hip.z == body.z
}

// A foot is within 40 mm of its home, and from 15 to 105 mm below the body.
pub spec fn can_reach(body: Body, leg: Leg, foot: Point) -> Bool {
  opaque

  claim if result { 15_000 <= body.z - foot.z <= 105_000 }
  claim if result { is_within_square(body, foot.x, foot.y, max_foot_offset) }

  home = home_of(body, leg)
  proof disk_is_in_square(foot.x - home.x, foot.y - home.y, 40_000)
  15_000 <= body.z - foot.z <= 105_000
    and squared(foot.x - home.x, foot.y - home.y) <= 40_000 * 40_000
}

// The body is a disk with a radius of 60 mm.
pub spec fn is_body_clear(floor: Floor, body: Body) -> Bool {
  misses_blocks(floor, Disk { x: body.x, y: body.y, z: body.z, radius: 60_000 })
}

// A thigh of 70 mm and a shin of 85 mm can join a hip to a foot.
pub spec fn can_span(hip: Point, foot: Point) -> Bool {
  span_squared = squared(foot.x - hip.x, foot.y - hip.y) + (foot.z - hip.z) * (foot.z - hip.z)
  15_000 * 15_000 <= span_squared <= 151_000 * 151_000
}

// Where a command asks the body to be after one tick. A cycle of any gait covers 60 mm or 27
// degrees, or a share of each.
pub spec fn steered(body: Body, command: Command, gait: Gait) -> Body {
  advanced(
    body,
    share(60_000, command.speed, command, gait),
    share(27_000, command.turn, command, gait),
  )
}

pub spec fn is_stop(command: Command) -> Bool { command.speed == 0 and command.turn == 0 }

pub spec fn share(whole: Int, percent: Int, command: Command, gait: Gait) -> Int {
  opaque

  claim if whole == 60_000 and percent == command.speed {
    result.abs() <= 1250 and (percent == 0 or result.abs() >= 2)
  }

  claim if whole == 27_000 and percent == command.turn {
    result.abs() <= 563 and (percent == 0 or result != 0)
  }

  cycle = match gait {
    :tripod => 48
    :ripple => 72
    :wave => 144
  }

  whole * percent / (max(100, command.speed.abs() + command.turn.abs()) * cycle)
}

pub spec fn advanced(body: Body, distance: Int, angle: Int) -> Body {
  center = on_floor(body, Place { x: distance, y: 0 })
  Body { x: center.x, y: center.y, z: body.z, heading: (body.heading + angle).floor_mod(360_000) }
}

// How far a foot can go in a tick. A pace is 4 mm, and rounding can add less than a micrometer.
pub spec fn is_within_a_pace(from: Point, to: Point) -> Bool {
  opaque

  squared(to.x - from.x, to.y - from.y) < 4001 * 4001 and (to.z - from.z).abs() <= 3000
}

// The middle of a block's top is at most 200 mm from the body's center, seen from above. A new
// height for such a block gives the legs their tries back.
pub spec fn is_within_retry_radius(center: Point, column: Int, row: Int) -> Bool {
  squared(column * 40_000 + 20_000 - center.x, row * 40_000 + 20_000 - center.y)
    <= 200_000 * 200_000
}

// A tick's strength, by the set strength and the spring that it begins with.
pub spec fn tick_strength_with(set_strength: Int, spring: Spring?) -> Int {
  opaque

  fitted = spring else return set_strength
  if 4 * fitted.left >= fitted.size { return set_strength }
  (set_strength * (fitted.size + 4 * fitted.left)).floor_div(2 * fitted.size)
}

pub spec fn is_run_down_with(set_strength: Int, spring: Spring?) -> Bool {
  spring is some(fitted)
    and (fitted.left < 250_000 or tick_strength_with(set_strength, spring) < 20 <= set_strength)
}

pub proof fn stays_run_down(set_strength: Int, was: Spring?, now: Spring?) {
  require set_strength >= 0 and is_run_down_with(set_strength, was)
  require was is some(before)
    and now is some(after)
    and after.size == before.size
    and after.left <= before.left
  claim is_run_down_with(set_strength, now)
}

// Travel costs 1 for each whole micrometer, and 2 for each thousandth of a degree.
pub spec fn is_travel_cost(cost: Int, from: Body, to: Body) -> Bool {
  opaque

  turn = (to.heading - from.heading + 180_000).floor_mod(360_000) - 180_000
  length = cost - 2 * turn.abs()
  length >= 0
    and length * length <= squared(to.x - from.x, to.y - from.y) < (length + 1) * (length + 1)
}

pub spec fn squared(x: Int, y: Int) -> Int { x * x + y * y }
