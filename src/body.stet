// The toy's shape: where its hips are, how far its feet reach, and how its knees bend.
//
// The body is a level disk. Each foot works inside an upright cylinder that moves with the body,
// and whose axis is the foot's home. No two cylinders overlap, so the feet can't hit each other.
part proofs/knee

import ./bounds { can_measure, is_in_range }
import ./geometry { Point, Rotation, Vector, full_turn, mm, short_length }
import ./rules { Body, Place, body_at, can_reach, can_span, home_of, is_hip, on_floor, squared }

pub const leg_count = 6
pub const body_radius = 60 * mm
pub const thigh_length = 70 * mm
pub const shin_length = 85 * mm

// A foot stays within this radius of its home, and between these distances below the body.
pub const reach_radius = 40 * mm
pub const min_drop = 15 * mm
pub const max_drop = 105 * mm

// The legs are in counterclockwise order. Their places are in millimeters from the body's center,
// with x forward and y to the left.
pub table Leg  | hip_x: Int | hip_y: Int | home_x: Int | home_y: Int {
  left_front   | 45         | 35         | 95          | 80
  left_middle  | 0          | 40         | 0           | 105
  left_rear    | -45        | 35         | -95         | 80
  right_rear   | -45        | -35        | -95         | -80
  right_middle | 0          | -40        | 0           | -105
  right_front  | 45         | -35        | 95          | -80
}

pub inline fn for_each_leg<T: Plain>(value_for: fn(Leg) -> T) -> [T; leg_count] {
  [
    value_for(:left_front),
    value_for(:left_middle),
    value_for(:left_rear),
    value_for(:right_rear),
    value_for(:right_middle),
    value_for(:right_front),
  ]
}

// Where the body is. Its center is also the toy's center of weight.
pub type Pose { pub readonly center: Point, pub readonly heading: Int, rotation: Rotation }
  claim 0 <= @heading < 360_000 and @rotation.is_by(@heading)

pub spec fn Pose.body(self) -> Body { body_at(@center, @heading) }

pub fn Pose.new(center: Point, heading: Int) -> Pose {
  claim result.center == center and result.heading == heading.floor_mod(360_000)

  Pose { center, heading: heading.floor_mod(full_turn), rotation: Rotation(heading) }
}

pub fn Pose.at_height(self, z: Int) -> Pose { Pose { ..self, center: Point { ..@center, z } } }

// The pose after going forward by a distance, and then turning left by an angle.
pub fn Pose.advanced(self, distance: Int, angle: Int) -> Pose {
  proved require is_in_range(@body()) and distance.abs() <= 200_000 and angle.abs() <= full_turn
  claim never panics
  claim result.body() == rules.advanced(@body(), distance, angle)

  Pose(@to_floor(Vector { x: distance, y: 0 }).at_height(@center.z), @heading + angle)
}

// Where a place that's measured from the body is on the floor.
pub fn Pose.to_floor(self, offset: Vector) -> Vector {
  proved require is_in_range(@body()) and offset.x.abs() <= 200_000 and offset.y.abs() <= 200_000
  claim never panics
  claim Place { x: result.x, y: result.y } == on_floor(@body(), Place { x: offset.x, y: offset.y })

  @center.flat().plus(@rotation.turn(offset))
}

pub fn home_offset(leg: Leg) -> Vector { Vector { x: leg.home_x * mm, y: leg.home_y * mm } }

pub fn Pose.home(self, leg: Leg) -> Vector {
  proved require is_in_range(@body())
  claim never panics
  claim Place { x: result.x, y: result.y } == home_of(@body(), leg)

  @to_floor(home_offset(leg))
}

pub fn Pose.hip(self, leg: Leg) -> Point {
  proved require is_in_range(@body())
  claim never panics
  claim is_hip(@body(), leg, result)

  @to_floor(Vector { x: leg.hip_x * mm, y: leg.hip_y * mm }).at_height(@center.z)
}

pub fn Pose.reaches(self, leg: Leg, foot: Point) -> Bool {
  proved require can_measure(@body(), foot)
  claim never panics
  claim result == can_reach(@body(), leg, foot)

  min_drop <= @center.z - foot.z <= max_drop
    and foot.flat().minus(@home(leg)).is_within(reach_radius)
}

// Where the knee is, for a foot that's within reach. It bends upward, in the upright plane through
// the hip and the foot.
pub fn knee(hip: Point, foot: Point) -> Point {
  proved require can_span(hip, foot) and squared(foot.x - hip.x, foot.y - hip.y) > 0
  proved require is_in_range(body_at(hip, 0))
  claim never panics

  proof span_is_short(hip, foot)
  outward = foot.flat().minus(hip.flat())
  spread = short_length(outward)
  drop = hip.z - foot.z
  span_squared = outward.dot(outward) + drop * drop
  span = span_squared.isqrt()

  // By the law of cosines, the knee is this far along the line from the hip to the foot, and this
  // far off it.
  along = (thigh_length * thigh_length - shin_length * shin_length + span_squared) / (2 * span)
  proof knee_is_on_thigh(span, span_squared)
  off = (thigh_length * thigh_length - along * along).isqrt()

  proof knee_offsets_fit(along, spread, off, drop, span)
  knee_spread = (along * spread + off * drop) / span
  knee_rise = (off * spread - along * drop) / span
  proof knee_coordinate_fits(outward.x, knee_spread, spread)
  proof knee_coordinate_fits(outward.y, knee_spread, spread)
  hip.flat().plus(outward.scaled(knee_spread, spread)).at_height(hip.z + knee_rise)
}
