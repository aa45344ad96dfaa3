// Checks where the body and the legs are, and how they got there.
import windup { Command, Frame, Joints, Leg, Point, mm }
import /src/plain { distance, is_surrounded }
import ./frames {
  asked_of, has_advanced, has_lifted, is_down, legs_down, outline, outline_ahead, overreach,
  rounding,
}
import ./ground { Ground, block_of }

// Each leg's hip, in millimeters ahead of the center and to its left.
const hips = [(45, 35), (0, 40), (-45, 35), (-45, -35), (0, -40), (45, -35)]

// The toy is balanced, its footprints are on blocks, and neither a foot nor the body is inside one.
pub fn check_stance(ground: Ground, frame: Frame) {
  check_body(ground, frame)
  for leg in Leg.all { check_footing(ground, frame, Int(leg)) }
}

// The toy only went where it was steered, as its legs and its motors allow.
pub fn check_motion(before: Frame, after: Frame, command: Command) {
  check_steering(before, after, command)
  for leg in Leg.all { check_leg(before, after, Int(leg)) }
  check_motors(before, after)
}

fn check_body(ground: Ground, frame: Frame) {
  expect is_surrounded(frame.footprints.filter_map(footprint => footprint), frame.center)
  expect ground.clearance(frame.center) > 0.0
}

fn check_footing(ground: Ground, frame: Frame, index: Int) {
  foot = frame.joints[index].foot
  (column, row) = block_of(foot)
  under = ground.top_of(column, row)
  expect frame.footprints[index] is none or (frame.footprints[index] == foot and under == foot.z)
  expect not (under is some(top) and top > foot.z)
}

fn check_steering(before: Frame, after: Frame, command: Command) {
  if not has_advanced(before, after) { return }

  expect after.heading == (before.heading + asked_of(before, command).1).floor_mod(360_000)
  expect outline_ahead(before, command).distance_to((0, 0), after.center) < 1.0
}

fn check_motors(before: Frame, after: Frame) {
  is_lifting = Leg.all.any(leg => has_lifted(before, after, leg))
  rise = after.center.z - before.center.z
  if is_lifting or has_advanced(before, after) or rise != 0 {
    expect legs_down(after) * after.strength >= 100
  }

  // Legs lift at the end of a tick, so they can have helped to raise the body first.
  bearing = Leg.all.count(leg => is_down(before, leg) or is_down(after, leg))
  expect rise <= 0 or bearing * after.strength >= 120
  expect rise.abs() <= 250
}

fn check_leg(before: Frame, after: Frame, index: Int) {
  joints = after.joints[index]
  foot = joints.foot
  was = before.joints[index].foot

  expect before.footprints[index] is none or foot == was

  has_landed = before.footprints[index] is none and after.footprints[index] is not none
  expect has_landed == (after.activities[index] == :touching_down)

  expect joints.hip.z == after.center.z
  expect outline(after).distance_to(hips[index], joints.hip) < rounding
  expect overreach(outline(after), after, Leg.all[index]) < rounding
  expect 15 * mm <= after.center.z - foot.z <= 105 * mm

  check_knee(joints)

  // The motors are too weak for a foot to jump.
  expect distance(foot, Point { ..was, z: foot.z }) < 4001.0 and (foot.z - was.z).abs() <= 3 * mm
}

// The bones keep their lengths, and bend upward in the upright plane through the hip and the foot.
fn check_knee(joints: Joints) {
  (hip, knee, foot) = (joints.hip, joints.knee, joints.foot)
  expect (distance(hip, knee) - 70_000.0).abs() < 20.0
  expect (distance(knee, foot) - 85_000.0).abs() < 20.0

  spread = distance(hip, Point { ..foot, z: hip.z })
  (x, y) = (F64(foot.x - hip.x) / spread, F64(foot.y - hip.y) / spread)
  outward = F64(knee.x - hip.x) * x + F64(knee.y - hip.y) * y
  sideways = F64(knee.y - hip.y) * x - F64(knee.x - hip.x) * y
  expect sideways.abs() < 2.0
  expect F64(knee.z - hip.z) > F64(foot.z - hip.z) * outward / spread
}
