import ./geometry { degree }
import ./plain { distance }

const origin = Point { x: 0, y: 0, z: 0 }

test "a body goes the way that it faces, with its left legs on its left" {
  pose = Pose(origin, -270 * degree)
  expect pose.heading == 90 * degree
  expect pose.home(:left_middle) == Vector { x: -105 * mm, y: 0 }
  expect pose.advanced(7, 5).center == Point { x: 0, y: 7, z: 0 }
  expect pose.advanced(7, 5).heading == 90 * degree + 5
}

test "a foot reaches exactly as far as its cylinder" {
  pose = Pose(origin, 0)
  expect pose.reaches(:left_middle, Point { x: 40 * mm, y: 105 * mm, z: each(-15, -105) * mm })
  expect not pose.reaches(:left_middle, Point { x: 40 * mm + 1, y: 105 * mm, z: -60 * mm })
  expect not pose.reaches(:left_middle, Point { x: 0, y: 105 * mm, z: -15 * mm + 1 })
  expect not pose.reaches(:left_middle, Point { x: 0, y: 105 * mm, z: -105 * mm - 1 })
}

test "no two feet can reach the same place" {
  (leg, other) = (each(Leg.all), each(Leg.all))
  expect leg == other or not home_offset(leg).minus(home_offset(other)).is_within(2 * reach_radius)
}

// A foot is nearest to its hip, and farthest from it, on the rims of its cylinder.
test "a thigh and a shin keep their lengths at the limits of reach" (leg: Leg, heading: Int) {
  pose = Pose(origin, heading)
  hip = pose.hip(leg)
  for angle in 0..full_turn by 5 * degree {
    rim = pose.home(leg).plus(Rotation(angle).turn(Vector { x: reach_radius, y: 0 }))
    for drop in [min_drop, 60 * mm, max_drop] {
      foot = rim.at_height(-drop)
      bend = knee(hip, foot)
      expect (distance(hip, bend) - 70_000.0).abs() < 20.0
      expect (distance(bend, foot) - 85_000.0).abs() < 20.0
      expect bend.z > foot.z
    }
  }
}
