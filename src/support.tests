import ./body { Leg, home_offset, reach_radius }
import ./geometry { Rotation }
import ./plain

const origin = Point { x: 0, y: 0, z: 0 }

fn standing_on(legs: [Leg]) -> Footprints {
  var footprints: Footprints = [none; leg_count]
  for leg in legs { footprints[Int(leg)] = home_offset(leg).at_height(0) }
  footprints
}

test "a tripod surrounds the center, and one side, two feet or none don't" {
  expect is_balanced(standing_on([:left_front, :left_rear, :right_middle]), origin)
  expect not is_balanced(standing_on([:left_front, :left_middle, :left_rear]), origin)
  expect not is_balanced(standing_on([:left_front, :right_rear]), origin)
  expect not is_balanced(standing_on([]), origin)
}

test "a center has to be 5 mm inside the line between two feet" {
  back_four = standing_on([:left_middle, :left_rear, :right_rear, :right_middle])
  expect not is_balanced(back_four, Point { ..origin, x: each(5 * mm, 0, -1, -5 * mm + 1) })
  expect is_balanced(back_four, Point { ..origin, x: -5 * mm })
}

test "the margin is measured at a right angle to a slanting side" {
  var tripod = standing_on([:left_rear])
  tripod[Int(Leg.left_front)] = Point { x: 75 * mm, y: 100 * mm, z: 0 }
  tripod[Int(Leg.right_rear)] = Point { x: -75 * mm, y: -100 * mm, z: 0 }
  expect is_balanced(tripod, Point { x: -4 * mm, y: 3 * mm, z: 0 })
  expect not is_balanced(tripod, Point { x: -4 * mm, y: 3 * mm - 1, z: 0 })
}

test "five feet keep the margin, even when the two beside the gap are as far in as they go" {
  var five = standing_on(Leg.all[1..])
  inward = Vector { x: -35_582, y: -18_272 }
  for leg in [Leg.left_middle, Leg.right_front] {
    five[Int(leg)] = home_offset(leg).plus(inward).at_height(0)
  }

  expect inward.length() == reach_radius - 1 and is_balanced(five, origin)
}

type Stretch = Int where 0 <= it <= reach_radius

test "any set of feet within reach gets the plain answer" (strays: [(Stretch, u16); leg_count]) {
  for planted in 0..1 << leg_count {
    var footprints: Footprints = [none; leg_count], feet = List<Point>()
    for index, (stretch, degrees) in strays {
      if (planted >> index) % 2 == 0 { continue }
      stray = Rotation(Int(degrees) * 1000).turn(Vector { x: stretch, y: 0 })
      foot = home_offset(Leg.all[index]).plus(stray).at_height(0)
      footprints[index] = foot
      feet.push(foot)
    }

    expect is_balanced(footprints, origin) == plain.is_surrounded(feet, origin)

    // So a leg that's waiting to lift can always do so once the others are down.
    expect feet.size < 5 or is_balanced(footprints, origin)
  }
}
