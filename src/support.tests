import ./body { Leg, home_offset, reach_radius }
import ./geometry { Rotation }
import ./plain

const origin = Point { x: 0, y: 0, z: 0 }

fn standing_on(legs: [Leg]) -> Footprints {
  var footprints: Footprints = [none; leg_count]
  for leg in legs { footprints[Int(leg)] = home_offset(leg).at_height(0) }
  footprints
}

test "a tripod surrounds the center, and one side, two feet or none don't" {
  expect is_balanced(standing_on([:left_front, :left_rear, :right_middle]), origin)
  expect not is_balanced(standing_on([:left_front, :left_middle, :left_rear]), origin)
  expect not is_balanced(standing_on([:left_front, :right_rear]), origin)
  expect not is_balanced(standing_on([]), origin)
}

test "a center on the line between two feet isn't surrounded" {
  back_four = standing_on([:left_middle, :left_rear, :right_rear, :right_middle])
  expect not is_balanced(back_four, origin)
  expect is_balanced(back_four, Point { ..origin, x: -1 })
}

type Stretch = Int where 0 <= it <= reach_radius

test "any set of feet within reach gets the plain answer" (strays: [(Stretch, u16); leg_count]) {
  for planted in 0..1 << leg_count {
    var footprints: Footprints = [none; leg_count], feet = List<Point>()
    for index, (stretch, degrees) in strays {
      if (planted >> index) % 2 == 0 { continue }
      stray = Rotation(Int(degrees) * 1000).turn(Vector { x: stretch, y: 0 })
      foot = home_offset(Leg.all[index]).plus(stray).at_height(0)
      footprints[index] = foot
      feet.push(foot)
    }

    expect is_balanced(footprints, origin) == plain.is_surrounded(feet, origin)

    // So a leg that's waiting to lift can always do so once the others are down.
    expect feet.size < 5 or is_balanced(footprints, origin)
  }
}
