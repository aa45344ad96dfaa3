// Walks that the 5 mm margin has to change, or to leave alone. The rig checks each frame's balance.
import windup { Command, Vector, mm }
import ./rig { Rig, forward }

fn hall_rig() -> Rig {
  Rig.on_floor(40, 40, Vector { x: 800 * mm, y: 800 * mm }, (_, _) => 0)
}

// Covers all that each frame shows. The tests' checksums are from before there was a margin.
fn checksum(rig: Rig) -> Int {
  var numbers = List<Int>()
  for frame in rig.frames {
    numbers.extend([frame.center.x, frame.center.y, frame.center.z, frame.heading])
    numbers.extend([Int(frame.gait), Int(frame.halt is none)])
    for index, joints in frame.joints {
      numbers.extend([Int(frame.activities[index]), Int(frame.footprints[index] is none)])
      for point in [joints.hip, joints.knee, joints.foot] {
        numbers.extend([point.x, point.y, point.z])
      }
    }
  }

  var total = 0
  for number in numbers {
    total = (total * 1_000_003 + number).floor_mod(999_999_999_989)
  }

  total
}

test "the margin doesn't change a straight walk on a level floor" {
  var rig = hall_rig()
  expect rig.run(forward, 480).center.flat() == Vector { x: 1_378_750, y: 800 * mm }
  expect checksum(rig) == 456_570_421_318
}

test "the margin doesn't change a turn on the spot" {
  var rig = hall_rig()
  expect rig.run(Command { turn: 100 }, 480).heading == 260_206
  expect checksum(rig) == 274_974_862_785
}
