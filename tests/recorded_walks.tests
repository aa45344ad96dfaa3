// Two ordinary walks on a level floor, pinned to the micrometer, so that a change to how the toy
// moves can't go unnoticed. The checksums were recorded from the toy, and no rule gives them. Only
// record new ones if a change is meant to alter these walks.
import windup { Command, Vector, mm }
import ./support/floors { centered_square_rig }
import ./support/rig { Rig, forward }

// Covers the body, the gait, the joints and the footprints of each frame, and whether it's a halt.
fn checksum(rig: Rig) -> Int {
  var numbers = List<Int>()
  for frame in rig.frames {
    numbers.extend([frame.center.x, frame.center.y, frame.center.z, frame.heading])
    numbers.extend([Int(frame.gait), Int(frame.halt is none)])
    for index, joints in frame.joints {
      numbers.extend([Int(frame.activities[index]), Int(frame.footprints[index] is none)])
      for point in [joints.hip, joints.knee, joints.foot] {
        numbers.extend([point.x, point.y, point.z])
      }
    }
  }

  var total = 0
  for number in numbers {
    total = (total * 1_000_003 + number).floor_mod(999_999_999_989)
  }

  total
}

test "a straight walk goes exactly as it was recorded" {
  var rig = centered_square_rig()
  expect rig.run(forward, 480).center.flat() == Vector { x: 1_378_750, y: 800 * mm }
  expect checksum(rig) == 456_570_421_318
}

test "a turn on the spot goes exactly as it was recorded" {
  var rig = centered_square_rig()
  expect rig.run(Command { turn: 100 }, 480).heading == 260_206
  expect checksum(rig) == 274_974_862_785
}
