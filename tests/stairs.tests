// The stairs that the toy is said to manage.
import windup { Vector, degree, mm }
import ./rig { Rig, forward }

// Walks at four steps that begin at column 8, until the first halt. The rise is in millimeters.
fn halted_on_stairs(rise: Int, depth: Int, heading: Int) -> Rig {
  var rig = Rig.on_floor(40, 40, Vector { x: 120 * mm, y: 140 * mm }, (column, _) => {
    rise * ((column - 8).floor_div(depth) + 1).clamp(0, 4)
  }, heading)

  _ = rig.run_to_halt(forward)
  rig
}

test "it takes steps of 45 mm that are four blocks deep" {
  rig = halted_on_stairs(each(45, -45), 4, each(0, 20) * degree)
  expect rig.latest().center.x > 1500 * mm
}
