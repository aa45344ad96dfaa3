// The walk that ends at the trench, which tests then mend.
import ./floors { trench_rig }
import ./rig { Rig, forward }

pub fn halted_at_trench() -> Rig {
  var rig = trench_rig()
  expect "{rig.run_to_halt(forward)}" == "no foothold for left_front"
  expect rig.ticks() == 3030 and rig.latest().center.x == 423_684
  rig
}

pub fn fill_trench(edit rig: Rig) {
  for column in 12..=16 {
    for row in 0..7 { _ = rig.set_block(column, row, 0) }
  }
}
