import windup { Command, Gait, mm }
import ./support/floors { level_square_rig, small_square_rig, square_rig }
import ./support/frames { legs_down }
import ./support/rig { Rig, forward }

fn gaits_used(rig: Rig) -> List<Gait> {
  var gaits = rig.frames.map(frame => frame.gait)
  gaits.dedup()
  gaits
}

test "weaker motors keep more legs down, and take longer over a stride" {
  (strength, gait, legs, cycle) = each(
    (34, Gait.tripod, 3, 48),
    (33, Gait.ripple, 4, 72),
    (25, Gait.ripple, 4, 72),
    (24, Gait.wave, 5, 144),
    (20, Gait.wave, 5, 144),
  )

  var rig = level_square_rig()
  rig.walker.strength = strength
  before = rig.run(forward, 600)
  after = rig.run(forward, cycle)
  expect after.gait == gait
  expect rig.frames[600..].map(legs_down).min() == legs
  expect (after.center.x - before.center.x - 60 * mm).abs() < mm / 10
}

test "a halted toy keeps its gait, and its next tick is at that gait's pace" {
  var rig = small_square_rig()
  rig.walker.strength = 20
  halted = rig.run(Command {}, 1)
  expect halted.halt is some(halt) and "{halt}" == "told to stop" and halted.gait == :tripod
  for x in [141_250, 141_666] {
    frame = rig.run(forward, 1)
    expect frame.gait == :wave and frame.center.x == x
  }
}

// The motors are strong, so only the switches can change the gait.
test "reflexes slow the gait over rubble, and it recovers afterward" {
  var rig = square_rig((column, row) => if 14 <= column < 22 { (column + row) % 2 * 35 } else { 0 })
  rig.walker.strength = 100
  _ = rig.run_to_column(36)
  expect gaits_used(rig) == [:tripod, :ripple, :wave, :ripple, :tripod]
}

test "weak motors leave the tripod to climb before any reflex fires, and strong ones don't" {
  var rig = square_rig((column, _) => max(column - 11, 0) / 3 * 12)
  rig.walker.strength = each(35, 40)
  for _ in 0..500 {
    if rig.run(forward, 1).gait != :tripod { break }
  }

  expect not rig.has_shown(:lifting_higher) and not rig.has_shown(:feeling_lower)
  expect rig.latest().gait == if rig.walker.strength == 35 { Gait.ripple } else { Gait.tripod }
}

test "if the motors weaken in midstride, the body waits until enough feet are down" {
  var rig = level_square_rig()
  striding = rig.run(forward, 104)
  expect legs_down(striding) == 3

  rig.walker.strength = 20
  while legs_down(rig.run(forward, 1)) < 5 { expect rig.latest().center == striding.center }
  _ = rig.run_to_column(16)
  expect not rig.has_halted()
}
