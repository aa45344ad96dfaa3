// On a floor that's left alone, the body rarely waits the 5,000 ticks after which the toy stops
// trying. So these tests put it in that state.
import random
import ./tests/support/floors { cliff_rig, ledge_rig, square_rig }
import ./tests/support/rig { Rig, forward }

fn run_after_5000_ticks(edit rig: Rig, command: Command) -> Frame {
  while not rig.walker.search.is_time_to_stop_trying() { rig.walker.search.wait() }
  rig.run(command, 1)
}

test "once the body has waited too long, only a leg that holds it back lifts" {
  var rig = cliff_rig()
  waiting = rig.run(forward, 500)
  while run_after_5000_ticks(edit rig, forward).halt is none { expect rig.frames.size < 1500 }
  expect rig.latest().center == waiting.center
  expect rig.latest().halt is some(halt) and halt.has_no_foothold.has(true)

  // The steps that had begun are over by then.
  for frame in rig.frames[560..] { expect not frame.footprints[1..5].has(none) }
}

test "it has only stopped trying once the body has waited too long, and if a leg is named" {
  height = each(-500, 500)
  var rig = ledge_rig(height)
  halt = rig.run_to_halt(forward)
  expect halt.has_no_foothold.has(true) == (height < 0) and not halt.has_stopped_trying

  while not rig.walker.search.is_time_to_stop_trying() {
    expect rig.walker.tick(forward).halt == halt
    rig.walker.search.wait()
  }

  expect rig.run(forward, 1).halt == Halt { ..halt, has_stopped_trying: height < 0 }
}

test "the rules hold when every wait is too long" (seed: Int, command: Command, strength: u8) {
  var rng = random.new(seed)
  var rig = square_rig((column, _) => if 7 <= column <= 13 { 0 } else { rng.below(120) - 60 })
  rig.walker.strength = 20 + strength % 30
  for _ in 0..300 { _ = run_after_5000_ticks(edit rig, forward) }
  for _ in 0..300 { _ = run_after_5000_ticks(edit rig, command) }
}

// A walk can't be made to halt at so exact a place, so this uses up a try by hand.
test "a block gives tries back from up to exactly 200 mm away, in any direction" {
  (x, y) = each((5, 0), (0, -5), (-3, 4), (-4, -3))
  gap = each(0, 1)
  place = Vector { x: 260 * mm - gap * x.sign(), y: 260 * mm - gap * y.sign() }
  var walker = Walker(Floor(13, List.filled(13 * 13, 0)), place)
  _ = walker.search.next_target(:left_rear, place, place)

  _ = walker.set_block_height(6 + x, 6 + y, 500 * mm)
  expect (walker.search == Search()) == (gap == 0)
}
