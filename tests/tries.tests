// When the legs get their tries back, and when the toy stops trying.
import random
import windup { Command, Frame, Halt, Vector, mm }
import ./support/chance { any_command }
import ./support/floors { cluttered_rig, heading_for, step_up_rig, trench_rig }
import ./support/ground { block_of }
import ./support/rig { Rig, backward, forward }
import ./support/trench { fill_trench, halted_at_trench }

fn reasons(frame: Frame) -> Text { "{frame.halt else Halt {}}" }

test "only a new height for a block nearby starts a new search" {
  var rig = halted_at_trench()
  halted = rig.latest()
  expect rig.set_block(12, 3, -500 * mm) == -500 * mm
  expect rig.run(forward, 1) == halted
  _ = rig.set_block(16, 3, -400 * mm)
  expect rig.run(forward, 1) == halted
  expect rig.set_block(10, 3, 500 * mm) fails :body_in_the_way
  expect rig.set_block(12, 3, 1 << 31) fails :height_out_of_range
  expect rig.run(forward, 1) == halted

  _ = rig.set_block(15, 3, -400 * mm)
  expect rig.ticks_to_halt() == 1618 and rig.latest().center == halted.center
}

// Lowers a block of the trench after each of three halts, which uses up the body's 5,000 ticks.
fn mend_until_it_stops_trying(edit rig: Rig) {
  for index, ticks in [1618, 1615, 888] {
    expect reasons(rig.latest()) == "no foothold for left_front"
    _ = rig.set_block(12, 3, (-501 - index) * mm)
    expect rig.ticks_to_halt() == ticks
  }
}

test "once it says that it has stopped trying, no change helps until it has advanced" {
  var rig = halted_at_trench()
  mend_until_it_stops_trying(edit rig)
  stopped = "no foothold for left_front, it has stopped trying"
  expect reasons(rig.latest()) == stopped

  _ = rig.set_block(12, 3, -504 * mm)
  expect reasons(rig.run(forward, 1)) == stopped
  fill_trench(edit rig)
  expect reasons(rig.run(forward, 1)) == stopped

  // It's only said when a leg is named.
  expect reasons(rig.run(Command {}, 1)) == "told to stop"
  rig.walker.strength = 19
  expect reasons(rig.run(forward, 1)) == "the motors are too weak"
  rig.walker.strength = 35
  expect reasons(rig.run(forward, 1)) == stopped

  // One tick backward gets it going.
  expect rig.run(backward, 1).halt is none and rig.latest().center.x == 423_268
  expect rig.ticks_to_halt() == 2799 and rig.latest().center.x == 1_544_173
  expect reasons(rig.latest()) == "no foothold for left_front"
}

test "a box in the body's way gives the tries back too, unless the toy has stopped trying" {
  // From here, the body's next move just meets a box at (12, 2).
  var rig = trench_rig(Vector { x: 120 * mm, y: 141 * mm })
  expect rig.ticks_to_halt() == 3030 and rig.latest().center.x == 423_684

  var unmended = copy rig
  _ = unmended.set_block(12, 2, 200 * mm)
  expect reasons(unmended.run(forward, 1)) == "a block is in the body's way"

  mend_until_it_stops_trying(edit rig)
  _ = rig.set_block(12, 2, 200 * mm)
  expect reasons(rig.run(forward, 1))
    == "a block is in the body's way, no foothold for left_front, it has stopped trying"
}

test "ticks spent halted don't make the toy stop trying" {
  var rig = halted_at_trench()
  for _ in 0..6000 {
    expect reasons(rig.run(forward, 1)) == "no foothold for left_front"
  }

  fill_trench(edit rig)
  expect rig.ticks_to_halt() == 2843 and rig.latest().center.x == 1_544_173
}

test "changing the spring doesn't start a new search" {
  var rig = step_up_rig()
  halt = rig.run_to_halt(forward)
  rig.walker.fit_spring(500_000)
  expect rig.run(forward, 1).halt == halt
  _ = rig.walker.wind(1)
  expect rig.run(forward, 1).halt == halt
  rig.walker.remove_spring()
  expect rig.run(forward, 1).halt == halt
}

// Each new height under the body starts another search, so a dead end soon uses up the 5,000 ticks.
test "a halt's reasons are right as the floor is mended again and again" (seed: Int) {
  set_time_limit(120s)
  var rig = cluttered_rig(seed, 120, 60, heading: heading_for(seed)), rng = random.new(seed)
  rig.walker.strength = 20 + rng.below(20)
  var command = forward
  for _ in 0..8000 {
    frame = rig.run(command, 1)
    halt = frame.halt else continue
    if halt.has_stopped_trying or not halt.has_no_foothold.has(true) {
      command = any_command(edit rng)
    }

    (column, row) = block_of(frame.center)
    _ = rig.set_block(column, row, frame.center.z - rng.below(120 * mm))
  }
}
