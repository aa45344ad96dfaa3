import random
import windup { Frame, SpringError }
import ./support/chance { any_command, tamper_with_spring }
import ./support/floors { cluttered_rig, heading_for, level_square_rig }
import ./support/frames { legs_down }
import ./support/rig { Rig, forward }

fn size_and_left(rig: Rig) -> (Int, Int)? {
  rig.walker.spring.map(spring => (spring.size, spring.left))
}

test "a spring comes fully wound, replaces any other, and can be taken out" {
  var rig = level_square_rig()
  expect rig.walker.spring is none
  for size in [1_000_000_000_000, 500_000] {
    rig.walker.fit_spring(size)
    expect size_and_left(rig) == (size, size)
  }

  for _ in 0..2 {
    rig.walker.remove_spring()
    expect rig.walker.spring is none
  }
}

test "a spring of the wrong size is refused, and any other stays as it was" {
  var rig = level_square_rig()
  if each(false, true) { rig.walker.fit_spring(700_000) }
  before = size_and_left(rig)
  expect rig.walker.fit_spring(each(Int.min_value(), 0, 499_999)) fails :too_small
  expect rig.walker.fit_spring(each(1_000_000_000_001, Int.max_value())) fails :too_large
  expect size_and_left(rig) == before
}

test "winding is refused if there's no spring, or the amount is negative" {
  var rig = level_square_rig()
  expect rig.walker.wind(each(0, 1, -1)) fails :no_spring
  expect rig.walker.spring is none

  rig.walker.fit_spring(500_000)
  expect rig.walker.wind(each(-1, Int.min_value())) fails :negative_amount
  expect size_and_left(rig) == (500_000, 500_000)
}

test "nothing goes into a full spring" {
  var rig = level_square_rig()
  size = each(500_000, 1_000_000_000_000)
  rig.walker.fit_spring(size)
  expect rig.walker.wind(each(0, 1, Int.max_value())) == 0
  expect size_and_left(rig) == (size, size)
}

test "a refusal says why" {
  expect SpringError.all.map(error => "{error}") == [
    "a spring's size must be at least 500,000",
    "a spring's size must be at most 1,000,000,000,000",
    "a spring can't be wound by a negative amount",
    "there's no spring to wind",
  ]
}

test "the books balance as springs come and go, and a run-down toy halts" (seed: Int) {
  var rig = cluttered_rig(seed, 80, 15, heading: heading_for(seed)), rng = random.new(seed)
  var command = forward
  rig.walker.fit_spring(500_000)
  for _ in 0..1500 {
    if rng.below(40) == 0 { tamper_with_spring(edit rig.walker, edit rng) }
    if rng.below(60) == 0 { rig.walker.strength = 15 + rng.below(86) }
    if rng.below(60) == 0 { command = any_command(edit rng) }

    was_run_down = rig.is_run_down()
    _ = rig.run(command, 1)
    if rig.is_run_down() and not was_run_down {
      var unwound = copy rig
      expect unwound.run_to_halt(command).is_run_down and legs_down(unwound.latest()) == 6
    }
  }
}

test "until it's run down, it moves like a toy with no spring and each tick's strength" (
  seed: Int,
) {
  var rig = cluttered_rig(seed, 60, 5), rng = random.new(seed)
  var springless = copy rig.walker, command = forward
  rig.walker.strength = 20 + rng.below(40)
  rig.walker.fit_spring(1_000_000 + rng.below(3_000_000))
  for _ in 0..3000 {
    if rig.is_run_down() { break }
    if rng.below(200) == 0 { command = any_command(edit rng) }

    frame = rig.run(command, 1)
    springless.strength = frame.strength
    expect springless.tick(command) == Frame { ..frame, energy_left: none }
  }
}
