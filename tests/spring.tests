import windup { SpringError }
import ./support/floors { level_square_rig }
import ./support/rig { Rig }

fn size_and_left(rig: Rig) -> (Int, Int)? {
  rig.walker.spring.map(spring => (spring.size, spring.left))
}

test "a spring comes fully wound, replaces any other, and can be taken out" {
  var rig = level_square_rig()
  expect rig.walker.spring is none
  for size in [1_000_000_000_000, 500_000] {
    rig.walker.fit_spring(size)
    expect size_and_left(rig) == (size, size)
  }

  for _ in 0..2 {
    rig.walker.remove_spring()
    expect rig.walker.spring is none
  }
}

test "a spring of the wrong size is refused, and any other stays as it was" {
  var rig = level_square_rig()
  if each(false, true) { rig.walker.fit_spring(700_000) }
  before = size_and_left(rig)
  expect rig.walker.fit_spring(each(Int.min_value(), 0, 499_999)) fails :too_small
  expect rig.walker.fit_spring(each(1_000_000_000_001, Int.max_value())) fails :too_large
  expect size_and_left(rig) == before
}

test "winding is refused if there's no spring, or the amount is negative" {
  var rig = level_square_rig()
  expect rig.walker.wind(each(0, 1, -1)) fails :no_spring
  expect rig.walker.spring is none

  rig.walker.fit_spring(500_000)
  expect rig.walker.wind(each(-1, Int.min_value())) fails :negative_amount
  expect size_and_left(rig) == (500_000, 500_000)
}

test "nothing goes into a full spring" {
  var rig = level_square_rig()
  size = each(500_000, 1_000_000_000_000)
  rig.walker.fit_spring(size)
  expect rig.walker.wind(each(0, 1, Int.max_value())) == 0
  expect size_and_left(rig) == (size, size)
}

test "a refusal says why" {
  expect SpringError.all.map(error => "{error}") == [
    "a spring's size must be at least 500,000",
    "a spring's size must be at most 1,000,000,000,000",
    "a spring can't be wound by a negative amount",
    "there's no spring to wind",
  ]
}
