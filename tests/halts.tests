import random
import windup { Command, Halt, Leg, mm }
import ./support/floors {
  cluttered_rig, heading_for, ledge_rig, level_square_rig, post_rig, square_rig,
}
import ./support/rig { backward, forward }

const front_legs = [true, false, false, false, false, true]

test "when it's told to stop, it stops at once, and puts its feet down before it says so" {
  var rig = level_square_rig()
  moving = rig.run(forward, 10)
  expect moving.footprints.has(none)
  expect rig.run(Command {}, 1).halt is none
  expect rig.run_to_halt(Command {}) == Halt { is_told_to_stop: true }
  expect rig.latest().center == moving.center and not rig.latest().footprints.has(none)
}

test "it stops at a wall or a cliff, stays there, and can back away" {
  height = each(46, 500, -46, -500)
  var rig = ledge_rig(height)
  halt = rig.run_to_halt(forward)

  // The body's rim can get ahead of the front feet, so it's the first to meet a wall that's as
  // tall.
  expect halt.is_body_blocked == (height == 500)
  expect halt.has_no_foothold.has(true) == (height != 500)

  halted = rig.latest()
  for leg in [Leg.left_front, Leg.right_front] {
    expect 636 * mm <= halted.joints[Int(leg)].foot.x < 640 * mm
  }

  expect rig.run(forward, 200) == halted
  expect rig.run(backward, 500).center.x < halted.center.x - 100 * mm
}

test "it stops at the floor's edge, and names a leg that's at the edge" {
  var rig = level_square_rig()
  halt = rig.run_to_halt(backward)
  expect halt.has_no_foothold.has(true) and not halt.is_body_blocked
  for index, joints in rig.latest().joints {
    expect not halt.has_no_foothold[index] or joints.foot.x < 4 * mm
  }
}

test "a leg that has finished its search is only named while it holds the body back" {
  var rig = ledge_rig(46)
  only_right = [false, false, false, false, false, true]
  expect rig.run_to_halt(Command { speed: 51 }) == Halt { has_no_foothold: only_right }

  // Turning right would ease that leg, but stretches the other, so the body stays where it is.
  halted = rig.latest()
  only_left = [true, false, false, false, false, false]
  expect rig.run_to_halt(Command { turn: -100 }) == Halt { has_no_foothold: only_left }
  expect rig.latest().center == halted.center and rig.latest().heading == halted.heading
}

test "it steps over a trench that's one block wide, at any speed" {
  trench = each(14..17)
  var rig = square_rig((column, _) => if column == trench { -500 } else { 0 })
  command = Command { speed: each(30, 100) }
  while rig.run(command, 1).center.x < (trench + 5) * 40 * mm {
    expect rig.latest().halt is none and rig.frames.size < 10_000
  }
}

test "a leg steps aside to get past a trench that runs its way" {
  var rig = square_rig((column, row) => if row == 22 and 15 <= column < 20 { -500 } else { 0 })
  _ = rig.run_to_column(24)
}

test "a post between the legs stops the body" {
  var rig = post_rig()
  expect rig.run_to_halt(forward) == Halt { is_body_blocked: true }
  expect 538 * mm < rig.latest().center.x < 540 * mm
}

test "it halts when its motors are too weak, and goes on when they're stronger" {
  var rig = level_square_rig()
  moving = rig.run(forward, 10)
  rig.walker.strength = each(0, 19)
  expect rig.run_to_halt(forward) == Halt { is_too_weak: true }
  expect rig.run_to_halt(Command {}) == Halt { is_too_weak: true, is_told_to_stop: true }
  expect rig.latest().center == moving.center
  rig.walker.strength = 20
  _ = rig.run_to_column(14)
}

// Searches are slow, so other random walks seldom last until a leg has no foothold.
test "a halt's reasons are right when the toy is turned from one dead end to the next" (seed: Int) {
  var rig = cluttered_rig(seed, 120, 50, heading: heading_for(seed)), rng = random.new(seed)
  for _ in 0..3 {
    command = Command {
      speed: if rng.below(2) == 0 { 100 } else { -100 },
      turn: rng.below(81) - 40,
    }

    for _ in 0..2500 {
      if rig.run(command, 1).halt is not none { break }
    }
  }
}

test "a halt lists all of its reasons" {
  idle = Halt { is_told_to_stop: true, is_too_weak: true }
  expect "{idle}" == "told to stop, the motors are too weak"

  halt = Halt { is_body_blocked: true, has_no_foothold: front_legs }
  expect "{halt}"
    == "a block is in the body's way, no foothold for left_front, no foothold for right_front"

  stopped = Halt { ..halt, has_stopped_trying: true }
  expect "{stopped}" == "{halt}, it has stopped trying"
}
