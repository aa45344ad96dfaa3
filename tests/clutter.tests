import random
import windup { Command, Frame, Point, Strength, Walker, mm }
import ./support/floors { cluttered_rig, heading_for }
import ./support/frames { has_advanced, legs_down }
import ./support/ground { block_of, gap_to }
import ./support/rig { Rig, forward }

data Order { command: Command, strength: Strength, ticks: u8 }

test "the rules hold on any floor, whatever the orders" (
  seed: Int,
  roughness: u8,
  orders: List<Order>,
) {
  var rig = cluttered_rig(seed, roughness, seed.floor_mod(20), heading: heading_for(seed))
  _ = rig.run(forward, 300)
  for order in orders {
    rig.walker.strength = order.strength
    _ = rig.run(order.command, order.ticks)
  }
}

test "the rules hold when the steering changes on every tick" (seed: Int) {
  var rig = cluttered_rig(seed, 80, 10), rng = random.new(seed)
  for _ in 0..800 {
    _ = rig.run(Command { speed: rng.below(131) - 30, turn: rng.below(201) - 100 }, 1)
  }
}

test "the rules hold when the strength changes on every tick" (seed: Int) {
  var rig = cluttered_rig(seed, 60, 5), rng = random.new(seed)
  for _ in 0..800 {
    rig.walker.strength = 10 + rng.below(40)
    _ = rig.run(forward, 1)
  }
}

test "under a steady command, it soon either moves or halts" (seed: Int, command: Command) {
  var rig = cluttered_rig(seed, 120, 30)
  _ = rig.run(forward, 600)
  for _ in 0..200 {
    before = rig.latest()
    deadline = rig.frames.size + 4000
    loop {
      frame = rig.run(command, 1)
      if has_advanced(before, frame) or frame.halt is not none { break }
      expect rig.frames.size < deadline
    }
  }
}

test "it crosses any floor whose heights are within 45 mm, without halting" (seed: Int) {
  var rig = cluttered_rig(seed, 45, 0)
  _ = rig.run_to_column(22)
  expect not rig.has_halted()
}

// Searches are slow, so the walks above seldom last until a leg gives up.
test "a halt's reasons are right when the toy is turned from one dead end to the next" (seed: Int) {
  var rig = cluttered_rig(seed, 120, 50, heading: heading_for(seed)), rng = random.new(seed)
  for _ in 0..3 {
    command = Command {
      speed: if rng.below(2) == 0 { 100 } else { -100 },
      turn: rng.below(81) - 40,
    }

    for _ in 0..2500 {
      if rig.run(command, 1).halt is not none { break }
    }
  }
}

// Each new height under the body starts another search, so a dead end soon uses up the 5,000 ticks.
test "a halt's reasons are right as the floor is mended again and again" (seed: Int) {
  set_time_limit(120s)
  var rig = cluttered_rig(seed, 120, 60, heading: heading_for(seed)), rng = random.new(seed)
  rig.walker.strength = 20 + rng.below(20)
  var command = forward
  for _ in 0..8000 {
    frame = rig.run(command, 1)
    halt = frame.halt else continue
    if halt.has_stopped_trying or not halt.has_no_foothold.has(true) {
      command = any_command(edit rng)
    }

    (column, row) = block_of(frame.center)
    _ = rig.set_block(column, row, frame.center.z - rng.below(120 * mm))
  }
}

// Fits, winds or takes out a small spring, and checks what's then left in it.
fn tamper_with_spring(edit walker: Walker, edit rng: random.Rng) {
  match rng.below(8) {
    0 => walker.remove_spring()
    1 | 2 => {
      size = 500_000 + rng.below(1_000_000)
      walker.fit_spring(size)
      expect walker.spring?.size == size and walker.spring?.left == size
    }
    else => if walker.spring is some(before) {
      amount = rng.below(1 << rng.below(22))
      added = walker.wind(amount)
      expect added == min(amount, before.size - before.left)
      expect walker.spring?.size == before.size and walker.spring?.left == before.left + added
    }
  }
}

fn any_command(edit rng: random.Rng) -> Command {
  if rng.below(10) == 0 { return Command {} }
  Command { speed: rng.below(131) - 30, turn: rng.below(121) - 60 }
}

test "the books balance as springs come and go, and a run-down toy halts" (seed: Int) {
  var rig = cluttered_rig(seed, 80, 15, heading: heading_for(seed)), rng = random.new(seed)
  var command = forward
  rig.walker.fit_spring(500_000)
  for _ in 0..1500 {
    if rng.below(40) == 0 { tamper_with_spring(edit rig.walker, edit rng) }
    if rng.below(60) == 0 { rig.walker.strength = 15 + rng.below(86) }
    if rng.below(60) == 0 { command = any_command(edit rng) }

    was_run_down = rig.is_run_down()
    _ = rig.run(command, 1)
    if rig.is_run_down() and not was_run_down {
      var unwound = copy rig
      expect unwound.run_to_halt(command).is_run_down and legs_down(unwound.latest()) == 6
    }
  }
}

// Pits make for the longest reflexes, and so for the most to pay after the toy has run down.
test "the least that lets a toy go on always pays for its steps" (seed: Int) {
  var rig = cluttered_rig(seed, 90, 50, heading: heading_for(seed)), rng = random.new(seed)
  rig.walker.strength = 100
  _ = rig.run(forward, 100)
  rig.walker.fit_spring(500_000)
  for _ in 0..5 {
    for _ in 0..100 + rng.below(100) {
      _ = rig.walker.wind(max(250_000 - (rig.walker.spring?.left else panic("it's fitted")), 0))
      _ = rig.run(forward, 1)
    }

    expect not rig.is_run_down() or rig.run_to_halt(forward).is_run_down
  }
}

test "until it's run down, it moves like a toy with no spring and each tick's strength" (
  seed: Int,
) {
  var rig = cluttered_rig(seed, 60, 5), rng = random.new(seed)
  var springless = copy rig.walker, command = forward
  rig.walker.strength = 20 + rng.below(40)
  rig.walker.fit_spring(1_000_000 + rng.below(3_000_000))
  for _ in 0..3000 {
    if rig.is_run_down() { break }
    if rng.below(200) == 0 { command = any_command(edit rng) }

    frame = rig.run(command, 1)
    springless.strength = frame.strength
    expect springless.tick(command) == Frame { ..frame, energy_left: none }
  }
}

// Tries a new height for a block at or beside the body or a foot, and returns whether it was taken.
// The rig checks that a change is safe, and this checks that a refusal has its reason.
fn tamper_with_floor(edit rig: Rig, edit rng: random.Rng) -> Bool {
  frame = rig.latest()
  near = if rng.below(8) == 0 { frame.center } else { frame.joints[rng.below(6)].foot }
  (column, row) = block_of(Point {
    ..near,
    x: near.x + rng.below(80 * mm) - 40 * mm,
    y: near.y + rng.below(80 * mm) - 40 * mm,
  })

  height = match rng.below(8) {
    0 => -500 * mm
    1 => 500 * mm
    2 => near.z + rng.below(3) - 1
    else => frame.center.z - rng.below(120 * mm)
  }

  _ = rig.set_block(column, row, height) catch reason {
    feet = frame.joints.map(joints => joints.foot)
    lifted = feet.filter(foot => not frame.footprints.has(foot))
    expect match reason {
      :no_such_block => not (0 <= column < 40 and 0 <= row < 40)
      :height_out_of_range => false
      :body_in_the_way => height > frame.center.z and gap_to(frame.center, column, row) <= 60_000.0
      :foot_in_the_way => lifted.any(foot => block_of(foot) == (column, row) and foot.z < height)
      :under_a_foot => feet.any(foot => block_of(foot) == (column, row) and not lifted.has(foot))
      // A foot is only stranded by a block near it that it couldn't stand on.
      :strands_a_foot => lifted.any(foot => gap_to(foot, column, row) <= 85_000.0)
        and not (15 * mm <= frame.center.z - height <= 105 * mm)
    }

    return false
  }

  true
}

test "the rules hold as blocks change around the toy, and a refusal leaves no trace" (seed: Int) {
  var rig = cluttered_rig(seed, 60, 5, heading: heading_for(seed)), rng = random.new(seed)
  var command = forward
  rig.walker.fit_spring(100_000_000)
  for _ in 0..800 {
    if rng.below(100) == 0 { command = any_command(edit rng) }

    var untouched = copy rig.walker
    is_changed = rng.below(4) == 0 and tamper_with_floor(edit rig, edit rng)
    frame = rig.run(command, 1)
    expect is_changed or untouched.tick(command) == frame
  }
}

test "a run-down toy gets its feet down, though blocks change before every tick" (seed: Int) {
  var rig = cluttered_rig(seed, 60, 20, heading: heading_for(seed)), rng = random.new(seed)
  rig.walker.strength = 100
  _ = rig.run(forward, rng.below(200))
  rig.walker.fit_spring(500_000)
  for _ in 0..3000 {
    if rig.is_run_down() { break }
    if rig.run(forward, 1).halt is not none { return }
  }

  deadline = rig.frames.size + 2000
  while rig.run(forward, 1).halt is none {
    for _ in 0..5 { _ = tamper_with_floor(edit rig, edit rng) }
    expect rig.frames.size < deadline
  }

  expect rig.latest().halt?.is_run_down == true and legs_down(rig.latest()) == 6
}
