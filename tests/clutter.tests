import random
import windup { Command, Strength }
import ./rig { Rig, forward, has_advanced }

// Blocks of any height up to the roughness in millimeters, with pits and posts among them. Only the
// place where the walker starts is level.
fn cluttered_rig(seed: Int, roughness: Int, hazard_percent: Int, heading: Int = 0) -> Rig {
  var rng = random.new(seed)
  Rig((column, row) => {
    if 7 <= column <= 13 and 17 <= row <= 23 { return 0 }
    if rng.below(100) < hazard_percent {
      return if rng.below(4) == 0 { 500 } else { -500 }
    }

    rng.below(roughness + 1) - roughness / 2
  }, heading)
}

data Order { command: Command, strength: Strength, ticks: u8 }

test "the rules hold on any floor, whatever the orders" (
  seed: Int,
  roughness: u8,
  orders: List<Order>,
) {
  var rig = cluttered_rig(seed, roughness, seed.floor_mod(20), heading: seed *% 7919)
  _ = rig.run(forward, 300)
  for order in orders {
    rig.walker.strength = order.strength
    _ = rig.run(order.command, order.ticks)
  }
}

test "the rules hold when the steering changes on every tick" (seed: Int) {
  var rig = cluttered_rig(seed, 80, 10), rng = random.new(seed)
  for _ in 0..800 {
    _ = rig.run(Command { speed: rng.below(131) - 30, turn: rng.below(201) - 100 }, 1)
  }
}

test "the rules hold when the strength changes on every tick" (seed: Int) {
  var rig = cluttered_rig(seed, 60, 5), rng = random.new(seed)
  for _ in 0..800 {
    rig.walker.strength = 10 + rng.below(40)
    _ = rig.run(forward, 1)
  }
}

test "under a steady command, it soon either moves or halts" (seed: Int, command: Command) {
  var rig = cluttered_rig(seed, 120, 30)
  _ = rig.run(forward, 600)
  for _ in 0..200 {
    before = rig.latest()
    deadline = rig.frames.size + 4000
    loop {
      frame = rig.run(command, 1)
      if has_advanced(before, frame) or frame.halt is not none { break }
      expect rig.frames.size < deadline
    }
  }
}

test "it crosses any floor whose heights are within 45 mm, without halting" (seed: Int) {
  var rig = cluttered_rig(seed, 45, 0)
  _ = rig.run_to_column(22)
  expect rig.frames[1..].all(frame => frame.halt is none)
}

// Searches are slow, so the walks above seldom last until a leg gives up.
test "a halt's reasons are right when the toy is turned from one dead end to the next" (seed: Int) {
  var rig = cluttered_rig(seed, 120, 50, heading: seed *% 7919), rng = random.new(seed)
  for _ in 0..3 {
    command = Command {
      speed: if rng.below(2) == 0 { 100 } else { -100 },
      turn: rng.below(81) - 40,
    }

    for _ in 0..2500 {
      if rig.run(command, 1).halt is not none { break }
    }
  }
}
