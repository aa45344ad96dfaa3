// Walks over floors that are drawn at random. The rig checks every frame against the rules.
import random
import windup { Command, Strength }
import ./support/floors { cluttered_rig, heading_for }
import ./support/rig { forward }

data Stint { command: Command, strength: Strength, ticks: u8 }

test "the rules hold on any floor, whatever the commands and strengths" (
  seed: Int,
  roughness: u8,
  stints: List<Stint>,
) {
  var rig = cluttered_rig(seed, roughness, seed.floor_mod(20), heading: heading_for(seed))
  _ = rig.run(forward, 300)
  for stint in stints {
    rig.walker.strength = stint.strength
    _ = rig.run(stint.command, stint.ticks)
  }
}

test "the rules hold when the steering changes on every tick" (seed: Int) {
  var rig = cluttered_rig(seed, 80, 10), rng = random.new(seed)
  for _ in 0..800 {
    _ = rig.run(Command { speed: rng.below(131) - 30, turn: rng.below(201) - 100 }, 1)
  }
}

test "the rules hold when the strength changes on every tick" (seed: Int) {
  var rig = cluttered_rig(seed, 60, 5), rng = random.new(seed)
  for _ in 0..800 {
    rig.walker.strength = 10 + rng.below(40)
    _ = rig.run(forward, 1)
  }
}

test "it crosses any floor whose heights are within 45 mm, without halting" (seed: Int) {
  var rig = cluttered_rig(seed, 45, 0)
  _ = rig.run_to_column(22)
  expect not rig.has_halted()
}
