// Times ticks on a level floor and on a cluttered one, each of 16 million blocks.
import random
import windup { Command, Floor, Vector, Walker, block_size, mm }

const side = 4000
const ticks = 5_000_000

fn time_walk(roughness: Int) {
  var rng = random.new(1)
  floor = Floor(side, List.filled_by(side * side, _ => rng.below(roughness + 1)))
  middle = side / 2 * block_size
  var walker = Walker(floor, Vector { x: middle, y: middle })

  // The knees are added up so that the compiler can't skip them.
  var checksum = 0, halts = 0
  start = Clock.monotonic()
  for _ in 0..ticks {
    frame = walker.tick(Command { speed: 100, turn: 1 })
    checksum += frame.joints.sum(joints => joints.knee.x + joints.knee.y + joints.knee.z)
    halts += Int(frame.halt is not none)
  }

  nanoseconds = (Clock.monotonic() - start).micros() * 1000 / ticks
  Console.print(
    "blocks up to {roughness / mm} mm: {nanoseconds} ns a tick, {halts} halts, checksum {checksum}"
  )
}

fn main() {
  time_walk(0)
  time_walk(45 * mm)
}
