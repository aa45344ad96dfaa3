// How long the toy can mark time under a steady command, on a floor that's left alone.
import random
import windup { Command, Floor, PlacementError, Vector, Walker, degree, mm }
import ./support/floors { cluttered_rig }
import ./support/frames { has_advanced }
import ./support/rig { Rig, forward }

// README.md promises that it advances or halts within this many ticks.
const promised_wait = 10_000

// Ordinary rough floors are held to far less than the promise.
test "under a steady command, it soon either moves or halts" (seed: Int, command: Command) {
  var rig = cluttered_rig(seed, 120, 30)
  _ = rig.run(forward, 600)
  for _ in 0..200 {
    before = rig.latest()
    deadline = rig.frames.size + 4000
    loop {
      frame = rig.run(command, 1)
      if has_advanced(before, frame) or frame.halt is not none { break }
      expect rig.frames.size < deadline
    }
  }
}

// A walk on a floor of 9 by 9 blocks, whose heights are in millimeters.
data SlowWalk {
  heights: [Int; 81],
  place: Vector,
  heading: Int,
  command: Command,
  strength: Int = 20,
}

// Each group is a height, and the columns and rows of the blocks that have it. The rest are at 0.
fn heights_of(groups: [(Int, List<(Int, Int)>)]) -> [Int; 81] {
  var heights = [0; 81]
  for (height, blocks) in groups {
    for (column, row) in blocks { heights[row * 9 + column] = height }
  }

  heights
}

// These two were found by searching for long waits.
const straight_walk = SlowWalk {
  heights: heights_of([
    (-500, [(5, 1), (6, 1), (7, 1), (8, 1), (5, 2), (5, 6), (8, 6)]),
    (-40, [(6, 0), (4, 6)]),
    (20, [(7, 6)]),
    (30, [(7, 0)]),
    (40, [(6, 2), (2, 6), (6, 6)]),
  ]),
  place: Vector { x: 175 * mm, y: 160 * mm },
  heading: 0,
  command: Command { speed: 100 },
}

const slanting_walk = SlowWalk {
  heights: heights_of([
    (-500, [(5, 2), (5, 3), (6, 3), (7, 3), (8, 3), (6, 4), (7, 4), (8, 4)]),
    (-500, [(2, 5), (8, 5), (3, 6), (8, 6), (3, 7), (4, 8)]),
    (-40, [(1, 4)]),
    (40, [(4, 2), (7, 2), (7, 5), (2, 6), (3, 8), (5, 8)]),
  ]),
  place: Vector { x: 180 * mm, y: 188 * mm },
  heading: 47 * degree,
  command: Command { speed: 99, turn: -2 },
}

// Returns the last tick in which the toy advanced, the tick of its first halt, and the reasons.
fn last_wait(walk: SlowWalk) -> (Int, Int, Text) {
  var rig = Rig(9, 9, walk.place, (column, row) => walk.heights[row * 9 + column], walk.heading)
  rig.walker.strength = walk.strength
  var advanced_at = 0
  loop {
    before = rig.latest()
    frame = rig.run(walk.command, 1)
    expect rig.ticks() - advanced_at <= promised_wait
    if frame.halt is some(halt) { return (advanced_at, rig.ticks(), "{halt}") }
    if has_advanced(before, frame) { advanced_at = rig.ticks() }
  }
}

test last_wait {
  straight_walk => (4786, 8848, "no foothold for left_front")
  slanting_walk => (9480, 14_557, "no foothold for right_middle")
}

test "one search can take the whole 5,000 ticks, so that the toy stops trying with no change made" {
  var walk = copy slanting_walk
  walk.heights[4 * 9 + 2] = 20
  expect last_wait(walk) == (9888, 15_049, "no foothold for right_middle, it has stopped trying")
}

// The most ticks that it takes to advance or halt, until the first halt or the end of a long walk.
// The rig's checks would make so many walks take too long.
fn longest_wait(walk: SlowWalk) -> Int {
  floor = Floor(9, walk.heights.map(height => height * mm))
  var walker = Walker(floor, walk.place, walk.heading)
  walker.strength = walk.strength
  var before = walker.tick(Command {}), advanced_at = 0, longest = 0, tick = 0
  while advanced_at < 12_000 and longest <= promised_wait {
    frame = walker.tick(walk.command)
    tick += 1
    longest = max(longest, tick - advanced_at)
    if frame.halt is not none { break }
    if has_advanced(before, frame) { advanced_at = tick }
    before = frame
  }

  longest
}

test "on the slowest floors, it advances or halts in time at every strength" {
  walk = SlowWalk { ..each(straight_walk, slanting_walk), strength: each(0..=100) }
  expect longest_wait(walk) <= promised_wait
}

// Long waits are too rare on random floors, so these start from the walks that are known to be
// slow.
test "on floors like those, it advances or halts in time whatever the command and heading" (
  seed: Int,
) {
  set_time_limit(120s)
  var rng = random.new(seed)
  for known in [straight_walk, slanting_walk] {
    var walk = copy known
    for _ in 0..=rng.below(4) {
      match rng.below(6) {
        0 => walk.command = Command { speed: rng.below(201) - 100, turn: rng.below(201) - 100 }
        1 => walk.heading = rng.below(360 * degree)
        2 => walk.strength = 20 + rng.below(21)
        else => walk.heights[rng.below(81)] = if rng.below(2) == 0 {
          -500
        } else {
          rng.below(121) - 60
        }
      }
    }

    wait = longest_wait(walk) catch PlacementError(_) { continue }
    expect wait <= promised_wait
  }
}
