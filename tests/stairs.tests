// How the toy takes stairs, and which ones README.md says that it manages.
import random
import windup { Command, Floor, Vector, Walker, block_size, degree, mm }
import ./support/floors { square_rig }
import ./support/rig { Rig, forward }

test "it climbs stairs by lifting higher, and descends them by feeling lower" {
  rise = each(-25, 25)
  var rig = square_rig((column, _) => ((column - 12) / 3).clamp(0, 4) * rise)
  center = rig.run_to_column(29).center
  expect center.z == (4 * rise + 60) * mm
  expect rig.has_shown(:lifting_higher) == (rise > 0)
  expect rig.has_shown(:feeling_lower) == (rise < 0)
}

test "a toy that's strong enough to walk can also climb" {
  var rig = square_rig((column, _) => ((column - 12) / 3).clamp(0, 4) * 25)
  rig.walker.strength = each(20, 24, 25, 30, 34)
  _ = rig.run_to_column(29)
  expect not rig.has_halted()

  // The weakest only rise while all six feet are down, so they lag until they stop.
  _ = rig.run_to_halt(Command {})
  expect rig.latest().center.z == 160 * mm
}

// The tallest step, its depth in blocks, and whether the toy has to meet it squarely.
table Stairs | height: Int | depth: Int | is_square_only: Bool {
  low        | 25 * mm     | 3          | false
  deep       | 45 * mm     | 6          | false
  steep      | 45 * mm     | 4          | true
}

data Approach { heading: Int, speed: Int, strength: Int }

// A walk is long enough to take all six feet over three of the deepest steps.
const walk_length = 1000 * mm
const side = 64
const landing = 8

// The steps' heights along the floor. They go down on one side of a landing and up on the other.
fn profile(depth: Int, next_rise: fn() -> Int) -> List<Int> {
  var heights = List<Int>(), height = 0
  for index in 0..side {
    from_landing = max((side - landing) / 2 - index, index - (side + landing) / 2)
    if from_landing >= 0 and from_landing % depth == 0 { height += next_rise() }
    heights.push(height)
  }

  heights
}

// Starts anywhere on the landing, so the heading and the speed decide whether it goes up or down.
// The rig's checks would make the slowest walks take too long.
fn expect_no_halt(heights: [Int], approach: Approach, edit rng: random.Rng) {
  // A heading that's square to the blocks meets the steps head on. Any other meets them either way.
  is_along_x = if approach.heading % (90 * degree) == 0 {
    approach.heading % (180 * degree) == 0
  } else {
    rng.below(2) == 0
  }

  floor = Floor(side, List.filled_by(side * side, at => {
    heights[if is_along_x { at % side } else { at / side }]
  }))

  corner = side * block_size / 2 - 30 * mm
  start = Vector { x: corner + rng.below(60 * mm), y: corner + rng.below(60 * mm) }
  var walker = Walker(floor, start, approach.heading)
  walker.strength = approach.strength
  loop {
    frame = walker.tick(Command { speed: approach.speed })
    expect frame.halt is none
    if not frame.center.flat().minus(start).is_within(walk_length) { return }
  }
}

// Any approach that the stairs are promised for. Strengths above 40 all walk alike.
fn any_approach(stairs: Stairs, edit rng: random.Rng) -> Approach {
  Approach {
    heading: if stairs.is_square_only {
      rng.below(4) * 90 * degree
    } else {
      rng.below(360 * degree)
    },
    speed: (1 + rng.below(100)) * if rng.below(2) == 0 { 1 } else { -1 },
    strength: 20 + rng.below(if rng.below(4) == 0 { 81 } else { 21 }),
  }
}

test "it takes the tallest of each kind of stairs, at every speed" {
  set_time_limit(120s)
  (stairs, speed) = (each(Stairs.all), each(1..=100))
  var rng = random.new(speed)
  for direction in [1, -1] {
    approach = Approach { ..any_approach(stairs, edit rng), speed: direction * speed }
    expect_no_halt(profile(stairs.depth, () => stairs.height), approach, edit rng)
  }
}

test "it takes each kind of stairs, with steps of any height up to the tallest" (seed: Int) {
  set_time_limit(120s)
  var rng = random.new(seed)
  for stairs in Stairs.all {
    heights = profile(stairs.depth, () => stairs.height - rng.below(2) * rng.below(stairs.height))
    expect_no_halt(heights, any_approach(stairs, edit rng), edit rng)
  }
}

// Walks at four steps that begin at column 8. The rise is in millimeters, and the heading in
// degrees. Returns the tick of the first halt, the center's x, and the reasons.
fn first_halt(rise: Int, depth: Int, heading: Int) -> (Int, Int, Text) {
  var rig = Rig(40, 40, Vector { x: 120 * mm, y: 140 * mm }, (column, _) => {
    rise * ((column - 8).floor_div(depth) + 1).clamp(0, 4)
  }, heading * degree)

  halt = rig.run_to_halt(forward)
  (rig.ticks(), rig.latest().center.x, "{halt}")
}

// The far edge stops it beyond x = 1,500 mm. Only the steep stairs stop it sooner, at an angle.
test first_halt {
  45, 4, 0   => (4632, 1_542_922, "no foothold for left_front")
  -45, 4, 0  => (6156, 1_542_899, "no foothold for right_front")
  45, 4, 20  => (1857, 400_740, "no foothold for right_front")
  -45, 4, 20 => (1691, 400_718, "no foothold for right_front")
  45, 6, 20  => (5126, 1_520_997, "no foothold for right_front")
  -45, 6, 20 => (4270, 1_520_156, "no foothold for right_front")
  25, 3, 20  => (2998, 1_520_275, "no foothold for right_front")
  -25, 3, 20 => (4254, 1_521_298, "no foothold for right_front")
}
