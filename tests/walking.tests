import windup { Command, Cost, Floor, Percent, Vector, Walker, degree, mm }
import ./support/floors { centered_square_rig, level_square_rig, small_square_rig, square_start }
import ./support/rig { forward }

test "on a level floor, each cycle covers the share of 60 mm that was asked for" {
  speed = each(-100, 10, 50, 100)
  var rig = level_square_rig(heading: 90 * degree)
  before = rig.run(Command { speed }, 96).center
  after = rig.run(Command { speed }, 4 * 48).center
  expect after.y - before.y == 4 * 600 * speed
  expect after.x == square_start.x and after.z == 60 * mm
}

test "the slowest walk keeps its speed at any heading" {
  var rig = level_square_rig(heading: each(0..24) * 15 * degree)
  travel = rig.run(Command { speed: 1 }, 100).center.flat().minus(square_start)

  // A tick covers 12 micrometers, and each coordinate is rounded by half of one at most.
  expect (travel.length() - 1200).abs() <= 71
}

test "it turns on the spot, by about 27 degrees a cycle" {
  turn = each(-100, 100)
  var rig = level_square_rig(heading: 180 * degree)
  before = rig.run(Command { turn }, 96)
  after = rig.run(Command { turn }, 96)
  expect (after.heading - before.heading - 540 * turn).abs() < degree / 10
  expect after.center == before.center
}

test "a speed and a turn that add up to more than 100 are both scaled down" {
  var rig = small_square_rig()
  first = rig.run(Command { speed: 100, turn: -50 }, 1)
  expect first.center.flat() == Vector { x: 140_833, y: 140 * mm } and first.heading == 359_813
  expect first.cost == Cost { travel: 1207, steps: 30_000 }

  var full = centered_square_rig(), half = centered_square_rig()
  _ = full.run(Command { speed: 100, turn: 100 }, 480)
  _ = half.run(Command { speed: 50, turn: 50 }, 480)
  expect full.frames == half.frames
}

// The headings after each of the weakest toy's first four ticks.
fn slowest_headings(turn: Percent) -> List<Int> {
  var rig = small_square_rig()
  rig.walker.strength = 20
  _ = rig.run(Command { turn }, 4)
  rig.frames[1..].map(frame => frame.heading)
}

// The first tick is at a tripod's pace, and the rest at a wave's. Each is rounded toward 0.
test slowest_headings {
  1  => [5, 6, 7, 8]
  -1 => [359_995, 359_994, 359_993, 359_992]
}

test "forward and left together make a circle to the left" {
  var rig = level_square_rig()
  _ = rig.run(Command { speed: 100, turn: 100 }, 360)
  expect rig.latest().heading > 90 * degree

  // Its radius is 60 mm over 27 degrees.
  middle = Vector { ..square_start, y: square_start.y + 127 * mm }
  for frame in rig.frames {
    expect (frame.center.flat().minus(middle).length() - 127 * mm).abs() < mm
  }
}

test "on a level floor, two tripods take turns" {
  var rig = level_square_rig()
  _ = rig.run(forward, 400)

  // The legs of one tripod can lift a tick apart, but never while the other is up.
  lifted = rig.frames[200..].map(
    frame => (
      [0, 2, 4].count(index => frame.footprints[index] is none),
      [1, 3, 5].count(index => frame.footprints[index] is none),
    )
  )

  expect lifted.has((3, 0)) and lifted.has((0, 3))
  expect lifted.all(((first, second)) => first == 0 or second == 0)
}

test "it walks on the highest floor and on the lowest" {
  height = each(-(1 << 31), (1 << 31) - 1)
  var walker = Walker(Floor(20, List.filled(400, height)), Vector { x: 200 * mm, y: 400 * mm })
  for _ in 0..200 { _ = walker.tick(forward) }
  center = walker.tick(forward).center
  expect center.x > 400 * mm and center.z == height + 60 * mm
}
