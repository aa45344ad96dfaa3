// The rig keeps its own list of heights, and checks each change and every later frame against it.
import random
import windup { ChangeError, Command, Floor, Halt, Leg, Vector, Walker, degree, mm }
import ./support/chance { any_command, tamper_with_floor }
import ./support/floors {
  cluttered_rig, heading_for, lane_start, level_lane_rig, small_square_rig, step_up_rig,
  trench_depth, trench_rig,
}
import ./support/ground { block_of }
import ./support/rig { forward }
import ./support/trench { fill_trench, halted_at_trench }

test "a step that's built ahead of the toy is walked like one that was always there" {
  var rig = level_lane_rig(24), twin = step_up_rig()
  rig.walker.fit_spring(100_000_000)
  twin.walker.fit_spring(100_000_000)
  _ = rig.run(forward, 10)
  for column in 8..24 {
    for row in 0..7 { expect rig.set_block(column, row, 25 * mm) == 0 }
  }

  expect "{rig.run_to_halt(forward)}" == "no foothold for left_front"
  expect rig.ticks() == 2298 and rig.latest().center.x == 904_827
  expect rig.latest().energy_left == 97_455_173

  _ = twin.run(forward, 2298)
  expect rig.frames == twin.frames
}

test "a box that's dropped in its path stops the toy, until it's taken away" {
  var rig = level_lane_rig(24)
  _ = rig.run(forward, 100)
  _ = rig.set_block(12, 3, 200 * mm)
  expect rig.run_to_halt(forward) == Halt { is_body_blocked: true }
  expect rig.ticks() == 263 and rig.latest().center.x == 418_750

  expect rig.set_block(12, 3, 0) == 200 * mm
  next = rig.run(forward, 1)
  expect next.halt is none and next.center.x == 420_000
}

test "the toy crosses a trench once it's filled, and a copy from before doesn't" {
  var rig = halted_at_trench()
  var earlier = copy rig
  halted = rig.latest()
  fill_trench(edit rig)
  expect rig.ticks_to_halt() == 2843 and rig.latest().center.x == 1_544_173
  expect earlier.run(forward, 1) == halted
}

test "the floor that a walker was placed on still has its trench" {
  floor = Floor(40, List.filled_by(7 * 40, index => trench_depth(index % 40) * mm))
  for _ in 0..2 {
    var walker = Walker(floor, lane_start), ticks = 1
    while walker.tick(forward).halt is none { ticks += 1 }
    expect ticks == 3030
    for column in 12..=16 {
      for row in 0..7 { expect walker.set_block_height(column, row, 0) == -500 * mm }
    }
  }
}

test "a block has to be on the floor, and its height has to fit in 32 bits" {
  var rig = trench_rig()
  (most, least) = (Int.max_value(), Int.min_value())
  for (column, row) in [(-1, 0), (40, 0), (0, 7), (0, -1), (most, most), (least, least)] {
    for height in [0, 1 << 31] {
      expect rig.set_block(column, row, height) fails :no_such_block
    }
  }

  for height in [2_147_483_648, -2_147_483_649, most, least] {
    expect rig.set_block(39, 6, height) fails :height_out_of_range
  }

  expect rig.set_block(39, 6, 2_147_483_647) == 0
  expect rig.set_block(39, 6, -2_147_483_648) == 2_147_483_647
  _ = rig.run_to_halt(forward)
  expect rig.ticks() == 3030
}

test "a block that a foot is planted on can only be set to the height that it has" {
  var rig = trench_rig()
  for joints in rig.latest().joints {
    (column, row) = block_of(joints.foot)
    for height in [-500 * mm, -1, 1, 500 * mm] {
      expect rig.set_block(column, row, height) fails :under_a_foot
    }

    expect rig.set_block(column, row, 0) == 0
  }
}

test "a block can rise to touch the body, and no higher" {
  var rig = trench_rig()
  (column, row) = each((3, 3), (4, 3), (1, 3))
  expect rig.set_block(column, row, 60 * mm + 1) fails :body_in_the_way
  expect rig.set_block(column, row, 60 * mm) == 0
  expect rig.run(forward, 200).center.x > 300 * mm
}

test "a block that's under both a foot and the body is refused for the body first" {
  var rig = small_square_rig(Vector { x: 125 * mm, y: 125 * mm }, -45 * degree)
  frame = rig.run(Command {}, 1)
  expect frame.heading == 315 * degree
  expect frame.joints[Int(Leg.left_middle)].foot.flat() == Vector { x: 199_246, y: 199_246 }

  expect rig.set_block(4, 4, 60 * mm + 1) fails :body_in_the_way
  expect rig.set_block(4, 4, 60 * mm) fails :under_a_foot
  expect rig.set_block(4, 4, 0) == 0
}

test "a lifted foot's block can sink by a little, but not leave it with nowhere to come down" {
  var rig = trench_rig()
  while not rig.run(forward, 1).footprints.has(none) {}
  index = rig.latest().footprints.find(none) else panic("a foot has lifted")
  foot = rig.latest().joints[index].foot
  (column, row) = block_of(foot)

  expect rig.set_block(column, row, 1) fails :foot_in_the_way
  expect rig.set_block(column, row, -45 * mm - 1) fails :strands_a_foot
  expect rig.set_block(column, row, -45 * mm) == 0
  expect rig.run_to_halt(Command {}) == Halt { is_told_to_stop: true }
}

test "a change can cut a lifted foot's way back short, even if it's then undone" {
  var rig = level_lane_rig(40)
  _ = rig.run(forward, 5)
  var untouched = copy rig
  expect untouched.set_block(1, 5, -500 * mm) == 0

  _ = rig.set_block(0, 5, 200 * mm)
  _ = rig.set_block(0, 5, 0)
  expect rig.set_block(1, 5, -500 * mm) fails :strands_a_foot
}

test "a walker, its copies and the floor that it was placed on each keep their own blocks" {
  floor = Floor(7, List.filled(49, 0))
  var walker = Walker(floor, Vector { x: 140 * mm, y: 140 * mm })
  var earlier = copy walker
  expect walker.set_block_height(6, 0, 1) == 0

  var later = copy walker
  expect walker.set_block_height(6, 0, 2) == 1
  expect later.set_block_height(6, 0, 3) == 1
  expect earlier.set_block_height(6, 0, 4) == 0
  expect walker.set_block_height(6, 0, 5) == 2
  expect floor.block_height(6, 0) == 0
}

test "the rules hold as blocks change around the toy, and a refusal leaves no trace" (seed: Int) {
  var rig = cluttered_rig(seed, 60, 5, heading: heading_for(seed)), rng = random.new(seed)
  var command = forward
  rig.walker.fit_spring(100_000_000)
  for _ in 0..800 {
    if rng.below(100) == 0 { command = any_command(edit rng) }

    var untouched = copy rig.walker
    is_changed = rng.below(4) == 0 and tamper_with_floor(edit rig, edit rng)
    frame = rig.run(command, 1)
    expect is_changed or untouched.tick(command) == frame
  }
}

test "a refused change says why" {
  expect ChangeError.all.map(error => "{error}") == [
    "that block isn't on the floor",
    "that height doesn't fit in 32 bits",
    "the body would be inside the block",
    "a lifted foot would be inside the block",
    "a foot is planted on the block",
    "a lifted foot could be left with nowhere to come down",
  ]
}
