// The rig keeps its own list of heights, and checks each change and every later frame against it.
import windup { ChangeError, Command, Floor, Frame, Halt, Leg, Vector, Walker, degree, mm }
import ./support/floors {
  lane_start, level_lane_rig, small_square_rig, step_up_rig, trench_depth, trench_rig,
}
import ./support/ground { block_of }
import ./support/rig { Rig, backward, forward }

fn halted_at_trench() -> Rig {
  var rig = trench_rig()
  expect "{rig.run_to_halt(forward)}" == "no foothold for left_front"
  expect rig.ticks() == 3030 and rig.latest().center.x == 423_684
  rig
}

fn fill_trench(edit rig: Rig) {
  for column in 12..=16 {
    for row in 0..7 { _ = rig.set_block(column, row, 0) }
  }
}

fn ticks_to_halt(edit rig: Rig) -> Int {
  before = rig.ticks()
  _ = rig.run_to_halt(forward)
  rig.ticks() - before
}

fn reasons(frame: Frame) -> Text { "{frame.halt else Halt {}}" }

test "a step that's built ahead of the toy is walked like one that was always there" {
  var rig = level_lane_rig(24), twin = step_up_rig()
  rig.walker.fit_spring(100_000_000)
  twin.walker.fit_spring(100_000_000)
  _ = rig.run(forward, 10)
  for column in 8..24 {
    for row in 0..7 { expect rig.set_block(column, row, 25 * mm) == 0 }
  }

  expect "{rig.run_to_halt(forward)}" == "no foothold for left_front"
  expect rig.ticks() == 2298 and rig.latest().center.x == 904_827
  expect rig.latest().energy_left == 97_455_173

  _ = twin.run(forward, 2298)
  expect rig.frames == twin.frames
}

test "a box that's dropped in its path stops the toy, until it's taken away" {
  var rig = level_lane_rig(24)
  _ = rig.run(forward, 100)
  _ = rig.set_block(12, 3, 200 * mm)
  expect rig.run_to_halt(forward) == Halt { is_body_blocked: true }
  expect rig.ticks() == 263 and rig.latest().center.x == 418_750

  expect rig.set_block(12, 3, 0) == 200 * mm
  next = rig.run(forward, 1)
  expect next.halt is none and next.center.x == 420_000
}

test "the toy crosses a trench once it's filled, and a copy from before doesn't" {
  var rig = halted_at_trench()
  var earlier = copy rig
  halted = rig.latest()
  fill_trench(edit rig)
  expect ticks_to_halt(edit rig) == 2843 and rig.latest().center.x == 1_544_173
  expect earlier.run(forward, 1) == halted
}

test "the floor that a walker was placed on still has its trench" {
  floor = Floor(40, List.filled_by(7 * 40, index => trench_depth(index % 40) * mm))
  for _ in 0..2 {
    var walker = Walker(floor, lane_start), ticks = 1
    while walker.tick(forward).halt is none { ticks += 1 }
    expect ticks == 3030
    for column in 12..=16 {
      for row in 0..7 { expect walker.set_block_height(column, row, 0) == -500 * mm }
    }
  }
}

test "only a new height for a block nearby starts a new search" {
  var rig = halted_at_trench()
  halted = rig.latest()
  expect rig.set_block(12, 3, -500 * mm) == -500 * mm
  expect rig.run(forward, 1) == halted
  _ = rig.set_block(16, 3, -400 * mm)
  expect rig.run(forward, 1) == halted
  expect rig.set_block(10, 3, 500 * mm) fails :body_in_the_way
  expect rig.set_block(12, 3, 1 << 31) fails :height_out_of_range
  expect rig.run(forward, 1) == halted

  _ = rig.set_block(15, 3, -400 * mm)
  expect ticks_to_halt(edit rig) == 1618 and rig.latest().center == halted.center
}

test "once the body has waited for 5,000 ticks, no change helps until it has advanced" {
  var rig = halted_at_trench()
  for index, ticks in [1618, 1615, 888, 1] {
    _ = rig.set_block(12, 3, (-501 - index) * mm)
    expect ticks_to_halt(edit rig) == ticks
  }

  fill_trench(edit rig)
  expect ticks_to_halt(edit rig) == 1
  expect rig.run(backward, 1).center.x < 423_684
  _ = rig.run_to_halt(forward)
  expect rig.latest().center.x > 1500 * mm
}

test "a halt says when the toy has stopped trying, and one tick backward gets it going" {
  var rig = halted_at_trench()
  for index, ticks in [1618, 1615] {
    _ = rig.set_block(12, 3, (-501 - index) * mm)
    expect ticks_to_halt(edit rig) == ticks
      and reasons(rig.latest()) == "no foothold for left_front"
  }

  stopped = "no foothold for left_front, it has stopped trying"
  _ = rig.set_block(12, 3, -503 * mm)
  expect ticks_to_halt(edit rig) == 888 and reasons(rig.latest()) == stopped
  fill_trench(edit rig)
  expect reasons(rig.run(forward, 1)) == stopped

  // It's only said when a leg is named.
  expect reasons(rig.run(Command {}, 1)) == "told to stop"
  rig.walker.strength = 19
  expect reasons(rig.run(forward, 1)) == "the motors are too weak"
  rig.walker.strength = 35
  expect reasons(rig.run(forward, 1)) == stopped

  expect rig.run(backward, 1).halt is none and rig.latest().center.x == 423_268
  expect ticks_to_halt(edit rig) == 2799 and rig.latest().center.x == 1_544_173
  expect reasons(rig.latest()) == "no foothold for left_front"
}

test "a box in the body's way gives the tries back too, unless the toy has stopped trying" {
  // From here, the body's next move just meets a box at (12, 2).
  var rig = trench_rig(Vector { x: 120 * mm, y: 141 * mm })
  expect ticks_to_halt(edit rig) == 3030 and rig.latest().center.x == 423_684

  var unmended = copy rig
  _ = unmended.set_block(12, 2, 200 * mm)
  expect reasons(unmended.run(forward, 1)) == "a block is in the body's way"

  for index, ticks in [1618, 1615, 888] {
    _ = rig.set_block(12, 3, (-501 - index) * mm)
    expect ticks_to_halt(edit rig) == ticks
  }

  _ = rig.set_block(12, 2, 200 * mm)
  expect reasons(rig.run(forward, 1))
    == "a block is in the body's way, no foothold for left_front, it has stopped trying"
}

test "ticks spent halted don't make the toy stop trying" {
  var rig = halted_at_trench()
  for _ in 0..6000 {
    expect reasons(rig.run(forward, 1)) == "no foothold for left_front"
  }

  fill_trench(edit rig)
  expect ticks_to_halt(edit rig) == 2843 and rig.latest().center.x == 1_544_173
}

test "a block has to be on the floor, and its height has to fit in 32 bits" {
  var rig = trench_rig()
  (most, least) = (Int.max_value(), Int.min_value())
  for (column, row) in [(-1, 0), (40, 0), (0, 7), (0, -1), (most, most), (least, least)] {
    for height in [0, 1 << 31] {
      expect rig.set_block(column, row, height) fails :no_such_block
    }
  }

  for height in [2_147_483_648, -2_147_483_649, most, least] {
    expect rig.set_block(39, 6, height) fails :height_out_of_range
  }

  expect rig.set_block(39, 6, 2_147_483_647) == 0
  expect rig.set_block(39, 6, -2_147_483_648) == 2_147_483_647
  _ = rig.run_to_halt(forward)
  expect rig.ticks() == 3030
}

test "a block that a foot is planted on can only be set to the height that it has" {
  var rig = trench_rig()
  for joints in rig.latest().joints {
    (column, row) = block_of(joints.foot)
    for height in [-500 * mm, -1, 1, 500 * mm] {
      expect rig.set_block(column, row, height) fails :under_a_foot
    }

    expect rig.set_block(column, row, 0) == 0
  }
}

test "a block can rise to touch the body, and no higher" {
  var rig = trench_rig()
  (column, row) = each((3, 3), (4, 3), (1, 3))
  expect rig.set_block(column, row, 60 * mm + 1) fails :body_in_the_way
  expect rig.set_block(column, row, 60 * mm) == 0
  expect rig.run(forward, 200).center.x > 300 * mm
}

test "a block that's under both a foot and the body is refused for the body first" {
  var rig = small_square_rig(Vector { x: 125 * mm, y: 125 * mm }, -45 * degree)
  frame = rig.run(Command {}, 1)
  expect frame.heading == 315 * degree
  expect frame.joints[Int(Leg.left_middle)].foot.flat() == Vector { x: 199_246, y: 199_246 }

  expect rig.set_block(4, 4, 60 * mm + 1) fails :body_in_the_way
  expect rig.set_block(4, 4, 60 * mm) fails :under_a_foot
  expect rig.set_block(4, 4, 0) == 0
}

test "a lifted foot's block can sink by a little, but not leave it with nowhere to come down" {
  var rig = trench_rig()
  while not rig.run(forward, 1).footprints.has(none) {}
  index = rig.latest().footprints.find(none) else panic("a foot has lifted")
  foot = rig.latest().joints[index].foot
  (column, row) = block_of(foot)

  expect rig.set_block(column, row, 1) fails :foot_in_the_way
  expect rig.set_block(column, row, -45 * mm - 1) fails :strands_a_foot
  expect rig.set_block(column, row, -45 * mm) == 0
  expect rig.run_to_halt(Command {}) == Halt { is_told_to_stop: true }
}

test "a change can cut a lifted foot's way back short, even if it's then undone" {
  var rig = level_lane_rig(40)
  _ = rig.run(forward, 5)
  var untouched = copy rig
  expect untouched.set_block(1, 5, -500 * mm) == 0

  _ = rig.set_block(0, 5, 200 * mm)
  _ = rig.set_block(0, 5, 0)
  expect rig.set_block(1, 5, -500 * mm) fails :strands_a_foot
}

test "a walker, its copies and the floor that it was placed on each keep their own blocks" {
  floor = Floor(7, List.filled(49, 0))
  var walker = Walker(floor, Vector { x: 140 * mm, y: 140 * mm })
  var earlier = copy walker
  expect walker.set_block_height(6, 0, 1) == 0

  var later = copy walker
  expect walker.set_block_height(6, 0, 2) == 1
  expect later.set_block_height(6, 0, 3) == 1
  expect earlier.set_block_height(6, 0, 4) == 0
  expect walker.set_block_height(6, 0, 5) == 2
  expect floor.block_height(6, 0) == 0
}

test "a refused change says why" {
  expect ChangeError.all.map(error => "{error}") == [
    "that block isn't on the floor",
    "that height doesn't fit in 32 bits",
    "the body would be inside the block",
    "a lifted foot would be inside the block",
    "a foot is planted on the block",
    "a lifted foot could be left with nowhere to come down",
  ]
}
