// The left middle foot's home is at (40 mm, 40 mm), where four blocks meet.
const stance = Pose(Point { x: 40 * mm, y: -65 * mm, z: 60 * mm }, 0)
const start = Point { x: 20 * mm, y: 20 * mm, z: 0 }
const next_block = Vector { x: 60 * mm, y: 20 * mm }

// Takes a whole step, and returns where it ended and what the leg did on the way.
fn step(floor: Floor, target: Vector) -> (Point, List<Activity>) {
  var limb = Limb(start)
  limb.lift(stance, target)
  finish_step(limb, floor)
}

fn finish_step(take limb: Limb, floor: Floor) -> (Point, List<Activity>) {
  var activities = List<Activity>()
  while not limb.is_planted() {
    activities.push(limb.tick(floor, stance, :left_middle))
    expect limb.allows(stance, :left_middle) and is_clear(floor, limb.foot)
    expect activities.size < 100
  }

  (limb.foot, activities)
}

fn step_to_height(height: Int) -> (Point, List<Activity>) {
  step(Floor(2, [0, height]), next_block)
}

test "a level step, or one up a low block, needs no reflex" {
  height = each(0, 12 * mm)
  (foot, activities) = step_to_height(height)
  expect foot == next_block.at_height(height)
  expect activities.last() == :touching_down
  expect activities.count(activity => activity != :swinging) == 1
}

test "a stubbed toe lifts higher, as far as the leg can" {
  height = each(12 * mm + 1, 45 * mm)
  (foot, activities) = step_to_height(height)
  expect foot == next_block.at_height(height)
  expect activities.has(:lifting_higher) and not activities.has(:feeling_lower)
}

test "a foot that finds nothing feels lower, as far as the leg can" {
  height = each(-4 * mm, -45 * mm)
  (foot, activities) = step_to_height(height)
  expect foot == next_block.at_height(height)
  expect activities.has(:feeling_lower) and not activities.has(:lifting_higher)
}

test "a foot stops just short of a wall, a pit or the floor's edge" {
  floor = each(Floor(2, [0, 45 * mm + 1]), Floor(2, [0, -45 * mm - 1]), Floor(1, [0]))
  expect step(floor, next_block).0 == Point { ..start, x: 36 * mm }
}

test "a foot can't slip between two blocks that meet at an edge" {
  floor = Floor(2, [0, 99 * mm, 99 * mm, 0])
  (foot, _) = step(floor, Vector { x: 60 * mm, y: 60 * mm })
  expect 36 * mm <= foot.x < 40 * mm and foot.y == foot.x
}

test "a step ends at the edge of the leg's reach" {
  (foot, _) = step(Floor(3, [0, 0, 0]), Vector { x: 100 * mm, y: 20 * mm })
  expect foot == Point { ..start, x: 72 * mm }
}

test "a foot that's less than a pace from its target doesn't lift" {
  (foot, activities) = step(Floor(1, [0]), Vector { x: 23 * mm, y: 20 * mm })
  expect foot == start and activities.is_empty()
}

// A foot that's 12 mm up and 4 mm into the second block, on its way to the middle of it.
fn midstride(floor: Floor) -> Limb {
  var limb = Limb(start)
  limb.lift(stance, next_block)
  while limb.foot.x < 44 * mm { _ = limb.tick(floor, stance, :left_middle) }
  expect limb.foot == Point { ..start, x: 44 * mm, z: 12 * mm }
  limb
}

// Changes a block of the first row in midstride, and then finishes the step.
fn step_with_change(take floor: Floor, column: Int, height: Int) -> (Point, List<Activity>) {
  change = Change { column, row: 0, height: i32(height) }
  limb = midstride(floor).after(change, floor, stance, :left_middle)
  change.apply(edit floor)
  finish_step(limb, floor)
}

test "a planted foot only minds the block that it's on" {
  (floor, height) = (Floor(2, [0, 0]), i32(each(-1, 1, 500 * mm)))
  (under, beside) = (Change { column: 0, row: 0, height }, Change { column: 1, row: 0, height })
  expect Limb(start).after(under, floor, stance, :left_middle) fails :under_a_foot
  expect Limb(start).after(beside, floor, stance, :left_middle) == Limb(start)
}

test "a block can rise to touch a lifted foot, and no higher" {
  expect step_with_change(Floor(2, [0, 0]), 1, 12 * mm).0 == next_block.at_height(12 * mm)
  expect step_with_change(Floor(2, [0, 0]), 1, 12 * mm + 1) fails :foot_in_the_way
}

test "a foot with ground under it doesn't notice what becomes of the block that it left" {
  (floor, height) = (Floor(2, [0, 0]), each(-500 * mm, -1, 1, 45 * mm, 500 * mm))
  expect step_with_change(floor, 0, height) == finish_step(midstride(floor), floor)
}

test "a foot backs out of a new pit" {
  expect step_with_change(Floor(2, [0, 0]), 1, -500 * mm).0 == Point { ..start, x: 36 * mm }
}

test "a foot over a pit comes back to its block, which has to stay within reach" {
  floor = Floor(2, [0, -500 * mm])
  height = each(-45 * mm, -1, 1, 45 * mm)
  expect step_with_change(floor, 0, height).0 == Point { ..start, x: 36 * mm, z: height }
  expect step_with_change(floor, 0, each(-45 * mm - 1, 45 * mm + 1)) fails :strands_a_foot
}

test "a wall can't cut off a foot's only way back, even at a corner" {
  floor = Floor(2, [0, 0, 0, -500 * mm])
  var limb = Limb(start)
  limb.lift(stance, Vector { x: 60 * mm, y: 60 * mm })
  while limb.foot.x < 44 * mm { _ = limb.tick(floor, stance, :left_middle) }

  (column, row) = each((1, 0), (0, 1))
  wall = Change { column, row, height: 45 * mm + 1 }
  expect limb.after(wall, floor, stance, :left_middle) fails :strands_a_foot

  // A lower one is allowed, but then the body mustn't sink.
  hemmed_in = limb.after(Change { ..wall, height: 45 * mm }, floor, stance, :left_middle)
  expect hemmed_in.allows(stance, :left_middle)
  expect not hemmed_in.allows(stance.at_height(60 * mm - 1), :left_middle)
  expect limb.allows(stance.at_height(60 * mm - 1), :left_middle)
}
