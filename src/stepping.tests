// The left middle foot's home is at (40 mm, 40 mm), where four blocks meet.
const stance = Pose(Point { x: 40 * mm, y: -65 * mm, z: 60 * mm }, 0)
const start = Point { x: 20 * mm, y: 20 * mm, z: 0 }
const next_block = Vector { x: 60 * mm, y: 20 * mm }

// Takes a whole step, and returns where it ended and what the leg did on the way.
fn step(floor: Floor, target: Vector) -> (Point, List<Activity>) {
  var limb = Limb(start)
  limb.lift(stance, target)
  finish_step(limb, floor)
}

fn finish_step(take limb: Limb, floor: Floor) -> (Point, List<Activity>) {
  var activities = List<Activity>()
  while not limb.is_planted() {
    activities.push(limb.tick(floor, stance, :left_middle))
    expect limb.allows(stance, :left_middle) and is_clear(floor, limb.foot)
    expect activities.size < 100
  }

  (limb.foot, activities)
}

fn step_to_height(height: Int) -> (Point, List<Activity>) {
  step(Floor(2, [0, height]), next_block)
}

test "a level step, or one up a low block, needs no reflex" {
  height = each(0, 12 * mm)
  (foot, activities) = step_to_height(height)
  expect foot == next_block.at_height(height)
  expect activities.last() == :touching_down
  expect activities.count(activity => activity != :swinging) == 1
}

test "a stubbed toe lifts higher, as far as the leg can" {
  height = each(12 * mm + 1, 45 * mm)
  (foot, activities) = step_to_height(height)
  expect foot == next_block.at_height(height)
  expect activities.has(:lifting_higher) and not activities.has(:feeling_lower)
}

test "a foot that finds nothing feels lower, as far as the leg can" {
  height = each(-4 * mm, -45 * mm)
  (foot, activities) = step_to_height(height)
  expect foot == next_block.at_height(height)
  expect activities.has(:feeling_lower) and not activities.has(:lifting_higher)
}

test "a foot stops just short of a wall, a pit or the floor's edge" {
  floor = each(Floor(2, [0, 45 * mm + 1]), Floor(2, [0, -45 * mm - 1]), Floor(1, [0]))
  expect step(floor, next_block).0 == Point { ..start, x: 36 * mm }
}

test "a foot can't slip between two blocks that meet at an edge" {
  floor = Floor(2, [0, 99 * mm, 99 * mm, 0])
  (foot, _) = step(floor, Vector { x: 60 * mm, y: 60 * mm })
  expect 36 * mm <= foot.x < 40 * mm and foot.y == foot.x
}

test "a step ends at the edge of the leg's reach" {
  (foot, _) = step(Floor(3, [0, 0, 0]), Vector { x: 100 * mm, y: 20 * mm })
  expect foot == Point { ..start, x: 72 * mm }
}

test "a foot that's less than a pace from its target doesn't lift" {
  (foot, activities) = step(Floor(1, [0]), Vector { x: 23 * mm, y: 20 * mm })
  expect foot == start and activities.is_empty()
}
