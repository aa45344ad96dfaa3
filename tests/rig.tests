// Runs a walker through its public calls, and checks every frame against the rules in NOTES.md with
// geometry of its own.
import windup {
  Activity, Command, Cost, Floor, Frame, Halt, Joints, Leg, Point, Vector, Walker, mm,
}
import /src/plain { Outline, distance, is_surrounded }

pub const forward = Command { speed: 100 }
pub const backward = Command { speed: -100 }

// The usual floor is this many blocks each way, and its walks start in column 10 and row 20.
const side = 40
pub const start = Vector { x: 420 * mm, y: 820 * mm }

// Each leg's hip and home, in millimeters ahead of the center and to its left.
const hips = [(45, 35), (0, 40), (-45, 35), (-45, -35), (0, -40), (45, -35)]
const homes = [(95, 80), (0, 105), (-95, 80), (-95, -80), (0, -105), (95, -80)]

// The most, in micrometers, that the package's integer rotations misplace a hip or a home.
const rounding = 6.0

pub type Rig {
  pub walker: Walker,
  pub frames: List<Frame>,
  columns: Int,
  heights: List<Int>,
  searches: [Searches; 6] = [Searches {}; 6],
  // The body has waited for no more ticks than this since it last advanced.
  longest_wait: Int = 0,
  // How many ticks of reflexes each leg has shown since it was last on the floor.
  reflex_ticks: [Int; 6] = [0; 6],
}

// How many times a leg has lifted at full stretch since the body last advanced, or the leg got its
// tries back. A foot that's within rounding of the edge of its reach may or may not have been at
// full stretch.
data Searches { at_least: Int = 0, at_most: Int = 0 }

// height_of takes a column and a row, and returns millimeters.
pub fn Rig.new(height_of: fn(Int, Int) -> Int, heading: Int = 0) -> Rig {
  Rig.on_floor(side, side, start, height_of, heading)
}

pub fn Rig.on_floor(
  columns: Int,
  rows: Int,
  place: Vector,
  height_of: fn(Int, Int) -> Int,
  heading: Int = 0,
) -> Rig {
  heights = List.filled_by(columns * rows, at => height_of(at % columns, at / columns) * mm)
  var walker = Walker(Floor(columns, heights), place, heading)
  first = walker.tick(Command {})
  expect first.center.flat() == place and first.heading == heading.floor_mod(360_000)
  Rig { walker, frames: [first], columns, heights }
}

pub fn flat_rig() -> Rig { Rig((_, _) => 0) }

pub fn table_rig(columns: Int, height_of: fn(Int, Int) -> Int) -> Rig {
  Rig.on_floor(columns, 7, Vector { x: 120 * mm, y: 140 * mm }, height_of)
}

pub fn step_up_rig() -> Rig {
  table_rig(24, (column, _) => if column >= 8 { 25 } else { 0 })
}

pub fn hall_rig() -> Rig {
  Rig.on_floor(40, 40, Vector { x: 800 * mm, y: 800 * mm }, (_, _) => 0)
}

// A level floor of 7 by 7 blocks, with the toy in the middle unless a place is given.
pub fn small_square_rig(
  place: Vector = Vector { x: 140 * mm, y: 140 * mm },
  heading: Int = 0,
) -> Rig {
  Rig.on_floor(7, 7, place, (_, _) => 0, heading)
}

pub fn Rig.latest(self) -> Frame { @frames[@frames.size - 1] }

// Returns the last frame.
pub fn Rig.run(edit self, command: Command, ticks: Int) -> Frame {
  for _ in 0..ticks {
    left = @walker.spring?.left
    (strength, is_run_down) = (@tick_strength(), @is_run_down())
    frame = @walker.tick(command)
    expect frame.strength == strength
    @check_body(frame)
    check_steering(@latest(), frame, command)
    for leg in Leg.all { @check_leg(@latest(), frame, Int(leg)) }
    check_motors(@latest(), frame)
    @check_halt(@latest(), frame, command, is_run_down)
    @count_searches(@latest(), frame, command)
    @count_reflexes(frame)
    @check_cost(@latest(), frame)
    @check_books(left, frame)
    @frames.push(frame)
  }

  @latest()
}

pub fn Rig.run_to_column(edit self, column: Int) -> Frame {
  deadline = @frames.size + 10_000
  while @run(forward, 1).center.x < column * 40 * mm { expect @frames.size < deadline }
  @latest()
}

pub fn Rig.run_to_halt(edit self, command: Command) -> Halt {
  deadline = @frames.size + 10_000
  loop {
    if @run(command, 1).halt is some(halt) { return halt }
    expect @frames.size < deadline
  }
}

// Changes a block, in micrometers, and checks the height that it's said to have had. The toy has to
// be as safe on the new floor as it was on the old.
pub fn Rig.set_block(edit self, column: Int, row: Int, height: Int) -> Int {
  left = @walker.spring?.left
  was = @walker.set_block_height(column, row, height)
  expect was == replace(edit @heights[row * @columns + column], height)
  expect @walker.spring?.left == left
  @check_body(@latest())
  for leg in Leg.all { @check_footing(@latest(), Int(leg)) }

  center = @latest().center
  middle = Point { ..center, x: (40 * column + 20) * mm, y: (40 * row + 20) * mm }
  if height != was and distance(center, middle) <= 200_000.0 { @give_tries_back() }
  was
}

// Frames don't show exactly which ticks were spent waiting, so after many it may be too late.
fn Rig.give_tries_back(edit self) {
  for edit searches in @searches {
    searches.at_least = 0
    if @longest_wait < 5000 { searches.at_most = 0 }
  }
}

// The number of the latest tick. The first frame is from before the walk.
pub fn Rig.ticks(self) -> Int { @frames.size - 1 }

pub fn Rig.has_shown(self, activity: Activity) -> Bool {
  @frames.any(frame => frame.activities.has(activity))
}

// The strength that the next tick should have.
pub fn Rig.tick_strength(self) -> Int {
  spring = @walker.spring else return @walker.strength
  min(@walker.strength, @walker.strength * (spring.size + 4 * spring.left) / (2 * spring.size))
}

// Whether the toy should be run down in the next tick.
pub fn Rig.is_run_down(self) -> Bool {
  spring = @walker.spring else return false
  spring.left < 250_000 or @tick_strength() < 20 <= @walker.strength
}

pub fn Rig.total_cost(self) -> Cost {
  Cost {
    travel: @frames.sum(frame => frame.cost.travel),
    climbing: @frames.sum(frame => frame.cost.climbing),
    steps: @frames.sum(frame => frame.cost.steps),
    reflexes: @frames.sum(frame => frame.cost.reflexes),
  }
}

pub fn legs_down(frame: Frame) -> Int { Leg.all.count(leg => is_down(frame, leg)) }
fn is_down(frame: Frame, leg: Leg) -> Bool { frame.footprints[Int(leg)] is not none }

fn has_lifted(before: Frame, after: Frame, leg: Leg) -> Bool {
  is_down(before, leg) and not is_down(after, leg)
}

pub fn has_advanced(before: Frame, after: Frame) -> Bool {
  after.center.flat() != before.center.flat() or after.heading != before.heading
}

fn outline(frame: Frame) -> Outline { Outline(frame.center, frame.heading) }

// How far a command asks the body to go and to turn, in the tick after a frame.
fn asked_of(frame: Frame, command: Command) -> (Int, Int) {
  cycle = match frame.gait {
    :tripod => 48
    :ripple => 72
    :wave => 144
  }

  shares = cycle * max(100, command.speed.abs() + command.turn.abs())
  (60_000 * command.speed / shares, 27_000 * command.turn / shares)
}

fn outline_ahead(frame: Frame, command: Command) -> Outline {
  (length, angle) = asked_of(frame, command)
  outline(frame).advanced(length, angle)
}

// How far beyond its reach one of a frame's feet would be, if the body were somewhere else.
fn overreach(body: Outline, frame: Frame, leg: Leg) -> F64 {
  body.distance_to(homes[Int(leg)], frame.joints[Int(leg)].foot) - 40_000.0
}

fn check_steering(before: Frame, after: Frame, command: Command) {
  if not has_advanced(before, after) { return }

  expect after.heading == (before.heading + asked_of(before, command).1).floor_mod(360_000)
  expect outline_ahead(before, command).distance_to((0, 0), after.center) < 1.0
}

fn Rig.top_at(self, x: Int, y: Int) -> Int? {
  if x < 0 or y < 0 or x / 40_000 >= @columns { return none }
  @heights.get(y / 40_000 * @columns + x / 40_000)
}

fn Rig.check_body(self, frame: Frame) {
  expect is_surrounded(frame.footprints.filter_map(footprint => footprint), frame.center)
  expect @clearance(frame.center) > 0.0
}

// How far the body's rim would be from the nearest block that's higher than it.
fn Rig.clearance(self, center: Point) -> F64 {
  var nearest = F64.infinity()
  for row in center.y / 40_000 - 2..=center.y / 40_000 + 2 {
    for column in center.x / 40_000 - 2..=center.x / 40_000 + 2 {
      x = center.x.clamp(column * 40_000, column * 40_000 + 39_999)
      y = center.y.clamp(row * 40_000, row * 40_000 + 39_999)
      if @top_at(x, y) is some(top) and top > center.z {
        nearest = min(nearest, distance(center, Point { ..center, x, y }))
      }
    }
  }

  nearest - 60_000.0
}

fn check_motors(before: Frame, after: Frame) {
  is_lifting = Leg.all.any(leg => has_lifted(before, after, leg))
  rise = after.center.z - before.center.z
  if is_lifting or has_advanced(before, after) or rise != 0 {
    expect legs_down(after) * after.strength >= 100
  }

  // Legs lift at the end of a tick, so they can have helped to raise the body first.
  bearing = Leg.all.count(leg => is_down(before, leg) or is_down(after, leg))
  expect rise <= 0 or bearing * after.strength >= 120
  expect rise.abs() <= 250
}

// A halt gives all of the reasons that apply, and no others. A toy that stands on six feet only
// stays where it is for one of them, or for a leg that's at full stretch.
fn Rig.check_halt(self, before: Frame, after: Frame, command: Command, is_run_down: Bool) {
  refusal = Halt {
    is_told_to_stop: command.speed == 0 and command.turn == 0,
    is_too_weak: @walker.strength < 20,
    is_run_down,
  }

  expect not is_run_down or after.center.z <= before.center.z

  is_at_rest = legs_down(before) == 6 and after.center.z == before.center.z
  expect after.halt is none or (is_at_rest and after.joints == before.joints)
  if refusal != Halt {} {
    expect not has_advanced(before, after)
      and not Leg.all.any(leg => has_lifted(before, after, leg))
    expect not is_at_rest or after.halt == refusal
    return
  }

  if not is_at_rest or has_advanced(before, after) { return }

  halt = after.halt else Halt {}
  expect after.halt != Halt {} and not halt.is_told_to_stop and not halt.is_too_weak
  expect not halt.is_run_down

  ahead = outline_ahead(before, command)
  clearance = @clearance(ahead.center(before.center.z))
  expect if halt.is_body_blocked { clearance < rounding } else { clearance > -rounding }

  overreaches = Leg.all.map(leg => overreach(ahead, before, leg))
  expect halt.is_body_blocked or overreaches.any(excess => excess > -rounding)
  for index, excess in overreaches {
    if halt.has_no_foothold[index] {
      expect excess > -rounding and @searches[index].at_most >= 7
    } else {
      expect excess < rounding or @searches[index].at_least < 7
    }
  }

  expect halt.has_stopped_trying
    == (halt.has_no_foothold.has(true) and @ignores_changes(after, command))
}

// Whether a halted toy would halt in just the same way, after the block under its center had been
// lowered and put back.
fn Rig.ignores_changes(self, halted: Frame, command: Command) -> Bool {
  var probe = copy @walker
  (column, row) = (halted.center.x / 40_000, halted.center.y / 40_000)
  was = probe.set_block_height(column, row, -(1 << 31))
  _ = probe.set_block_height(column, row, was)
  probe.tick(command) == halted
}

fn Rig.count_searches(edit self, before: Frame, after: Frame, command: Command) {
  if has_advanced(before, after) {
    @searches = [Searches {}; 6]
    @longest_wait = 0
    return
  }

  @longest_wait += Int(after.halt is none)
  for leg in Leg.all {
    if not has_lifted(before, after, leg) { continue }
    excess = overreach(outline_ahead(before, command), before, leg)
    @searches[Int(leg)].at_least += Int(excess >= rounding)
    @searches[Int(leg)].at_most += Int(excess > -rounding)
  }
}

fn is_in_reflex(frame: Frame, leg: Leg) -> Bool {
  frame.activities[Int(leg)] is :lifting_higher | :feeling_lower
}

fn Rig.count_reflexes(edit self, frame: Frame) {
  for leg in Leg.all {
    if is_down(frame, leg) { @reflex_ticks[Int(leg)] = 0 }
    if is_in_reflex(frame, leg) { @reflex_ticks[Int(leg)] += 1 }
  }
}

fn Rig.check_cost(self, before: Frame, after: Frame) {
  length = distance(before.center, Point { ..after.center, z: before.center.z })
  angle = (after.heading - before.heading + 180_000).floor_mod(360_000) - 180_000
  expect F64(after.cost.travel - 2 * angle.abs()) == length.floor()
  expect after.cost.climbing == 10 * max(after.center.z - before.center.z, 0)
  expect after.cost.steps == 10_000 * Leg.all.count(leg => has_lifted(before, after, leg))
  expect after.cost.reflexes
    == 1000 * Leg.all.count(leg => is_in_reflex(after, leg) and @reflex_ticks[Int(leg)] <= 30)
  expect after.halt is none or after.cost == Cost {}
}

fn Rig.check_books(self, left_before: Int?, frame: Frame) {
  cost = frame.cost.travel + frame.cost.climbing + frame.cost.steps + frame.cost.reflexes
  expect frame.energy_left == left_before.map(left => left - cost)
  expect frame.energy_left == @walker.spring?.left
  expect not (frame.energy_left is some(left) and left < 0)
}

fn Rig.check_footing(self, frame: Frame, index: Int) {
  foot = frame.joints[index].foot
  ground = @top_at(foot.x, foot.y)
  expect frame.footprints[index] is none or (frame.footprints[index] == foot and ground == foot.z)
  expect not (ground is some(top) and top > foot.z)
}

fn Rig.check_leg(self, before: Frame, after: Frame, index: Int) {
  joints = after.joints[index]
  foot = joints.foot
  was = before.joints[index].foot

  expect before.footprints[index] is none or foot == was
  @check_footing(after, index)

  has_landed = before.footprints[index] is none and after.footprints[index] is not none
  expect has_landed == (after.activities[index] == :touching_down)

  expect joints.hip.z == after.center.z
  expect outline(after).distance_to(hips[index], joints.hip) < rounding
  expect overreach(outline(after), after, Leg.all[index]) < rounding
  expect 15 * mm <= after.center.z - foot.z <= 105 * mm

  check_knee(joints)

  // The motors are too weak for a foot to jump.
  expect distance(foot, Point { ..was, z: foot.z }) < 4001.0 and (foot.z - was.z).abs() <= 3 * mm
}

// The bones keep their lengths, and bend upward in the upright plane through the hip and the foot.
fn check_knee(joints: Joints) {
  (hip, knee, foot) = (joints.hip, joints.knee, joints.foot)
  expect (distance(hip, knee) - 70_000.0).abs() < 20.0
  expect (distance(knee, foot) - 85_000.0).abs() < 20.0

  spread = distance(hip, Point { ..foot, z: hip.z })
  (x, y) = (F64(foot.x - hip.x) / spread, F64(foot.y - hip.y) / spread)
  outward = F64(knee.x - hip.x) * x + F64(knee.y - hip.y) * y
  sideways = F64(knee.y - hip.y) * x - F64(knee.x - hip.x) * y
  expect sideways.abs() < 2.0
  expect F64(knee.z - hip.z) > F64(foot.z - hip.z) * outward / spread
}
