// Runs a walker through its public calls, and checks every frame against the rules in NOTES.md with
// geometry of its own.
import windup { Activity, Command, Floor, Frame, Halt, Leg, Point, Vector, Walker, mm }
import /src/plain { Outline, distance, is_surrounded }

pub const forward = Command { speed: 100 }
pub const backward = Command { speed: -100 }

// Every floor is this many blocks each way. Walks start in column 10 and row 20.
const side = 40
pub const start = Vector { x: 420 * mm, y: 820 * mm }

// Each leg's hip and home, in millimeters ahead of the center and to its left.
const hips = [(45, 35), (0, 40), (-45, 35), (-45, -35), (0, -40), (45, -35)]
const homes = [(95, 80), (0, 105), (-95, 80), (-95, -80), (0, -105), (95, -80)]

// The most, in micrometers, that the package's integer rotations misplace a hip or a home.
const rounding = 6.0

pub type Rig { pub walker: Walker, pub frames: List<Frame>, heights: List<Int> }

// height_of takes a column and a row, and returns millimeters.
pub fn Rig.new(height_of: fn(Int, Int) -> Int, heading: Int = 0) -> Rig {
  heights = List.filled_by(side * side, index => height_of(index % side, index / side) * mm)
  var walker = Walker(Floor(side, heights), start, heading)
  first = walker.tick(Command {})
  expect first.center.flat() == start and first.heading == heading.floor_mod(360_000)
  Rig { walker, frames: [first], heights }
}

pub fn flat_rig() -> Rig { Rig((_, _) => 0) }

pub fn Rig.latest(self) -> Frame { @frames[@frames.size - 1] }

// Returns the last frame.
pub fn Rig.run(edit self, command: Command, ticks: Int) -> Frame {
  for _ in 0..ticks {
    frame = @walker.tick(command)
    @check_body(frame)
    check_steering(@latest(), frame, command)
    for leg in Leg.all { @check_leg(@latest(), frame, Int(leg)) }
    has_lifted = Leg.all.any(leg => is_down(@latest(), leg) and not is_down(frame, leg))
    expect not has_lifted or legs_down(frame) * @walker.strength >= 100
    expect frame.halt is none or frame.joints == @latest().joints
    @frames.push(frame)
  }

  @latest()
}

pub fn Rig.run_to_column(edit self, column: Int) -> Frame {
  deadline = @frames.size + 10_000
  while @run(forward, 1).center.x < column * 40 * mm { expect @frames.size < deadline }
  @latest()
}

pub fn Rig.run_to_halt(edit self, command: Command) -> Halt {
  deadline = @frames.size + 10_000
  loop {
    if @run(command, 1).halt is some(halt) { return halt }
    expect @frames.size < deadline
  }
}

pub fn Rig.has_shown(self, activity: Activity) -> Bool {
  @frames.any(frame => frame.activities.has(activity))
}

pub fn legs_down(frame: Frame) -> Int { Leg.all.count(leg => is_down(frame, leg)) }
fn is_down(frame: Frame, leg: Leg) -> Bool { frame.footprints[Int(leg)] is not none }

pub fn has_advanced(before: Frame, after: Frame) -> Bool {
  after.center.flat() != before.center.flat() or after.heading != before.heading
}

fn outline(frame: Frame) -> Outline { Outline(frame.center, frame.heading) }

// How far a command asks the body to go and to turn, in the tick after a frame.
fn asked_of(frame: Frame, command: Command) -> (Int, Int) {
  cycle = match frame.gait {
    :tripod => 48
    :ripple => 72
    :wave => 144
  }

  shares = cycle * max(100, command.speed.abs() + command.turn.abs())
  (60_000 * command.speed / shares, 27_000 * command.turn / shares)
}

fn check_steering(before: Frame, after: Frame, command: Command) {
  if not has_advanced(before, after) { return }

  (length, angle) = asked_of(before, command)
  expect after.heading == (before.heading + angle).floor_mod(360_000)
  expect outline(before).advanced(length, angle).distance_to((0, 0), after.center) < 1.0
}

fn Rig.top_at(self, x: Int, y: Int) -> Int? {
  if x < 0 or y < 0 or x / 40_000 >= side or y / 40_000 >= side { return none }
  @heights[y / 40_000 * side + x / 40_000]
}

fn Rig.check_body(self, frame: Frame) {
  center = frame.center
  expect is_surrounded(frame.footprints.filter_map(footprint => footprint), center)
  for row in center.y / 40_000 - 2..=center.y / 40_000 + 2 {
    for column in center.x / 40_000 - 2..=center.x / 40_000 + 2 {
      x = center.x.clamp(column * 40_000, column * 40_000 + 39_999)
      y = center.y.clamp(row * 40_000, row * 40_000 + 39_999)
      is_tall = @top_at(x, y) is some(top) and top > center.z
      expect not is_tall or distance(center, Point { ..center, x, y }) > 60_000.0
    }
  }
}

fn Rig.check_leg(self, before: Frame, after: Frame, index: Int) {
  joints = after.joints[index]
  foot = joints.foot
  was = before.joints[index].foot
  ground = @top_at(foot.x, foot.y)

  expect before.footprints[index] is none or foot == was
  expect after.footprints[index] is none or (after.footprints[index] == foot and ground == foot.z)
  expect not (ground is some(top) and top > foot.z)

  has_landed = before.footprints[index] is none and after.footprints[index] is not none
  expect has_landed == (after.activities[index] == :touching_down)

  expect joints.hip.z == after.center.z
  expect outline(after).distance_to(hips[index], joints.hip) < rounding
  expect outline(after).distance_to(homes[index], foot) < 40_000.0 + rounding
  expect 15 * mm <= after.center.z - foot.z <= 105 * mm

  expect (distance(joints.hip, joints.knee) - 70_000.0).abs() < 20.0
  expect (distance(joints.knee, foot) - 85_000.0).abs() < 20.0

  // The motors are too weak for a foot to jump.
  expect distance(foot, Point { ..was, z: foot.z }) < 4001.0 and (foot.z - was.z).abs() <= 3 * mm
}
