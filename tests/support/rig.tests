// Runs a walker through its public calls, keeps its frames, and puts each through all the checks.
import windup { Activity, Command, Cost, Floor, Frame, Halt, Point, Vector, Walker, mm }
import /src/plain { distance }
import ./energy_checks { CostChecker, check_books, expected_strength, should_be_run_down }
import ./ground { Ground }
import ./halt_checks { HaltChecker }
import ./motion_checks { check_motion, check_stance }

pub const forward = Command { speed: 100 }
pub const backward = Command { speed: -100 }

pub type Rig {
  pub walker: Walker,
  pub frames: List<Frame>,
  ground: Ground,
  halts: HaltChecker = HaltChecker {},
  costs: CostChecker = CostChecker {},
}

// height_of takes a column and a row, and returns millimeters.
pub fn Rig.new(
  columns: Int,
  rows: Int,
  place: Vector,
  height_of: fn(Int, Int) -> Int,
  heading: Int = 0,
) -> Rig {
  heights = List.filled_by(columns * rows, at => height_of(at % columns, at / columns) * mm)
  var walker = Walker(Floor(columns, heights), place, heading)
  first = walker.tick(Command {})
  expect first.center.flat() == place and first.heading == heading.floor_mod(360_000)
  Rig { walker, frames: [first], ground: Ground(columns, heights) }
}

pub fn Rig.latest(self) -> Frame { @frames[@frames.size - 1] }

// Returns the last frame.
pub fn Rig.run(edit self, command: Command, ticks: Int) -> Frame {
  for _ in 0..ticks {
    (before, left) = (@latest(), @walker.spring?.left)
    (strength, is_run_down) = (expected_strength(@walker), @is_run_down())
    after = @walker.tick(command)
    expect after.strength == strength
    check_stance(@ground, after)
    check_motion(before, after, command)
    @halts.check(@walker, @ground, before, after, command, is_run_down)
    @halts.count_tries(before, after, command)
    @costs.check(before, after)
    check_books(left, after, @walker)
    @frames.push(after)
  }

  @latest()
}

pub fn Rig.run_to_column(edit self, column: Int) -> Frame {
  deadline = @frames.size + 10_000
  while @run(forward, 1).center.x < column * 40 * mm { expect @frames.size < deadline }
  @latest()
}

pub fn Rig.run_to_halt(edit self, command: Command) -> Halt {
  deadline = @frames.size + 10_000
  loop {
    if @run(command, 1).halt is some(halt) { return halt }
    expect @frames.size < deadline
  }
}

// Walks forward until the toy halts, and returns how many ticks that took.
pub fn Rig.ticks_to_halt(edit self) -> Int {
  before = @ticks()
  _ = @run_to_halt(forward)
  @ticks() - before
}

// Changes a block, in micrometers, and checks the height that it's said to have had. The toy has to
// be as safe on the new floor as it was on the old.
pub fn Rig.set_block(edit self, column: Int, row: Int, height: Int) -> Int {
  left = @walker.spring?.left
  was = @walker.set_block_height(column, row, height)
  expect was == @ground.set_block(column, row, height)
  expect @walker.spring?.left == left
  check_stance(@ground, @latest())

  center = @latest().center
  middle = Point { ..center, x: (40 * column + 20) * mm, y: (40 * row + 20) * mm }
  if height != was and distance(center, middle) <= 200_000.0 { @halts.give_tries_back() }
  was
}

// The number of the latest tick. The first frame is from before the walk.
pub fn Rig.ticks(self) -> Int { @frames.size - 1 }

// The first frame is left out, since the rig tells a new toy to stop.
pub fn Rig.has_halted(self) -> Bool { @frames[1..].any(frame => frame.halt is not none) }

pub fn Rig.has_shown(self, activity: Activity) -> Bool {
  @frames.any(frame => frame.activities.has(activity))
}

pub fn Rig.is_run_down(self) -> Bool { should_be_run_down(@walker) }

pub fn Rig.total_cost(self) -> Cost {
  Cost {
    travel: @frames.sum(frame => frame.cost.travel),
    climbing: @frames.sum(frame => frame.cost.climbing),
    steps: @frames.sum(frame => frame.cost.steps),
    reflexes: @frames.sum(frame => frame.cost.reflexes),
  }
}
