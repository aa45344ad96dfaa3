// Turns a steering command into a motion for the body, and a target for each foot.
import ./body { Leg, Pose }
import ./bounds { is_by_the_floor, is_within_square }
import ./gait { Gait, swing_ticks }
import ./geometry { Vector, degree, mm }
import ./rules { share }

// The most that the body moves or turns in one cycle of any gait. Either takes each foot about
// three quarters of the way across its reach.
const full_stride = 60 * mm
const full_swivel = 27 * degree

pub type Percent = Int where -100 <= it <= 100

// A positive speed is forward, and a positive turn is to the left. The two share one stride, so if
// they add up to more than 100, both are scaled down.
pub data Command { speed: Percent = 0, turn: Percent = 0 }

// How far the body goes and turns in one tick.
pub data Motion { distance: Int, angle: Int }

pub fn Motion.new(command: Command, gait: Gait) -> Motion {
  claim result.distance == share(60_000, command.speed, command, gait)
  claim result.angle == share(27_000, command.turn, command, gait)

  shares = max(100, command.speed.abs() + command.turn.abs()) * gait.cycle_ticks()
  Motion {
    distance: full_stride * command.speed / shares,
    angle: full_swivel * command.turn / shares,
  }
}

pub spec fn Motion.is_small(self) -> Bool { @distance.abs() <= 1250 and @angle.abs() <= 563 }

// Aims a step so that, at the end of its swing, the foot is two fifths of a stride ahead of its
// home. The foothold that it left is then three fifths behind, and both are within reach.
pub fn step_target(pose: Pose, leg: Leg, motion: Motion, gait: Gait) -> Vector {
  proved require is_by_the_floor(pose.body()) and motion.is_small()

  // The target is the home of a pose that's at most 81 ticks ahead.
  claim is_within_square(pose.body(), result.x, result.y, 500_000)
  claim never panics

  ticks = swing_ticks + gait.cycle_ticks() * 2 / 5

  // The chord of an arc points halfway through its turn.
  half_turn = motion.angle * ticks / 2
  pose.advanced(0, half_turn).advanced(motion.distance * ticks, half_turn).home(leg)
}
