// One leg's step, and the reflexes that its two foot switches trigger.
//
// The toy is blind. A foot sets off along a straight line, and only learns about the floor when its
// toe switch meets the side of a block, or its sole switch meets the top of one.
// - If the toe switch closes, the foot lifts higher. If it can't, it comes down where it is.
// - If the sole switch stays open, the foot feels lower. If it can't, it backs along its line.
//
// A leg keeps its old foothold within reach until it has a new one, so every step ends on a block.
// retracing.stet keeps that so when the floor changes in midstride.
part retracing, proofs/stepping, proofs/retracing

import ./blocks { Change, ChangeError, Floor, is_clear, is_on_block, is_open, is_outside_blocks }
import ./body { Leg, Pose, max_drop, min_drop }
import ./bounds { can_measure, is_in_range, is_within_square }
import ./geometry { Point, Vector, mm, short_length }
import ./rules { Body, can_reach, disk_is_in_square, is_within_a_pace, reach_is_convex, squared }

// How far the motors can move a foot in one tick, along the floor and up or down.
const pace_length = 4 * mm
const lift_speed = 3 * mm

// How high a foot lifts to begin with, and how far above a stubbed toe.
const step_height = 12 * mm

// What a leg did in a tick. lifting_higher and feeling_lower are the reflexes, and touching_down is
// the tick in which a foot makes a new footprint.
pub type Activity = planted | swinging | lifting_higher | feeling_lower | touching_down

pub type Limb {
  pub readonly foot: Point,
  // Where the foot is planted, or else the ground that it can go back to. That's where it lifted
  // from, unless the floor has changed since.
  pub readonly foothold: Point,
  // The height at which the foot last stood, which is all that the toy knows of the ground.
  pub readonly level: Int,
  swing: Swing?,
}
  claim if @swing is none { @foot == @foothold }
  claim if @swing is some(swing) { squared(swing.pace.x, swing.pace.y) < 4001 * 4001 }

// A foot moves by whole paces, so that it comes back through exactly the places that it has passed.
type Swing {
  pace: Vector,
  paces_taken: Int,
  paces_wanted: Int,
  // The height that the foot is lifting to. It clears every block that the foot has passed, unless
  // one has been raised since.
  lift_height: Int,
  // After a change, the height that clears the blocks on its way back. Until then, it's no higher
  // than lift_height.
  obstacle_height: Int,
}

pub fn Limb.new(foothold: Point) -> Limb {
  Limb { foot: foothold, foothold, level: foothold.z, swing: none }
}

pub fn Limb.is_planted(self) -> Bool { @swing is none }

pub fn Limb.footprint(self) -> Point? {
  if @is_planted() { @foot } else { none }
}

// Whether the leg could stay where it is, and still finish or undo its step, with the body at pose.
pub fn Limb.allows(self, pose: Pose, leg: Leg) -> Bool {
  proved require can_measure(pose.body(), @foot) and can_measure(pose.body(), @foothold)
  claim never panics
  claim result == @fits(pose.body(), leg)

  if not pose.reaches(leg, @foot) { return false }
  swing = @swing else return true
  pose.reaches(leg, @foothold)
    and max(swing.lift_height, swing.obstacle_height) <= highest_reach(pose)
}

pub spec fn Limb.fits(self, body: Body, leg: Leg) -> Bool {
  can_reach(body, leg, @foot)
    and can_reach(body, leg, @foothold)
    and not (@swing is some(swing)
      and max(swing.lift_height, swing.obstacle_height) > body.z - 15_000)
}

// The foothold is on top of a block, and the foot is within reach, inside no block, and has a clear
// way back.
pub spec fn Limb.is_sound(self, floor: Floor, pose: Pose, leg: Leg) -> Bool {
  is_on_block(floor, @foothold)
    and is_outside_blocks(floor, @foot)
    and @fits(pose.body(), leg)
    and @can_go_back(floor)
    and @level.abs() <= 1 << 31
}

// Begins a step toward a target, unless that's less than a pace away.
pub fn Limb.lift(edit self, pose: Pose, target: Vector) {
  // A meter covers the target of any stride or search, and keeps the line short enough to measure.
  proved require @is_planted()
    and can_measure(pose.body(), @foot)
    and is_within_square(pose.body(), target.x, target.y, 1_000_000)
  claim never panics
  claim @foot == old @foot and @foothold == old @foothold and @level == old @level
  claim if (target.x - @foothold.x).abs() > 4000 or (target.y - @foothold.y).abs() > 4000 {
    not @is_planted()
  }

  claim every floor: Floor {
    every leg: Leg {
      if (old self).is_sound(floor, pose, leg) { @is_sound(floor, pose, leg) }
    }
  }

  line = target.minus(@foothold.flat())
  length = short_length(line)
  if length < pace_length { return }

  paces = length.ceil_div(pace_length)
  proof pace_is_short(line.x, line.y, length, paces)
  @swing = Swing {
    pace: line.scaled(1, paces),
    paces_taken: 0,
    paces_wanted: paces,
    lift_height: lift_height_above(@foot, pose),
    obstacle_height: @foot.z,
  }
}

// Moves the foot for one tick, if it's in the air.
pub fn Limb.tick(edit self, floor: Floor, pose: Pose, leg: Leg) -> Activity {
  proved require @is_sound(floor, pose, leg) and floor.is_in_range()
  claim never panics
  claim if (old self).is_planted() { self == old self }
  claim @is_sound(floor, pose, leg) and is_within_a_pace(old @foot, @foot)
  claim (result == :planted) == (old self).is_planted()
  claim (result == :touching_down) == (@is_planted() and not (old self).is_planted())

  // Every step ends.
  claim @is_planted()
    or (@foothold == old @foothold
      and @level == old @level
      and @work_left(pose.center.z) < (old self).work_left(pose.center.z))

  edit swing = @swing else return :planted
  if swing.paces_taken != swing.paces_wanted {
    return swing.travel(edit @foot, proof_only(@foothold), floor, pose, leg)
  }

  lower = max(@foot.z - lift_speed, lowest_reach(pose))
  if floor.height_at(@foot.flat()) is some(top) and top >= lower {
    self = Limb(Point { ..@foot, z: top })
    return :touching_down
  }

  @foot.z = lower
  if lower == lowest_reach(pose) { swing.paces_wanted -= 1 }
  if lower < @level { :feeling_lower } else { :swinging }
}

// Raises the foot toward its lift height, and moves it one pace, unless a block or its reach stops
// it.
fn Swing.travel(
  edit self,
  edit foot: Point,
  foothold: ProofOnly<Point>,
  floor: Floor,
  pose: Pose,
  leg: Leg,
) -> Activity {
  proved require @paces_taken != @paces_wanted and can_reach(pose.body(), leg, foothold)
  proved require @is_sound(foot, foothold, floor, pose, leg) and is_in_range(pose.body())
  claim never panics
  claim @is_sound(foot, foothold, floor, pose, leg) and is_within_a_pace(old foot, foot)
  claim @work_left(foot.z, pose.center.z) < (old self).work_left((old foot).z, pose.center.z)
  claim @pace == old @pace and result is :swinging | :lifting_higher

  if foot.z < @lift_height { foot.z = min(foot.z + lift_speed, @lift_height) }

  proof disk_is_in_square(@pace.x, @pace.y, 4001)
  direction = (@paces_wanted - @paces_taken).sign()
  next = foot.flat().plus(@pace.scaled(direction, 1)).at_height(foot.z)
  prove if direction < 0 { can_reach(pose.body(), leg, next) } by {
    reach_is_convex(pose.body(), leg, foothold, foot, next, @paces_taken)
  }

  prove if direction < 0 {
    is_pace_open(floor, foothold, @pace, @paces_taken - 1, @way_back_height())
  }

  if not pose.reaches(leg, next) {
    @paces_wanted = @paces_taken
    return :swinging
  }

  if is_toe_stubbed(floor, foot, next) {
    if foot.z == highest_reach(pose) { @paces_wanted = @paces_taken }
    @lift_height = max(@lift_height, lift_height_above(foot, pose))
    return :lifting_higher
  }

  prove if direction > 0 {
    is_pace_open(floor, foothold, @pace, @paces_taken, @way_back_height())
  }

  foot = next
  @paces_taken += direction
  :swinging
}

// This tries the other two corners of a pace too, or else a foot could slip between two blocks that
// only meet at an edge.
fn is_toe_stubbed(floor: Floor, foot: Point, next: Point) -> Bool {
  not is_clear(floor, next)
    or not is_clear(floor, Point { ..next, x: foot.x })
    or not is_clear(floor, Point { ..next, y: foot.y })
}

fn lift_height_above(foot: Point, pose: Pose) -> Int {
  min(foot.z + step_height, highest_reach(pose))
}

fn highest_reach(pose: Pose) -> Int { pose.center.z - min_drop }
fn lowest_reach(pose: Pose) -> Int { pose.center.z - max_drop }
