// A simulated six-legged toy that walks across a floor of blocks.
//
// Make a `Floor`, stand a `Walker` on it, and call `tick` with a `Command` for each moment. Every
// tick returns a `Frame` that says where the joints are and what the legs are doing.

pub module

// The private helpers that `tick` calls.
part src/walker/moving, src/walker/lifting, src/walker/paying, src/walker/frames

// The terms that the claims below use, and those that only the helpers' claims do.
part src/walker/terms, src/proofs/walker

import ./src/blocks { Change, floor_is_in_range, is_disk_clear, is_on_block, is_outside_blocks }
import ./src/body { Pose, for_each_leg, knee, leg_count, max_drop, min_drop }
import ./src/bounds { is_by_the_floor, is_center_within_one_move, is_one_move }
import ./src/costs { Meter, is_lift }
import ./src/gait { Strain, next_gait, next_strain }
import ./src/geometry
import ./src/halting
import ./src/motors { can_carry, can_raise, can_walk }
import ./src/rhythm { Rhythm }
import ./src/rules {
  Body, Place, body_at, can_reach, can_span, home_of, is_body_clear, is_hip, is_near_home,
  is_run_down_with, is_stop, is_travel_cost, is_within_a_pace, is_within_retry_radius,
  reach_is_within_span, steered, steering_is_gentle, steering_moves, tick_strength_with,
}
import ./src/search { Search }
import ./src/spring
import ./src/steering { Motion }
import ./src/stepping { Limb }
import ./src/support { feet_are_in_order, is_balanced, is_in_order, six_feet_surround, surrounds }

// Lengths are in micrometers, and angles in thousandths of a degree, so write `25 * mm` and
// `90 * degree`.
pub const mm = geometry.mm
pub const degree = geometry.degree

// The width of each square block.
pub const block_size = blocks.block_size

// The body is a thin, level disk.
pub const body_radius = body.body_radius

// The legs get their tries back if the middle of a changed block is this near the body's center.
const retry_radius = 200 * mm

pub type Vector = geometry.Vector
pub type Point = geometry.Point
pub type Floor = blocks.Floor
pub type FloorError = blocks.FloorError
pub type ChangeError = blocks.ChangeError
pub type Command = steering.Command
pub type Percent = steering.Percent
pub type Strength = motors.Strength
pub type Leg = body.Leg
pub type Gait = gait.Gait
pub type Activity = stepping.Activity
pub type Footprints = support.Footprints
pub type Halt = halting.Halt
pub type Cost = costs.Cost
pub type Spring = spring.Spring
pub type SpringError = spring.SpringError

pub data Joints { hip: Point, knee: Point, foot: Point }

// The toy at the end of a tick. Each array has an item for each leg, at `Int(leg)`.
pub data Frame {
  center: Point,
  heading: Int,
  gait: Gait,
  joints: [Joints; leg_count],
  footprints: Footprints,
  activities: [Activity; leg_count],
  halt: Halt?,
  // The strength that the motors had in this tick.
  strength: Strength,
  cost: Cost,
  // What's left in the spring after the cost, or none if there's no spring.
  energy_left: Int?,
}

pub type PlacementError = off_the_floor | too_uneven | block_in_the_way

PlacementError is Shown {
  fn text(self) -> Text {
    match self {
      :off_the_floor => "part of the walker would be off the floor"
      :too_uneven => "the blocks under the feet are too uneven for the legs to reach"
      :block_in_the_way => "a block is in the way of the body"
    }
  }
}

pub type Walker {
  // What each leg can carry, as a percentage of the toy's weight. You can change it between ticks.
  // A tick has less than this once the spring is down to its last quarter.
  pub strength: Strength = motors.standard_strength,
  // A walker that has no spring never runs down.
  pub readonly spring: Spring? = none,
  floor: Floor,
  pose: Pose,
  limbs: [Limb; leg_count],
  rhythm: Rhythm = Rhythm(),
  search: Search = Search(),
  gait: Gait = :tripod,
  strain: Strain = 0,
  meter: Meter = Meter(),
}
  // From the moment that it's placed, the center of weight is 5 mm inside the planted feet.
  claim surrounds(footprints(@limbs), @pose.center)
  claim is_body_clear(@floor, @pose.body())
  claim every leg: Leg { @limbs[Int(leg)].is_sound(@floor, @pose, leg) }
  // The body is never much more than a leg's reach from the floor, so nothing overflows.
  claim @floor.is_in_range() and is_by_the_floor(@pose.body())
  // The spring can always pay for the rest of the steps that have begun.
  claim if @spring is some(fitted) { fitted.left >= @meter.most_owed() }

// Stands a walker on all six feet, with its center above place.
pub fn Walker.new(take floor: Floor, place: Vector, heading: Int = 0) -> Walker
    fails PlacementError {
  claim if succeeds {
    identical(result.floor, floor)
      and result.pose.center.flat() == place
      and result.pose.heading == heading.floor_mod(360_000)
      and result.legs_down() == 6
      and result.spring is none
      and every leg: Leg { result.search.tries_by(leg) == 0 }
  }

  claim never panics
  claim terminates

  // The feet couldn't fit on a narrower floor, and a wider one can't be long enough to overflow.
  if floor.columns < 2 or floor.rows < 2 or floor.height_at(place) is none { fail :off_the_floor }
  proof floor_is_in_range(floor)

  outline = Pose(place.at_height(0), heading)
  var limbs = [Limb(outline.center); leg_count]
  var lowest = Int.max_value(), highest = Int.min_value()
  for index, leg in Leg.all {
    invariant every other: Leg {
      if Int(other) < index {
        limbs[Int(other)].is_planted()
          and home_of(outline.body(), other)
            == Place { x: limbs[Int(other)].foot.x, y: limbs[Int(other)].foot.y }
          and is_on_block(floor, limbs[Int(other)].foot)
          and lowest <= limbs[Int(other)].foot.z <= highest
      }
    }

    home = outline.home(leg)
    top = floor.height_at(home) else fail :off_the_floor
    limbs[index] = Limb(home.at_height(top))
    (lowest, highest) = (min(lowest, top), max(highest, top))
  }

  if highest + min_drop > lowest + max_drop { fail :too_uneven }
  pose = outline.at_height(riding_level(limbs).clamp(highest + min_drop, lowest + max_drop))
  if not is_disk_clear(floor, pose.center, body_radius) { fail :block_in_the_way }

  proof six_feet_surround(footprints(limbs), pose.center, pose.heading)
  Walker { floor, pose, limbs }
}

// Fits a fully wound spring, in place of any other. Its size is from 500,000 to 1,000,000,000,000.
pub fn Walker.fit_spring(edit self, size: Int) fails SpringError {
  claim succeeds == (500_000 <= size <= 1_000_000_000_000)
  claim if succeeds {
    @spring is some(fitted) and fitted.size == size and fitted.left == size
  }

  claim if fails { @spring == old @spring }
  claim identical(self, Walker { ..old self, spring: @spring })
  claim never panics

  @spring = Spring(size)
}

// Winds the spring, and returns how much went in. What doesn't fit is lost.
pub fn Walker.wind(edit self, amount: Int) -> Int fails SpringError {
  claim succeeds == (amount >= 0 and old @spring is not none)
  claim if succeeds {
    old @spring is some(was)
      and @spring is some(now)
      and now.size == was.size
      and now.left == min(was.left + amount, was.size)
      and result == now.left - was.left
  }

  claim if fails { @spring == old @spring }
  claim identical(self, Walker { ..old self, spring: @spring })
  claim never panics

  edit fitted = @spring else fail :no_spring
  fitted.wind(amount)
}

pub fn Walker.remove_spring(edit self) {
  claim identical(self, Walker { ..old self, spring: none })

  @spring = none
}

// Sets the height of one block of this walker's floor, and returns the height that it had. It
// refuses a change that would take the ground from a foot, or put the toy inside the block. A
// new height nearby gives the legs their tries back, unless the body has waited for 5,000 ticks.
pub fn Walker.set_block_height(edit self, column: Int, row: Int, height: Int) -> Int
    fails ChangeError {
  spec had = (old @floor).block_height(column, row)
  spec is_valid = had is not none and -(1 << 31) <= height < 1 << 31
  spec is_near = is_within_retry_radius((old @pose).center, column, row)

  // It alters just that block, and says what was there.
  claim if succeeds { had == result and @floor.block_height(column, row) == height }
  claim every other_column: Int {
    every other_row: Int {
      (other_column == column and other_row == row)
        or @floor.block_height(other_column, other_row)
          == (old @floor).block_height(other_column, other_row)
    }
  }

  claim if fails or had == height { identical(self, old self) }

  // The toy doesn't move, or use any energy. The claims on Walker say that it's still safe.
  claim identical(self, Walker { ..old self, floor: @floor, limbs: @limbs, search: @search })
  claim every leg: Leg {
    (before, after) = ((old @limbs)[Int(leg)], @limbs[Int(leg)])
    after.foot == before.foot and after.is_planted() == before.is_planted()
  }

  // Apart from a bad block or height, nothing is refused that the toy could ignore.
  claim (fails :no_such_block) == (had is none)
  claim (fails :height_out_of_range) == (had is not none and not is_valid)
  claim if is_valid
      and (had == height or (old self).can_ignore(Change { column, row, height: i32(height) })) {
    succeeds
  }

  // A new height nearby gives the tries back, until the body has waited for 5,000 ticks.
  claim @search.waited() == (old @search).waited()
  claim every leg: Leg {
    @search.tries_by(leg)
      == if succeeds and had != height and is_near and @search.waited() < 5000 {
        0
      } else {
        (old @search).tries_by(leg)
      }
  }

  // No change puts off a halt for ever.
  claim @search.budget() == (old @search).budget() and @legs_down() == (old self).legs_down()
  claim @height_to_settle() == (old self).height_to_settle()
    and @work_left() <= (old self).work_left()

  claim never panics
  claim terminates

  was = @floor.block_height(column, row) else fail :no_such_block
  change = Change { column, row, height: i32.of(height) else fail :height_out_of_range }
  if height == was { return was }
  if change.meets_disk(@pose.center, body_radius) { fail :body_in_the_way }

  var limbs = @limbs
  for index, leg in Leg.all {
    invariant every other: Leg {
      (before, after) = (@limbs[Int(other)], limbs[Int(other)])
      Int(other) >= index
        or (after.is_sound(change.made_to(@floor), @pose, other)
          and after.has_same_foot_and_no_more_work(before, @pose))
    }

    limbs[index] = @limbs[index].after_change(change, @floor, @pose, leg)
  }

  @limbs = limbs
  change.apply(edit @floor)
  if change.middle().minus(@pose.center.flat()).is_within(retry_radius) {
    @search.give_tries_back()
  }

  was
}

// Runs the toy for one tick. Before it halts, it puts down any lifted feet and settles its body. A
// halt only lasts while its reasons do, so another command can lead the walker away.
pub fn Walker.tick(edit self, command: Command) -> Frame {
  spec before = (old @pose).body()
  spec after = body_at(result.center, result.heading)
  spec ahead = steered(Body { ..before, z: after.z }, command, old @gait)
  spec prints_before = footprints(old @limbs)
  spec has_advanced = after != Body { ..before, z: after.z }
  spec has_lifted = any index in 0..6 {
    prints_before[index] is not none and result.footprints[index] is none
  }

  spec price = result.cost.travel + result.cost.climbing + result.cost.steps + result.cost.reflexes

  // The toy never tips over. The center of weight is at least 5 mm inside the planted feet.
  claim surrounds(result.footprints, result.center)

  // A planted foot doesn't move, even in the tick in which it's released.
  claim every leg: Leg {
    if prints_before[Int(leg)] is some(place) { result.joints[Int(leg)].foot == place }
  }

  // A footprint is where its foot is, on top of a block.
  claim every leg: Leg {
    if result.footprints[Int(leg)] is some(place) {
      place == result.joints[Int(leg)].foot and is_on_block(@floor, place)
    }
  }

  // The activities say which legs began the tick planted, and which made a new footprint.
  claim every leg: Leg {
    (activity, was_down) = (result.activities[Int(leg)], prints_before[Int(leg)] is not none)
    (activity == :planted) == was_down
      and (activity == :touching_down) == (not was_down and result.footprints[Int(leg)] is not none)
  }

  // Each hip is in its place, and each foot is within reach, so no leg is overstretched.
  claim every leg: Leg {
    joints = result.joints[Int(leg)]
    is_hip(after, leg, joints.hip)
      and can_reach(after, leg, joints.foot)
      and can_span(joints.hip, joints.foot)
  }

  // Neither a foot nor the body is inside a block.
  claim every leg: Leg { is_outside_blocks(@floor, result.joints[Int(leg)].foot) }
  claim is_body_clear(@floor, after)

  // The body only goes where it's steered, and nothing moves faster than its motors can.
  claim if has_advanced { after == ahead }
  claim 0 <= after.heading < 360_000 and (after.z - before.z).abs() <= 250
  claim every leg: Leg {
    is_within_a_pace((old @limbs)[Int(leg)].foot, result.joints[Int(leg)].foot)
  }

  // A tick's strength goes by what's left in the spring when it begins.
  claim result.strength == (old self).tick_strength_by_rule()

  // The motors have the strength for what they do. Legs lift last, so they can help to raise the
  // body.
  claim if has_lifted or after != before {
    result.footprints.count(place => place is not none) * result.strength >= 100
  }

  claim if after.z > before.z { result.activities.count(is_bearing) * result.strength >= 120 }

  // On six feet, it does go on, unless that would overstretch a leg or meet a block.
  claim if not prints_before.has(none) and (old self).is_free(command, ahead) { has_advanced }

  // It never marks time for ever. proved.stet shows that this can't go on.
  claim has_advanced or result.halt is not none or @is_further_on_than(old self)

  // A walker that's told to stop, too weak or run down goes no farther and lifts no leg.
  claim if not (old self).is_ready_to_go(command) { not has_advanced and not has_lifted }
  claim if (old self).is_run_down_by_rule() { after.z <= before.z }

  // It halts exactly when it's at rest on six feet and has a reason to, and it gives every reason.
  claim (result.halt is not none)
    == (not prints_before.has(none)
      and after.z == before.z
      and (old self).has_reason_to_halt(command, ahead))
  claim if result.halt is some(halt) {
    halt.has_reason() and @is_explained_by(halt, command, ahead)
  }

  // A halted walker doesn't change at all, so the same command gets the same halt again.
  claim if result.halt is not none {
    not result.footprints.has(none) and identical(self, old self)
  }

  // A leg's tries are the steps that it has begun at full stretch since the body last advanced, or
  // a changed block gave them back.
  claim every leg: Leg {
    is_trying = prints_before[Int(leg)] is some(place)
      and result.footprints[Int(leg)] is none
      and not can_reach(ahead, leg, place)
    @search.tries_by(leg)
      == if has_advanced { 0 } else { (old @search).tries_by(leg) + Int(is_trying) }
  }

  // The cost is what the frames show.
  claim is_travel_cost(result.cost.travel, before, after)
  claim result.cost.climbing == 10 * max(after.z - before.z, 0)
  claim @meter.has_charged(old @meter, result.cost, result.activities, result.footprints)

  // The spring is never overdrawn, and its books balance. No tick winds it, and a halt is free.
  claim result.energy_left == @spring?.left and @spring?.size == (old @spring)?.size
  claim if old @spring is some(was) {
    result.energy_left is some(left) and left == was.left - price and 0 <= left <= was.left
  }

  claim if result.halt is not none { result.cost == Cost {} }

  // The next tick starts from what this frame shows, on the same floor.
  claim result.footprints == footprints(@limbs) and after == @pose.body() and result.gait == @gait
  claim every leg: Leg { result.joints[Int(leg)].foot == @limbs[Int(leg)].foot }
  claim identical(@floor, old @floor) and @strength == old @strength

  claim never panics
  claim never allocates
  claim terminates

  (start, strength) = (@pose, @tick_strength())
  was_standing = @legs_down() == leg_count
  activities = @move_feet()
  is_settling = @follow_ground()
  reasons = @walk(command, activities)
  if reasons is none { @adapt_gait(activities) }
  cost = @pay(start, activities)
  halt = if was_standing and not is_settling { reasons } else { none }
  @frame(activities, halt, strength, cost)
}
