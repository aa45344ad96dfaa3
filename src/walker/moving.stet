// Moving the feet and the body through a tick, and finding what stops the body.
part of windup

// How high the body rides above its footholds, on average.
const ride_height = 60 * mm

// How far the body can rise or sink in one tick.
const climb_speed = mm / 4

fn Walker.move_feet(edit self) -> [Activity; leg_count] {
  claim never panics
  claim identical(@floor, old @floor)
  claim every leg: Leg {
    is_one_tick_on((old @limbs)[Int(leg)], @limbs[Int(leg)], result[Int(leg)])
  }

  // A foot lands, or else each one that's in the air gets on with its step.
  claim @legs_down() > (old self).legs_down()
    or @legs_down() == 6
    or (@legs_down() == (old self).legs_down()
      and level_of(@limbs) == level_of(old @limbs)
      and @work_left() < (old self).work_left())
  claim result.count(is_bearing) == @legs_down()
  claim if (old self).legs_down() == leg_count { identical(self, old self) and is_standing(result) }

  var activities = [Activity.planted; leg_count]
  for index, leg in Leg.all {
    // Each leg only changes its own limb and activity.
    invariant every other in 0..leg_count {
      (was, now) = ((old @limbs)[other], @limbs[other])
      if other < index { is_one_tick_on(was, now, activities[other]) } else { now == was }
    }

    activities[index] = @limbs[index].tick(@floor, @pose, leg)
  }

  activities
}

// Raises or lowers the body toward its ride height, and returns whether it moved.
fn Walker.follow_ground(edit self) -> Bool {
  claim never panics
  claim result or identical(self, old self)
  claim @limbs == old @limbs and identical(@floor, old @floor)
  claim @pose.body() == Body { ..(old @pose).body(), z: @pose.center.z }
  claim result == (@pose.center.z != (old @pose).center.z)
  claim (@pose.center.z - (old @pose).center.z).abs() <= 250
  claim if result {
    @legs_down() * @tick_strength_by_rule() >= 100
      and @height_to_settle() < (old self).height_to_settle()
  }

  claim if @pose.center.z > (old @pose).center.z {
    @legs_down() * @tick_strength_by_rule() >= 120 and not @is_run_down_by_rule()
  }

  rise = (riding_level(@limbs) - @pose.center.z).clamp(-climb_speed, climb_speed)
  if rise > 0 and (@is_run_down() or not can_raise(@legs_down(), @tick_strength())) { return false }
  rise != 0 and @move_body(@pose.at_height(@pose.center.z + rise))
}

// Moves the body on if it can, and lifts the legs that are due, unless there's a reason to halt.
fn Walker.walk(edit self, command: Command, activities: [Activity; leg_count]) -> Halt? {
  spec goal = steered((old @pose).body(), command, old @gait)

  claim never panics
  claim if (old self).legs_down() == 6 and (old self).is_free(command, goal) { @pose != old @pose }
  claim (result is not none) == (old self).has_reason_to_halt(command, goal)
  claim if result is some(halt) {
    halt.has_reason() and @is_explained_by(halt, command, goal) and identical(self, old self)
  }

  claim every leg: Leg {
    @search.tries_by(leg)
      == if @pose != old @pose {
        0
      } else {
        (old @search).tries_by(leg)
          + Int(is_new_try((old @limbs)[Int(leg)], @limbs[Int(leg)], leg, goal))
      }
  }

  // While the body waits, no leg lifts for free, and on six feet no tick is free either.
  claim @pose != old @pose
    or @search.budget() < (old @search).budget()
    or (@search.budget() == (old @search).budget()
      and @limbs == old @limbs
      and not (result is none and is_standing(activities) and @legs_down() == 6))
  claim only_lifts(old @limbs, @limbs, activities) and identical(@floor, old @floor)
  claim @pose == old @pose or (@pose.body() == goal and goal != (old @pose).body())
  claim if @pose != old @pose or @limbs != old @limbs {
    @legs_down() * @tick_strength_by_rule() >= 100
  }

  refusal = Halt {
    is_told_to_stop: command == Command {},
    is_too_weak: not can_walk(@strength),
    is_run_down: @is_run_down(),
  }

  if refusal.has_reason() { return refusal }

  motion = Motion(command, @gait)
  ahead = @pose.advanced(motion.distance, motion.angle)
  proof steering_moves(@pose.body(), command, @gait)
  prove every leg: Leg { @is_far_if_holding_back(leg, ahead) } by {
    foothold = @limbs[Int(leg)].foothold
    if is_near_home(@pose.body(), leg, foothold) {
      steering_is_gentle(@pose.body(), command, @gait, leg, foothold)
    }
  }

  if @move_body(ahead) {
    @search = Search()
  } else {
    obstacles = @obstacles(ahead)
    if obstacles.has_reason() { return obstacles }
    @search.wait()
  }

  if @search.is_time_to_stop_trying() {
    @use_last_tries(motion, ahead, activities)
  } else {
    @step_in_rhythm(motion, ahead, activities)
  }

  none
}

// What keeps the body from a pose, leaving out anything that more steps might cure.
fn Walker.obstacles(self, ahead: Pose) -> Halt {
  proved require @is_within_one_move_of(ahead)
  claim never panics
  claim not result.is_told_to_stop and not result.is_too_weak and not result.is_run_down
  claim result.is_body_blocked == not is_body_clear(@floor, ahead.body())
  claim every leg: Leg {
    result.has_no_foothold[Int(leg)] == @has_no_foothold(leg, ahead.body())
  }

  claim result.has_stopped_trying == (result.has_no_foothold.has(true) and @search.waited() >= 5000)

  has_no_foothold = for_each_leg(leg => @search.is_exhausted(leg) and @holds_back(leg, ahead))
  Halt {
    is_body_blocked: not is_disk_clear(@floor, ahead.center, body_radius),
    has_no_foothold,
    has_stopped_trying: @search.is_time_to_stop_trying() and has_no_foothold.has(true),
  }
}

fn Walker.holds_back(self, leg: Leg, ahead: Pose) -> Bool {
  proved require @is_within_one_move_of(ahead)
  claim never panics

  not ahead.reaches(leg, @limbs[Int(leg)].foothold)
}

// Moves the body if that's safe, and returns whether it did. Nothing else moves it. The legs that
// are down could carry it when the others lifted, but they may have weakened since.
fn Walker.move_body(edit self, pose: Pose) -> Bool {
  proved require @is_within_one_move_of(pose)
  claim never panics
  claim if result { @pose == pose } else { identical(self, old self) }
  claim if result { @legs_down() * @tick_strength_by_rule() >= 100 }
  claim if @legs_down() == 6
      and @tick_strength_by_rule() >= 20
      and is_body_clear(@floor, pose.body())
      and every leg: Leg { can_reach(pose.body(), leg, @limbs[Int(leg)].foothold) } {
    result
  }

  // A planted leg fits wherever its foothold is in reach.
  prove every leg: Leg {
    limb = @limbs[Int(leg)]
    @legs_down() < 6 or limb.fits(pose.body(), leg) == can_reach(pose.body(), leg, limb.foothold)
  }

  spec is_within_reach = every leg: Leg { @limbs[Int(leg)].fits(pose.body(), leg) }
  prove if is_within_reach { is_in_order(footprints(@limbs), pose.center) } by {
    feet_are_in_order(footprints(@limbs), pose.center, pose.heading)
  }

  is_safe = can_carry(@legs_down(), @tick_strength())
    and Leg.all.all(leg => @limbs[Int(leg)].allows(pose, leg))
    and is_balanced(footprints(@limbs), pose.center)
    and is_disk_clear(@floor, pose.center, body_radius)

  if is_safe { @pose = pose }
  is_safe
}

fn riding_level(limbs: [Limb; leg_count]) -> Int {
  proved require every limb in limbs { limb.level.abs() <= 1 << 31 }
  claim result == level_of(limbs)
  claim never panics

  limbs.sum(limb => limb.level).floor_div(leg_count) + ride_height
}
