// Choosing which legs lift, where they step to, and the gait for the next tick.
part of windup

// Runs the rhythm for a tick, and lifts each leg that's due and can be spared.
fn Walker.step_in_rhythm(
  edit self,
  motion: Motion,
  ahead: Pose,
  activities: [Activity; leg_count],
) {
  proved require not @search.is_time_to_stop_trying()
  proved require @is_within_one_move_of(ahead) and motion.is_small()
  proved require every leg: Leg { @can_step_toward(ahead, leg) }
  claim never panics
  claim @has_only_started_steps(old self, ahead, activities)
  claim @search.budget() == (old @search).budget()

  @rhythm.tick(@gait, leg => not @limbs[Int(leg)].is_planted())

  spec start = self
  for index, leg in Leg.all {
    invariant @has_only_started_steps(start, ahead, activities) and @is_untouched_from(index, start)

    if @rhythm.is_due(leg) and @can_lift(leg, activities[Int(leg)]) {
      @rhythm.restart(leg)
      @start_step(leg, motion, ahead)
    }
  }
}

// Once it's time to stop trying, the rhythm pauses, and only the legs that hold the body back step.
// They soon free it or run out of places to try.
fn Walker.use_last_tries(
  edit self,
  motion: Motion,
  ahead: Pose,
  activities: [Activity; leg_count],
) {
  spec can_any_lift = is_standing(activities)
    and (old self).legs_down() == 6
    and (old self).tick_strength_by_rule() >= 20

  proved require @search.is_time_to_stop_trying()
  proved require @is_within_one_move_of(ahead) and motion.is_small()
  proved require every leg: Leg { @can_step_toward(ahead, leg) }
  claim never panics
  claim @has_only_started_steps(old self, ahead, activities)

  // Every step uses up a try, and a leg that holds the body back takes one.
  claim @search.budget() <= (old @search).budget()
  claim @search.budget() < (old @search).budget() or @limbs == old @limbs
  claim if can_any_lift and @search.budget() == (old @search).budget() {
    every leg: Leg { can_reach(ahead.body(), leg, @limbs[Int(leg)].foothold) }
  }

  spec start = self
  for index, leg in Leg.all {
    invariant @has_only_started_steps(start, ahead, activities) and @is_untouched_from(index, start)
    invariant @search.is_time_to_stop_trying() and @search.budget() <= start.search.budget()
    invariant @search.budget() < start.search.budget() or @limbs == start.limbs
    invariant if can_any_lift and @search.budget() == start.search.budget() {
      every other: Leg {
        Int(other) >= index or can_reach(ahead.body(), other, @limbs[Int(other)].foothold)
      }
    }

    if @holds_back(leg, ahead) and @can_lift(leg, activities[Int(leg)]) {
      @start_step(leg, motion, ahead)

      // A search's step is never too short to take, and it has used up a try.
      prove not @limbs[Int(leg)].is_planted() and @search.budget() < start.search.budget()
    }
  }
}

// A leg that holds the body back searches, and any other takes an ordinary stride.
fn Walker.start_step(edit self, leg: Leg, motion: Motion, ahead: Pose) {
  spec was = (old @limbs)[Int(leg)]
  spec is_search = not can_reach(ahead.body(), leg, was.foothold)

  proved require @is_within_one_move_of(ahead) and motion.is_small() and @is_spare(leg)
  proved require @can_step_toward(ahead, leg)
  claim every other: Leg {
    other == leg or @limbs[Int(other)] == (old @limbs)[Int(other)]
  }

  claim @limbs[Int(leg)].foot == was.foot and @limbs[Int(leg)].foothold == was.foothold
  claim if @limbs[Int(leg)].is_planted() {
    not is_search and @limbs == old @limbs
  } else {
    @legs_down() == (old self).legs_down() - 1
  }

  claim every other: Leg {
    @search.tries_by(other) == (old @search).tries_by(other) + Int(other == leg and is_search)
  }

  claim @search.is_time_to_stop_trying() == (old @search).is_time_to_stop_trying()
  claim @search.budget()
    == (old @search).budget() - Int(is_search and @search.is_time_to_stop_trying())
  claim never panics

  target = if @holds_back(leg, ahead) {
    @search.next_target(leg, @limbs[Int(leg)].foothold.flat(), @pose.home(leg))
  } else {
    steering.step_target(@pose, leg, motion, @gait)
  }

  @limbs[Int(leg)].lift(@pose, target)
}

fn Walker.can_lift(self, leg: Leg, activity: Activity) -> Bool {
  claim never panics
  claim if result {
    @is_spare(leg) and (@legs_down() - 1) * @tick_strength_by_rule() >= 100
  }

  claim if result { activity == :planted }
  claim if activity == :planted and @legs_down() == 6 and @tick_strength_by_rule() >= 20 { result }

  // A foot that has just touched down stays for this tick, so that its footprint is shown.
  if activity != :planted { return false }

  var remaining = footprints(@limbs)
  remaining[Int(leg)] = none
  proof feet_are_in_order(remaining, @pose.center, @pose.heading)
  @limbs[Int(leg)].is_planted()
    and can_carry(@legs_down() - 1, @tick_strength())
    and is_balanced(remaining, @pose.center)
}

fn Walker.adapt_gait(edit self, activities: [Activity; leg_count]) {
  claim never panics

  is_laboring =
    riding_level(@limbs) > @pose.center.z and not can_raise(@legs_down(), @tick_strength())
  @strain = next_strain(@strain, activities, is_laboring)
  @gait = next_gait(@gait, @strain, @tick_strength())
}
