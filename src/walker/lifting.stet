// Choosing which legs lift, where they step to, and the gait for the next tick.
part of windup

// Once it's time to stop trying, the rhythm pauses, and only the legs that hold it back step.
// They soon free it or run out of places to try.
fn Walker.start_steps(edit self, motion: Motion, ahead: Pose, activities: [Activity; leg_count]) {
  proved require @is_next_to(ahead) and motion.is_small()
  proved require every leg: Leg {
    @is_far_if_holding_back(leg, ahead) and not @has_no_foothold(leg, ahead.body())
  }

  claim never panics
  claim only_lifts(old @limbs, @limbs, activities)
  claim every leg: Leg {
    @search.tries_by(leg)
      == (old @search).tries_by(leg)
        + Int(is_new_try((old @limbs)[Int(leg)], @limbs[Int(leg)], leg, ahead.body()))
  }

  claim @limbs == old @limbs or @legs_down() * @tick_strength_by_rule() >= 100
  claim @search.budget() <= (old @search).budget()

  // Without the rhythm, every step uses up a try, and a leg that holds the body back takes one.
  claim if (old @search).is_time_to_stop_trying() {
    @search.budget() < (old @search).budget() or @limbs == old @limbs
  }

  claim if (old @search).is_time_to_stop_trying()
      and is_standing(activities)
      and (old self).legs_down() == 6
      and @tick_strength_by_rule() >= 20 {
    @search.budget() < (old @search).budget()
      or every leg: Leg { can_reach(ahead.body(), leg, @limbs[Int(leg)].foothold) }
  }

  is_in_rhythm = not @search.is_time_to_stop_trying()
  if is_in_rhythm {
    @rhythm.tick(@gait, leg => not @limbs[Int(leg)].is_planted())
  }

  spec start = self
  for index, leg in Leg.all {
    invariant only_lifts(start.limbs, @limbs, activities)
    invariant @limbs == start.limbs or @legs_down() * @tick_strength_by_rule() >= 100
    invariant every other: Leg {
      (was, now) = (start.limbs[Int(other)], @limbs[Int(other)])
      now.foothold == was.foothold
        and (Int(other) < index or now == was)
        and @search.tries_by(other)
          == start.search.tries_by(other) + Int(is_new_try(was, now, other, ahead.body()))
    }

    invariant @search.budget() <= start.search.budget()
      and @search.is_time_to_stop_trying() != is_in_rhythm
    invariant is_in_rhythm or @search.budget() < start.search.budget() or @limbs == start.limbs
    invariant if not is_in_rhythm
        and is_standing(activities)
        and start.legs_down() == 6
        and @tick_strength_by_rule() >= 20
        and @search.budget() == start.search.budget() {
      every other: Leg {
        Int(other) >= index or can_reach(ahead.body(), other, @limbs[Int(other)].foothold)
      }
    }

    is_due = if is_in_rhythm { @rhythm.is_due(leg) } else { @holds_back(leg, ahead) }

    // A foot that has just touched down stays for this tick, so that its footprint is shown.
    if not (is_due and activities[Int(leg)] == :planted and @can_lift(leg)) { continue }

    if is_in_rhythm { @rhythm.restart(leg) }
    @start_step(leg, motion, ahead)
  }
}

// A leg that holds the body back searches, and any other takes an ordinary stride.
fn Walker.start_step(edit self, leg: Leg, motion: Motion, ahead: Pose) {
  spec was = (old @limbs)[Int(leg)]
  spec is_search = not can_reach(ahead.body(), leg, was.foothold)

  proved require @is_next_to(ahead) and motion.is_small() and @is_spare(leg)
  proved require @is_far_if_holding_back(leg, ahead) and not @has_no_foothold(leg, ahead.body())
  claim every other: Leg {
    other == leg or @limbs[Int(other)] == (old @limbs)[Int(other)]
  }

  claim @limbs[Int(leg)].foot == was.foot and @limbs[Int(leg)].foothold == was.foothold
  claim if @limbs[Int(leg)].is_planted() {
    not is_search and @limbs == old @limbs
  } else {
    @legs_down() == (old self).legs_down() - 1
  }

  claim every other: Leg {
    @search.tries_by(other) == (old @search).tries_by(other) + Int(other == leg and is_search)
  }

  claim @search.is_time_to_stop_trying() == (old @search).is_time_to_stop_trying()
  claim @search.budget()
    == (old @search).budget() - Int(is_search and @search.is_time_to_stop_trying())
  claim never panics

  target = if @holds_back(leg, ahead) {
    @search.next_target(leg, @limbs[Int(leg)].foothold.flat(), @pose.home(leg))
  } else {
    steering.step_target(@pose, leg, motion, @gait)
  }

  @limbs[Int(leg)].lift(@pose, target)
}

fn Walker.can_lift(self, leg: Leg) -> Bool {
  claim never panics
  claim if result {
    @is_spare(leg) and (@legs_down() - 1) * @tick_strength_by_rule() >= 100
  }

  claim if @legs_down() == 6 and @tick_strength_by_rule() >= 20 { result }

  var remaining = footprints(@limbs)
  remaining[Int(leg)] = none
  proof feet_are_in_order(remaining, @pose.center, @pose.heading)
  @limbs[Int(leg)].is_planted()
    and can_carry(@legs_down() - 1, @tick_strength())
    and is_balanced(remaining, @pose.center)
}

fn Walker.adapt_gait(edit self, activities: [Activity; leg_count]) {
  claim never panics

  is_laboring =
    riding_level(@limbs) > @pose.center.z and not can_raise(@legs_down(), @tick_strength())
  @strain = next_strain(@strain, activities, is_laboring)
  @gait = next_gait(@gait, @strain, @tick_strength())
}
