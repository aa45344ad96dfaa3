// Terms that only the claims on the walker's private helpers use. Nothing that a caller is promised
// names them.
part of windup

spec fn is_one_tick_on(was: Limb, now: Limb, activity: Activity) -> Bool {
  (not was.is_planted() or now == was)
    and is_within_a_pace(was.foot, now.foot)
    and (activity == :planted) == was.is_planted()
    and (activity == :touching_down) == (now.is_planted() and not was.is_planted())
}

// No foot has moved, and the only legs that have changed were planted all through the tick.
spec fn only_lifts(
  was: [Limb; leg_count],
  now: [Limb; leg_count],
  activities: [Activity; leg_count],
) -> Bool {
  every index in 0..leg_count {
    now[index] == was[index]
      or (now[index].foot == was[index].foot
        and was[index].is_planted()
        and not now[index].is_planted()
        and activities[index] == :planted)
  }
}

spec fn is_new_try(was: Limb, now: Limb, leg: Leg, ahead: Body) -> Bool {
  was.is_planted() and not now.is_planted() and not can_reach(ahead, leg, was.foothold)
}

// Legs have only lifted, each that lifted at full stretch has used a try, and the rest can carry
// the body.
spec fn Walker.has_only_started_steps(
  self,
  was: Walker,
  ahead: Pose,
  activities: [Activity; leg_count],
) -> Bool {
  only_lifts(was.limbs, @limbs, activities)
    and (@limbs == was.limbs or @legs_down() * @tick_strength_by_rule() >= 100)
    and every leg: Leg {
      (before, after) = (was.limbs[Int(leg)], @limbs[Int(leg)])
      after.foothold == before.foothold
        and @tries_by(leg) == was.tries_by(leg) + Int(is_new_try(before, after, leg, ahead.body()))
    }
}

// The legs from this index on are as they were.
spec fn Walker.is_untouched_from(self, index: Int, was: Walker) -> Bool {
  every leg: Leg { Int(leg) < index or @limbs[Int(leg)] == was.limbs[Int(leg)] }
}

// If the leg holds the body back, it has a try left, and that step is long enough to take.
spec fn Walker.can_step_toward(self, ahead: Pose, leg: Leg) -> Bool {
  @is_far_if_holding_back(leg, ahead) and not @has_no_foothold(leg, ahead.body())
}

spec fn Walker.is_far_if_holding_back(self, leg: Leg, ahead: Pose) -> Bool {
  foothold = @limbs[Int(leg)].foothold
  can_reach(ahead.body(), leg, foothold) or not is_near_home(@pose.body(), leg, foothold)
}

spec fn Walker.is_shown_by(self, joints: Joints, leg: Leg) -> Bool {
  joints.foot == @limbs[Int(leg)].foot
    and is_hip(@pose.body(), leg, joints.hip)
    and can_span(joints.hip, joints.foot)
}

spec fn is_standing(activities: [Activity; leg_count]) -> Bool {
  every leg: Leg { activities[Int(leg)] == :planted }
}

spec fn Walker.is_within_one_move_of(self, pose: Pose) -> Bool {
  is_center_within_one_move(@pose.body(), pose.body())
}

spec fn Walker.is_spare(self, leg: Leg) -> Bool {
  var remaining = footprints(@limbs)
  remaining[Int(leg)] = none
  @limbs[Int(leg)].is_planted() and surrounds(remaining, @pose.center)
}
