// The terms that the claims on the walker's helpers use, and the measure of its progress.
part of windup

internal spec fn Walker.body(self) -> Body { @pose.body() }

internal spec fn Walker.tries_by(self, leg: Leg) -> Int { @search.tries_by(leg) }

// What the rules say that `tick_strength` and `is_run_down` should be, in the next tick.
spec fn Walker.tick_strength_by_rule(self) -> Int { tick_strength_with(@strength, @spring) }
internal spec fn Walker.is_run_down_by_rule(self) -> Bool { is_run_down_with(@strength, @spring) }

// What's left to happen before the body must advance, or the walker halt: ticks to wait and
// lines to try, feet to land, height to settle, and the rest of each step.
internal spec fn Walker.countdown(self) -> (Int, Int, Int, Int) {
  (@search.budget(), 6 - @legs_down(), @height_to_settle(), @work_left())
}

// One of those numbers has fallen, and none before it has risen.
spec fn Walker.is_further_on_than(self, was: Walker) -> Bool {
  if @search.budget() != was.search.budget() { return @search.budget() < was.search.budget() }
  if @legs_down() != was.legs_down() { return @legs_down() > was.legs_down() }
  if @height_to_settle() != was.height_to_settle() {
    return @height_to_settle() < was.height_to_settle()
  }

  @work_left() < was.work_left()
}

spec fn Walker.height_to_settle(self) -> Int { (level_of(@limbs) - @pose.center.z).abs() }

spec fn level_of(limbs: [Limb; leg_count]) -> Int {
  opaque

  limbs.sum(limb => limb.level).floor_div(6) + ride_height
}

spec fn Walker.work_left(self) -> Int {
  claim result >= 0

  total_work(@limbs, @pose.center.z)
}

spec fn total_work(limbs: [Limb; leg_count], body_z: Int) -> Int {
  opaque

  limbs.sum(limb => limb.work_left(body_z))
}

spec fn is_one_tick_on(was: Limb, now: Limb, activity: Activity) -> Bool {
  (not was.is_planted() or now == was)
    and is_within_a_pace(was.foot, now.foot)
    and (activity == :planted) == was.is_planted()
    and (activity == :touching_down) == (now.is_planted() and not was.is_planted())
}

// No foot has moved, and the only legs that have changed were planted all through the tick.
spec fn only_lifts(
  was: [Limb; leg_count],
  now: [Limb; leg_count],
  activities: [Activity; leg_count],
) -> Bool {
  every index in 0..leg_count {
    now[index] == was[index]
      or (now[index].foot == was[index].foot
        and was[index].is_planted()
        and not now[index].is_planted()
        and activities[index] == :planted)
  }
}

spec fn is_new_try(was: Limb, now: Limb, leg: Leg, ahead: Body) -> Bool {
  was.is_planted() and not now.is_planted() and not can_reach(ahead, leg, was.foothold)
}

spec fn Walker.is_far_if_holding_back(self, leg: Leg, ahead: Pose) -> Bool {
  foothold = @limbs[Int(leg)].foothold
  can_reach(ahead.body(), leg, foothold) or not is_near_home(@pose.body(), leg, foothold)
}

spec fn Walker.is_shown_by(self, joints: Joints, leg: Leg) -> Bool {
  joints.foot == @limbs[Int(leg)].foot
    and is_hip(@pose.body(), leg, joints.hip)
    and can_span(joints.hip, joints.foot)
}

spec fn is_standing(activities: [Activity; leg_count]) -> Bool {
  every leg: Leg { activities[Int(leg)] == :planted }
}

spec fn Walker.is_next_to(self, pose: Pose) -> Bool {
  is_close(@pose.body(), pose.center.x, pose.center.y, 1250)
    and (pose.center.z - @pose.center.z).abs() <= 250
}

spec fn Walker.is_spare(self, leg: Leg) -> Bool {
  var remaining = footprints(@limbs)
  remaining[Int(leg)] = none
  @limbs[Int(leg)].is_planted() and surrounds(remaining, @pose.center)
}
