// The terms that the claims in windup.stet and proved.stet use for a walker. They're part of what's
// promised, so read them with those claims, and with `footprints` and `legs_down` in frames.stet.
// Terms that only the helpers' claims use are in src/proofs/walker.stet.
part of windup

internal spec fn Walker.body(self) -> Body { @pose.body() }

internal spec fn Walker.tries_by(self, leg: Leg) -> Int { @search.tries_by(leg) }

// What the rules say that `tick_strength` and `is_run_down` should be, in the next tick.
spec fn Walker.tick_strength_by_rule(self) -> Int { tick_strength_with(@strength, @spring) }
internal spec fn Walker.is_run_down_by_rule(self) -> Bool { is_run_down_with(@strength, @spring) }

// The leg is down before any lifts, which is when the body rises.
spec fn is_bearing(activity: Activity) -> Bool { activity is :planted | :touching_down }

// It's told to go, strong enough and not run down, so only the floor can stop it.
spec fn Walker.is_ready_to_go(self, command: Command) -> Bool {
  not is_stop(command) and @strength >= 20 and not @is_run_down_by_rule()
}

// It's ready, and the move ahead would neither meet a block nor overstretch a leg.
spec fn Walker.is_free(self, command: Command, ahead: Body) -> Bool {
  @is_ready_to_go(command)
    and is_body_clear(@floor, ahead)
    and every leg: Leg { can_reach(ahead, leg, @limbs[Int(leg)].foothold) }
}

// The leg has tried seven steps, and the body still can't go on without overstretching it.
spec fn Walker.has_no_foothold(self, leg: Leg, ahead: Body) -> Bool {
  @search.tries_by(leg) >= 7 and not can_reach(ahead, leg, @limbs[Int(leg)].foothold)
}

spec fn Walker.has_reason_to_halt(self, command: Command, ahead: Body) -> Bool {
  not @is_ready_to_go(command)
    or not is_body_clear(@floor, ahead)
    or any leg: Leg { @has_no_foothold(leg, ahead) }
}

// The halt gives every reason that applies, and no other.
spec fn Walker.is_explained_by(self, halt: Halt, command: Command, ahead: Body) -> Bool {
  is_ready = @is_ready_to_go(command)
  halt.is_told_to_stop == is_stop(command)
    and halt.is_too_weak == (@strength < 20)
    and halt.is_run_down == @is_run_down_by_rule()
    and halt.is_body_blocked == (is_ready and not is_body_clear(@floor, ahead))
    and every leg: Leg {
      halt.has_no_foothold[Int(leg)] == (is_ready and @has_no_foothold(leg, ahead))
    }
    and halt.has_stopped_trying == (halt.has_no_foothold.has(true) and @search.waited() >= 5000)
}

// On the changed floor, the body would be clear, each foot would be on or above the ground, and
// each lifted foot could go back to its foothold.
spec fn Walker.can_ignore(self, change: Change) -> Bool {
  change.is_on(@floor) and is_body_clear(change.made_to(@floor), @pose.body()) and every leg: Leg {
    @limbs[Int(leg)].is_sound(change.made_to(@floor), @pose, leg)
  }
}

// What's left to happen before the body must advance, or the walker halt: ticks to wait and
// lines to try, feet to land, height to settle, and the rest of each step.
internal spec fn Walker.countdown(self) -> (Int, Int, Int, Int) {
  (@search.budget(), 6 - @legs_down(), @height_to_settle(), @work_left())
}

// One of those numbers has fallen, and none before it has risen.
spec fn Walker.is_further_on_than(self, was: Walker) -> Bool {
  if @search.budget() != was.search.budget() { return @search.budget() < was.search.budget() }
  if @legs_down() != was.legs_down() { return @legs_down() > was.legs_down() }
  if @height_to_settle() != was.height_to_settle() {
    return @height_to_settle() < was.height_to_settle()
  }

  @work_left() < was.work_left()
}

spec fn Walker.height_to_settle(self) -> Int { (level_of(@limbs) - @pose.center.z).abs() }

spec fn level_of(limbs: [Limb; leg_count]) -> Int {
  opaque

  limbs.sum(limb => limb.level).floor_div(6) + ride_height
}

spec fn Walker.work_left(self) -> Int {
  claim result >= 0

  total_work(@limbs, @pose.center.z)
}

spec fn total_work(limbs: [Limb; leg_count], body_z: Int) -> Int {
  opaque

  limbs.sum(limb => limb.work_left(body_z))
}
