// Paying for a tick, and what the spring leaves the motors able to do.
part of windup

// Works out the cost of a tick that began at a pose, and takes it from the spring.
fn Walker.pay(edit self, start: Pose, activities: [Activity; leg_count]) -> Cost {
  spec prints = footprints(old @limbs)
  spec is_idle = (old @pose).body() == Body { ..start.body(), z: (old @pose).center.z }
    and (old @pose).center.z <= start.center.z
    and every leg: Leg { not is_lift(activities[Int(leg)], prints[Int(leg)]) }

  proved require is_one_move(start.body(), @pose.body())
  proved require is_idle or not @is_run_down_by_rule()
  claim never panics
  claim @meter.has_charged(old @meter, result, activities, prints)
  claim is_travel_cost(result.travel, start.body(), @pose.body())
  claim result.climbing == 10 * max(@pose.center.z - start.center.z, 0)
  claim @spring?.size == (old @spring)?.size
  claim if old @spring is some(was) {
    @spring is some(now)
      and now.left == was.left - (result.travel + result.climbing + result.steps + result.reflexes)
      and now.left <= was.left
  }

  claim if is_idle and is_standing(activities) { result == Cost {} and identical(self, old self) }

  cost = @meter.charge(start, @pose, activities, footprints(@limbs))
  if edit @spring is some(fitted) { fitted.pay(cost.total()) }
  cost
}

// The spring is only drawn on at the end of a tick, so these two hold steady until then.
fn Walker.tick_strength(self) -> Strength {
  claim result == @tick_strength_by_rule()
  claim never panics

  fitted = @spring else return @strength
  fitted.strength(@strength)
}

fn Walker.is_run_down(self) -> Bool {
  claim result == @is_run_down_by_rule()
  claim never panics

  @spring is some(fitted) and fitted.is_run_down(@strength)
}
