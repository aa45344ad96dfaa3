// Why the way back that's found after a change is as good as the one that a step began with.
part of stepping

// The foot is where it was, and its step has no more left to do.
pub spec fn Limb.has_same_foot_and_no_more_work(self, was: Limb, pose: Pose) -> Bool {
  @foot == was.foot
    and @level == was.level
    and @is_planted() == was.is_planted()
    and @work_left(pose.center.z) <= was.work_left(pose.center.z)
}

// The foot could go back this way within its reach, meet no block, and stand at the end.
spec fn WayBack.is_open_to(
  self,
  foot: Point,
  swing: Swing,
  floor: Floor,
  pose: Pose,
  leg: Leg,
) -> Bool {
  0 <= @paces <= swing.paces_taken
    and foot.x == @foothold.x + @paces * swing.pace.x
    and foot.y == @foothold.y + @paces * swing.pace.y
    and is_on_block(floor, @foothold)
    and can_reach(pose.body(), leg, @foothold)
    and @obstacle_height <= pose.center.z - 15_000
    and every count in 0..@paces {
      is_pace_open(floor, @foothold, swing.pace, count, @obstacle_height)
    }
}

// From a place that's some paces into a step, the next one back is within reach. If the leg is
// sound on this floor, that pace is open too.
proof fn pace_back_is_possible(
  limb: Limb,
  swing: Swing,
  paces: Int,
  place: Vector,
  next: Vector,
  floor: Floor,
  pose: Pose,
  leg: Leg,
) {
  require limb.swing == swing, 1 <= paces <= swing.paces_taken
  require place.x == limb.foothold.x + paces * swing.pace.x, next.x == place.x - swing.pace.x
  require place.y == limb.foothold.y + paces * swing.pace.y, next.y == place.y - swing.pace.y
  require can_reach(pose.body(), leg, limb.foothold),
    can_reach(pose.body(), leg, place.at_height(limb.foot.z))
  claim can_reach(pose.body(), leg, next.at_height(limb.foot.z))
  claim if limb.is_sound(floor, pose, leg) {
    is_pace_open(floor, next.at_height(0), swing.pace, 0, swing.way_back_height())
  }

  (from, to) = (place.at_height(limb.foot.z), next.at_height(limb.foot.z))
  reach_is_convex(pose.body(), leg, limb.foothold, from, to, paces)
  prove if limb.is_sound(floor, pose, leg) {
    is_pace_open(floor, limb.foothold, swing.pace, paces - 1, swing.way_back_height())
  }
}

// A way back that starts one pace earlier is open if that pace is, and the rest were.
proof fn way_grows_by_a_pace(
  floor: Floor,
  place: Vector,
  next: Vector,
  pace: Vector,
  paces: Int,
  z: Int,
  higher: Int,
) {
  require place.x == next.x + pace.x, place.y == next.y + pace.y, z <= higher
  require is_pace_open(floor, next.at_height(0), pace, 0, higher)
  require every count in 0..paces { is_pace_open(floor, place.at_height(0), pace, count, z) }
  claim every count in 0..paces + 1 { is_pace_open(floor, next.at_height(0), pace, count, higher) }

  prove every count in 1..paces + 1 { is_pace_open(floor, next.at_height(0), pace, count, higher) }
}
