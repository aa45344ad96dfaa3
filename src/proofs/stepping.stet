// Why a step always ends. A foot only tries each pace once on its way out, and nothing can stop it
// on its way back, since it can rise as high as it was before.
part of stepping

spec fn Limb.can_go_back(self, floor: Floor) -> Bool {
  swing = @swing else return true
  swing.can_go_back(@foot, @foothold, floor)
}

spec fn Swing.can_go_back(self, foot: Point, foothold: Point, floor: Floor) -> Bool {
  @paces_taken >= 0
    and @paces_wanted >= max(0, @paces_taken - 1)
    and foot.x == foothold.x + @paces_taken * @pace.x
    and foot.y == foothold.y + @paces_taken * @pace.y
    and foot.z <= @lift_height
    and every count in 0..@paces_taken {
      is_pace_open(floor, foothold, @pace, count, @way_back_height())
    }
}

spec fn Swing.way_back_height(self) -> Int { max(@lift_height, @obstacle_height) }

spec fn Swing.is_sound(
  self,
  foot: Point,
  foothold: Point,
  floor: Floor,
  pose: Pose,
  leg: Leg,
) -> Bool {
  @can_go_back(foot, foothold, floor)
    and is_outside_blocks(floor, foot)
    and can_reach(pose.body(), leg, foot)
    and @way_back_height() <= pose.center.z - 15_000
    and squared(@pace.x, @pace.y) < 4001 * 4001
}

// At this height, no block is at the start of a pace, or at its other two corners.
spec fn is_pace_open(floor: Floor, foothold: Point, pace: Vector, count: Int, z: Int) -> Bool {
  opaque

  (x, y) = (foothold.x + count * pace.x, foothold.y + count * pace.y)
  is_open(floor, x, y, z) and is_open(floor, x + pace.x, y, z) and is_open(floor, x, y + pace.y, z)
}

// This falls in every tick of a step, while the body stays at one height. Each weight is larger
// than all that the terms after it can rise by.
pub spec fn Limb.work_left(self, body_z: Int) -> Int {
  swing = @swing else return 0
  swing.work_left(@foot.z, body_z)
}

spec fn Swing.work_left(self, foot_z: Int, body_z: Int) -> Int {
  drop = body_z - foot_z
  @paces_wanted * 1_000_000
    + if @paces_taken == @paces_wanted {
      105_001 - drop
    } else {
      (@paces_wanted - @paces_taken).abs() * 400_000 + 2 * drop + Int(foot_z == @lift_height)
    }
}

proof fn pace_is_short(x: Int, y: Int, length: Int, paces: Int) {
  require length >= 0, squared(x, y) < (length + 1) * (length + 1)
  require paces >= 1, length <= paces * 4000
  claim squared(x / paces, y / paces) < 4001 * 4001

  quotient_is_shorter(x, paces)
  quotient_is_shorter(y, paces)
}

proof fn quotient_is_shorter(x: Int, paces: Int) {
  require paces >= 1
  claim (x / paces) * (x / paces) * (paces * paces) <= x * x
}
