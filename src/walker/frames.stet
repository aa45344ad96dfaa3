// Showing the walker as a `Frame`.
part of windup

fn Walker.frame(
  self,
  activities: [Activity; leg_count],
  halt: Halt?,
  strength: Strength,
  cost: Cost,
) -> Frame {
  claim never panics
  claim result.center == @pose.center
    and result.heading == @pose.heading
    and result.gait == @gait
    and result.activities == activities
    and result.footprints == footprints(@limbs)
    and result.halt == halt
    and result.strength == strength
    and result.cost == cost
    and result.energy_left == @spring?.left
  claim result.footprints.count(place => place is not none) == @legs_down()
  claim every leg: Leg { @is_shown_by(result.joints[Int(leg)], leg) }

  Frame {
    center: @pose.center,
    heading: @pose.heading,
    gait: @gait,
    joints: for_each_leg(leg => @joints(leg)),
    footprints: footprints(@limbs),
    activities,
    halt,
    strength,
    cost,
    energy_left: @spring?.left,
  }
}

fn Walker.joints(self, leg: Leg) -> Joints {
  claim never panics
  claim @is_shown_by(result, leg)

  hip = @pose.hip(leg)
  foot = @limbs[Int(leg)].foot
  proof reach_is_within_span(@pose.body(), leg, hip, foot)
  Joints { hip, knee: knee(hip, foot), foot }
}

fn footprints(limbs: [Limb; leg_count]) -> Footprints {
  claim every index, limb in limbs { result[index] == limb.footprint() }

  for_each_leg(leg => limbs[Int(leg)].footprint())
}

fn Walker.legs_down(self) -> Int { @limbs.count(limb => limb.is_planted()) }
