// What a change to a block does to a leg. A lifted foot has to keep a way back to ground that it
// can stand on, so that its step still ends.
part of stepping

// A lifted foot's way back along its own line: the ground where it ends, how many paces away that
// is, and the least height that clears the blocks in between.
data WayBack { foothold: Point, paces: Int, obstacle_height: Int }

// The leg as it would be after a block has been given a new height. It fails if the leg can't allow
// that.
pub fn Limb.after_change(self, change: Change, floor: Floor, pose: Pose, leg: Leg) -> Limb
    fails ChangeError {
  spec changed = change.made_to(floor)

  proved require @is_sound(floor, pose, leg) and floor.is_in_range() and change.is_on(floor)
  claim if succeeds {
    result.is_sound(changed, pose, leg) and result.has_same_foot_and_no_more_work(self, pose)
  }

  claim if @is_sound(changed, pose, leg) { succeeds }
  claim not (fails :no_such_block) and not (fails :height_out_of_range)
  claim never panics
  claim terminates

  ground = change.height_at(floor, @foot.flat())
  swing = @swing else {
    if ground != @foot.z { fail :under_a_foot }
    return self
  }

  if ground is some(top) and top > @foot.z { fail :foot_in_the_way }
  way = @find_way_back(swing, change, floor, pose, leg) else fail :strands_a_foot
  Limb { ..self, foothold: way.foothold, swing: swing.with_way_back(way) }
}

// The same step, as if it had begun where the way back ends.
fn Swing.with_way_back(self, way: WayBack) -> Swing {
  proved require 0 <= way.paces <= @paces_taken and @paces_wanted >= 0
  claim never panics

  paces_lost = @paces_taken - way.paces
  Swing {
    ..self,
    paces_taken: way.paces,
    paces_wanted: max(@paces_wanted - paces_lost, 0),
    obstacle_height: way.obstacle_height,
  }
}

// Retraces a lifted foot's paces on the changed floor, as far as it could get, and returns the way
// to the farthest ground that it could stand on.
fn Limb.find_way_back(
  self,
  swing: Swing,
  change: Change,
  floor: Floor,
  pose: Pose,
  leg: Leg,
) -> WayBack? {
  spec changed = change.made_to(floor)

  proved require @is_sound(floor, pose, leg) and floor.is_in_range() and change.is_on(floor)
  proved require @swing == swing and is_outside_blocks(changed, @foot)
  claim if result is some(way) { way.is_open_to(@foot, swing, changed, pose, leg) }
  claim if @is_sound(changed, pose, leg) { result is not none }
  claim never panics
  claim terminates

  var found: WayBack? = none
  var place = @foot.flat(), height = @foot.z
  for paces in 0..=swing.paces_taken {
    // The foot can go back so many paces, to this place, at this height.
    invariant @foot.z <= height <= highest_reach(pose)
    invariant place.x == @foot.x - paces * swing.pace.x
      and place.y == @foot.y - paces * swing.pace.y
    invariant is_open(changed, place.x, place.y, height)

    // That place is within its reach, and no block is in the way of any pace to it.
    invariant can_reach(pose.body(), leg, place.at_height(@foot.z))
    invariant every count in 0..paces {
      is_pace_open(changed, place.at_height(0), swing.pace, count, height)
    }

    invariant if found is some(way) { way.is_open_to(@foot, swing, changed, pose, leg) }

    // A way back that's still good is followed to its end.
    invariant if @is_sound(changed, pose, leg) { height <= swing.way_back_height() }

    if change.height_at(floor, place) is some(top) and top >= lowest_reach(pose) {
      found = WayBack { foothold: place.at_height(top), paces, obstacle_height: height }
    }

    if paces == swing.paces_taken { break }
    next = place.minus(swing.pace)
    proof pace_back_is_possible(
      self,
      swing,
      swing.paces_taken - paces,
      place,
      next,
      changed,
      pose,
      leg,
    )

    spec lower = height
    height = height_to_clear(change, floor, next, swing.pace, height)
    proof way_grows_by_a_pace(changed, place, next, swing.pace, paces, lower, height)
    if height > highest_reach(pose) { break }
    place = next
  }

  found
}

// The least height, from z up, at which a foot could go back over a pace to its start.
fn height_to_clear(change: Change, floor: Floor, start: Vector, pace: Vector, z: Int) -> Int {
  proved require change.is_on(floor)
    and is_in_range(Body { x: start.x, y: start.y, z: 0, heading: 0 })
  proved require pace.x.abs() <= 4001 and pace.y.abs() <= 4001
  claim result >= z and is_pace_open(change.made_to(floor), start.at_height(0), pace, 0, result)
  claim every other: Int {
    if other >= z and is_pace_open(change.made_to(floor), start.at_height(0), pace, 0, other) {
      other >= result
    }
  }

  claim never panics

  end = start.plus(pace)
  top_of_start = change.height_at(floor, start) else z
  top_along_x = change.height_at(floor, Vector { ..start, x: end.x }) else z
  top_along_y = change.height_at(floor, Vector { ..start, y: end.y }) else z
  max(max(z, top_of_start), max(top_along_x, top_along_y))
}
