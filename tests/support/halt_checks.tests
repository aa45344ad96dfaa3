// Checks that the toy halts when it should, and for the right reasons.
import windup { Command, Frame, Halt, Leg, Walker }
import ./frames { has_advanced, has_lifted, legs_down, outline_ahead, overreach, rounding }
import ./ground { Ground, block_of }

pub data HaltChecker {
  tries: [Tries; 6] = [Tries {}; 6],
  // This leaves out halts. The body can't have waited for more ticks than this.
  ticks_since_advance: Int = 0,
}

// How many times a leg has lifted at full stretch since the body last advanced, or the leg got its
// tries back. A foot that's within rounding of the edge of its reach may or may not have been at
// full stretch.
pub data Tries { at_least: Int = 0, at_most: Int = 0 }

// A halt gives all of the reasons that apply, and no others. A toy that stands on six feet only
// stays where it is for one of them, or for a leg that's at full stretch.
pub fn HaltChecker.check(
  self,
  walker: Walker,
  ground: Ground,
  before: Frame,
  after: Frame,
  command: Command,
  is_run_down: Bool,
) {
  refusal = Halt {
    is_told_to_stop: command.speed == 0 and command.turn == 0,
    is_too_weak: walker.strength < 20,
    is_run_down,
  }

  expect not is_run_down or after.center.z <= before.center.z

  is_at_rest = legs_down(before) == 6 and after.center.z == before.center.z
  expect after.halt is none or (is_at_rest and after.joints == before.joints)
  if refusal != Halt {} {
    expect not has_advanced(before, after)
      and not Leg.all.any(leg => has_lifted(before, after, leg))
    expect not is_at_rest or after.halt == refusal
    return
  }

  if not is_at_rest or has_advanced(before, after) { return }

  halt = after.halt else Halt {}
  expect after.halt != Halt {} and not halt.is_told_to_stop and not halt.is_too_weak
  expect not halt.is_run_down

  ahead = outline_ahead(before, command)
  clearance = ground.clearance(ahead.center(before.center.z))
  expect if halt.is_body_blocked { clearance < rounding } else { clearance > -rounding }

  overreaches = Leg.all.map(leg => overreach(ahead, before, leg))
  expect halt.is_body_blocked or overreaches.any(excess => excess > -rounding)
  for index, excess in overreaches {
    if halt.has_no_foothold[index] {
      expect excess > -rounding and @tries[index].at_most >= 7
    } else {
      expect excess < rounding or @tries[index].at_least < 7
    }
  }

  expect halt.has_stopped_trying
    == (halt.has_no_foothold.has(true) and ignores_changes(walker, after, command))
}

// Whether a halted toy would halt in just the same way, after the block under its center had been
// lowered and put back.
fn ignores_changes(walker: Walker, halted: Frame, command: Command) -> Bool {
  var probe = copy walker
  (column, row) = block_of(halted.center)
  was = probe.set_block_height(column, row, -(1 << 31))
  _ = probe.set_block_height(column, row, was)
  probe.tick(command) == halted
}

pub fn HaltChecker.count_tries(edit self, before: Frame, after: Frame, command: Command) {
  if has_advanced(before, after) {
    @tries = [Tries {}; 6]
    @ticks_since_advance = 0
    return
  }

  @ticks_since_advance += Int(after.halt is none)
  for leg in Leg.all {
    if not has_lifted(before, after, leg) { continue }
    excess = overreach(outline_ahead(before, command), before, leg)
    @tries[Int(leg)].at_least += Int(excess >= rounding)
    @tries[Int(leg)].at_most += Int(excess > -rounding)
  }
}

// Frames don't show exactly which ticks were spent waiting, so after many it may be too late.
pub fn HaltChecker.give_tries_back(edit self) {
  for edit tries in @tries {
    tries.at_least = 0
    if @ticks_since_advance < 5000 { tries.at_most = 0 }
  }
}
