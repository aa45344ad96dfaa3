// Runs with legs that step as soon as they're due, and returns the ticks on which each one did.
fn step_times(edit rhythm: Rhythm, gait: Gait, ticks: Int, stuck: Leg? = none) -> List<List<Int>> {
  var times = List.filled(leg_count, List<Int>())
  for now in 0..ticks {
    rhythm.tick(gait, leg => stuck == leg)
    for leg in Leg.all {
      if rhythm.is_due(leg) {
        rhythm.restart(leg)
        times[Int(leg)].push(now)
      }
    }
  }

  times
}

// How many ticks after the left rear leg each leg steps.
table delays(gait: Gait) -> [Int; leg_count] {
  :tripod => [0, 24, 0, 24, 0, 24]
  :ripple => [48, 24, 0, 36, 60, 12]
  :wave   => [48, 24, 0, 72, 96, 120]
}

fn expect_to_settle(counters: [Int; leg_count], gait: Gait) {
  var rhythm = Rhythm { counters }
  cycle = gait.cycle_ticks()
  _ = step_times(edit rhythm, gait, 3 * cycle)
  times = step_times(edit rhythm, gait, 3 * cycle)
  for index, delay in delays(gait) {
    // A step can fall on either side of a tick.
    lateness = times[index][0] - times[Int(Leg.left_rear)][0] - delay
    expect (lateness + 1).floor_mod(cycle) <= 2
    expect (times[index][1] - times[index][0] - cycle).abs() <= 1
  }
}

test "any start settles into the gait within three cycles" (starts: [u16; leg_count], gait: Gait) {
  var counters = [0; leg_count]
  for index, start in starts { counters[index] = Int(start) * 97 % period }
  expect_to_settle(counters, gait)
}

test "counters that are exactly opposed still settle" {
  expect_to_settle([0; leg_count], each(Gait.all))
}

test "a leg that can't land brings every other counter to a stop" {
  var rhythm = Rhythm()
  gait = each(Gait.all)
  _ = step_times(edit rhythm, gait, 400, stuck: :left_front)
  expect step_times(edit rhythm, gait, 400, stuck: :left_front).all(times => times.is_empty())
  expect step_times(edit rhythm, gait, 400).all(times => times.size >= 2)
}
