test "a search goes straight across the leg's reach, and then farther and farther to each side" {
  var search = Search(), targets = List<Vector>()
  (foothold, home) = (Vector { x: -40_000, y: 0 }, Vector { x: 0, y: 0 })
  while not search.is_exhausted(:left_front) {
    targets.push(search.next_target(:left_front, foothold, home))
  }

  expect targets.size == 7 and targets[0] == Vector { x: 36_000, y: 0 }
  for index in [1, 3, 5] {
    (left, right) = (targets[index], targets[index + 1])
    expect left.y > 0 and right == Vector { ..left, y: -left.y }
    expect left.x < targets[index - 1].x
  }
}

test "the rhythm can keep the body waiting for 5,000 ticks" {
  var search = Search()
  for _ in 0..5000 {
    expect not search.is_time_to_stop_trying()
    search.wait()
  }

  expect search.is_time_to_stop_trying()
}

test "tries come back until the body has waited for 5,000 ticks, and the wait goes on" {
  var search = Search()
  waited = each(0, 4999, 5000)
  for _ in 0..waited { search.wait() }
  for leg in Leg.all {
    for _ in 0..7 {
      _ = search.next_target(leg, Vector { x: -40_000, y: 0 }, Vector { x: 0, y: 0 })
    }
  }

  search.give_tries_back()
  expect search.tries == [if waited < 5000 { 0 } else { 7 }; leg_count]
  expect search.ticks_waited == waited
}
