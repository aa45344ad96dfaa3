import ./tests/support/floors { cliff_rig, level_square_rig }
import ./tests/support/rig { forward }

test "at a cliff, orders that change on every tick still end in a halt" {
  var rig = cliff_rig()
  waiting = rig.run(forward, 500)
  orders = [
    Order { command: forward, strength: 35 },
    Order { command: Command { speed: 80 }, strength: 20 },
    Order { command: forward, strength: 100 },
    Order { command: forward, strength: 35, spring_action: :fit(500_000) },
    Order { command: forward, strength: 35, spring_action: :wind(-1) },
    Order { command: forward, strength: 35, spring_action: :remove },
  ]

  frame = tick_until_it_advances_or_halts(edit rig.walker, orders)
  expect frame.halt is not none and frame.center == waiting.center
}

test "at a cliff, a block that changes before every tick still lets the toy halt" {
  var rig = cliff_rig()
  waiting = rig.run(forward, 500)
  orders = [-400_000, -500_000].map(height => Order {
    command: forward,
    strength: 35,
    change: ChangeRequest { column: 16, row: 20, height },
  })

  frame = tick_until_it_advances_or_halts(edit rig.walker, orders)
  expect frame.halt is some(halt) and halt.has_no_foothold.has(true)
  expect frame.center == waiting.center
}

test "at a cliff, mending the floor starts a search, unless the toy has stopped trying" {
  var rig = cliff_rig()
  var change = ChangeRequest { column: 16, row: 20, height: -500_000 }, searches = 0
  loop {
    while rig.walker.tick(forward).halt is none {}
    searches += 1
    change.height -= 1
    (frame, is_changed) = tick_and_mend(edit rig.walker, forward, change)
    expect is_changed and searches < 10
    if rig.walker.tick(forward).halt is none { continue }

    expect frame.halt?.has_stopped_trying == true and searches > 1
    return
  }
}

test "a run-down toy comes to rest, under commands that change on every tick" {
  var rig = level_square_rig()
  rig.walker.fit_spring(500_000)
  while not rig.is_run_down() { _ = rig.run(forward, 1) }
  expect rig.latest().footprints.has(none)

  frame = tick_until_it_rests(edit rig.walker, [(forward, none), (Command { turn: 100 }, none)])
  expect frame.halt is some(halt) and halt.is_run_down and frame.center == rig.latest().center
}
