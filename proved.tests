import ./tests/rig { Rig, forward }

test "at a cliff, orders that change on every tick still end in a halt" {
  var rig = Rig((column, _) => if column >= 16 { -500 } else { 0 })
  waiting = rig.run(forward, 500)
  orders = [
    Order { command: forward, strength: 35 },
    Order { command: Command { speed: 80 }, strength: 20 },
    Order { command: forward, strength: 100 },
  ]

  frame = tick_until_it_advances_or_halts(edit rig.walker, orders)
  expect frame.halt is not none and frame.center == waiting.center
}
