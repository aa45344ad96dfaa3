// Rules that take more than one tick to state.
import ./src/rules { is_within_retry_radius, stays_run_down }
import ./windup { Command, Frame, Leg, Strength, Walker }

pub type SpringAction = fit(Int) | wind(Int) | remove

// A change to a block, as a caller asks for it. It may be one that's refused.
pub data ChangeRequest { column: Int, row: Int, height: Int }

pub data Order {
  command: Command,
  strength: Strength,
  spring_action: SpringAction? = none,
  change: ChangeRequest? = none,
}

// The walker never marks time for ever. Whatever state it's in, and whatever orders it's given over
// and over, it comes to halt, or to be somewhere else than in the first frame.
pub fn tick_until_it_advances_or_halts(edit walker: Walker, orders: [Order]) -> Frame {
  require not orders.is_empty()
  claim terminates

  first = obey(edit walker, orders[0])
  var next = 0
  loop {
    invariant walker.body().x == first.center.x
      and walker.body().y == first.center.y
      and walker.body().heading == first.heading
    decreases (
      walker.countdown().0,
      walker.countdown().1,
      walker.countdown().2,
      walker.countdown().3,
    )

    next = (next + 1) % orders.size
    frame = obey(edit walker, orders[next])
    has_advanced = frame.center.flat() != first.center.flat() or frame.heading != first.heading
    if has_advanced or frame.halt is not none { return frame }
  }
}

// A toy that's run down, and is left unwound, comes to rest on six feet and says why, whatever
// commands it's given and whatever blocks are set, over and over.
pub fn tick_until_it_rests(edit walker: Walker, turns: [(Command, ChangeRequest?)]) -> Frame {
  require not turns.is_empty()
  proved require walker.is_run_down_by_rule()
  claim terminates
  claim result.halt is some(halt) and halt.is_run_down and not result.footprints.has(none)

  var next = 0
  loop {
    // It stays run down, so it never advances, and each tick that isn't a halt counts down.
    invariant walker.is_run_down_by_rule()
    decreases (
      walker.countdown().0,
      walker.countdown().1,
      walker.countdown().2,
      walker.countdown().3,
    )

    spec spring = walker.spring
    (command, change) = turns[next]
    try_change(edit walker, change)
    frame = walker.tick(command)
    proof stays_run_down(walker.strength, spring, walker.spring)
    if frame.halt is not none { return frame }
    next = (next + 1) % turns.size
  }
}

// A halt that names a leg tells the caller whether it's worth mending the floor. After a tick, this
// sets a block, and returns the frame and whether the block got a new height.
pub fn tick_and_mend(
  edit walker: Walker,
  command: Command,
  change: ChangeRequest,
) -> (Frame, Bool) {
  spec is_new_ground_nearby =
    result.1 and is_within_retry_radius(result.0.center, change.column, change.row)

  claim every leg: Leg {
    if result.0.halt is some(halt) and halt.has_no_foothold[Int(leg)] {
      if halt.has_stopped_trying {
        walker.tries_by(leg) == 7
      } else {
        not is_new_ground_nearby or walker.tries_by(leg) == 0
      }
    }
  }

  frame = walker.tick(command)
  was = walker.set_block_height(change.column, change.row, change.height) catch _ { change.height }
  (frame, was != change.height)
}

inline fn obey(edit walker: Walker, order: Order) -> Frame {
  walker.strength = order.strength
  if order.spring_action is some(action) {
    act_on_spring(edit walker, action) catch _ {}
  }

  try_change(edit walker, order.change)
  walker.tick(order.command)
}

inline fn try_change(edit walker: Walker, wanted: ChangeRequest?) {
  change = wanted else return
  _ = walker.set_block_height(change.column, change.row, change.height) catch _ { return }
}

inline fn act_on_spring(edit walker: Walker, action: SpringAction) {
  match action {
    :fit(size) => walker.fit_spring(size)
    :wind(amount) => _ = walker.wind(amount)
    :remove => walker.remove_spring()
  }
}
