// The ways of walking.

// A leg has this long in the air, whatever the gait. Slower gaits take more turns to move all six.
pub const swing_ticks = 24

pub table Gait | turns: Int | legs_down: Int {
  tripod       | 2          | 3
  ripple       | 3          | 4
  wave         | 6          | 5
}

// How long it takes for every leg to step once, if none is held up.
pub fn Gait.cycle_ticks(self) -> Int { @turns * swing_ticks }
