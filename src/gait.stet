// The ways of walking, and how the foot switches and the motors choose among them.
import ./motors { Strength, can_carry }
import ./stepping { Activity }

// A leg has this long in the air, whatever the gait. Slower gaits take more turns to move all six.
pub const swing_ticks = 24

pub table Gait | turns: Int | legs_down: Int {
  tripod       | 2          | 3
  ripple       | 3          | 4
  wave         | 6          | 5
}

// How long it takes for every leg to step once, if none is held up.
pub fn Gait.cycle_ticks(self) -> Int { @turns * swing_ticks }

// Strain measures how hard the going has been lately. It's capped, so that the toy gets over any
// rough patch within five cycles.
const max_strain = 60
pub type Strain = Int where 0 <= it <= max_strain

table strain_change(activity: Activity) -> Int {
  :planted or :swinging             => 0
  :lifting_higher or :feeling_lower => 1
  :touching_down                    => -2
}

// is_laboring says that the body needs to rise, and the planted legs can't raise it.
pub fn next_strain(strain: Strain, activities: [Activity], is_laboring: Bool) -> Strain {
  (strain + activities.sum(strain_change) + Int(is_laboring)).clamp(0, max_strain)
}

// The fastest gait that suits the strain, and that keeps enough legs down to carry the body.
pub fn next_gait(current: Gait, strain: Strain, strength: Strength) -> Gait {
  // It takes less strain to stay in a slower gait than to enter it, so that the toy doesn't dither.
  tripod_limit = if current == :tripod { 12 } else { 2 }
  ripple_limit = if current == :wave { 30 } else { 48 }

  if strain < tripod_limit and can_carry(Gait.tripod.legs_down, strength) { return :tripod }
  if strain < ripple_limit and can_carry(Gait.ripple.legs_down, strength) { return :ripple }
  :wave
}
