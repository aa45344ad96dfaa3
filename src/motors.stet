// The motors are weak, so the planted legs have to share the body's weight.
import ./body { leg_count }

// What one leg can carry, as a percentage of the toy's weight.
pub type Strength = Int where 0 <= it <= 100

// Three of these legs can carry the body, but it takes four to raise it.
pub const standard_strength: Strength = 35

// Six legs can raise whatever five can carry, so a toy that can walk can also climb.
const carrying_load = 100
const raising_load = 120

pub fn can_carry(legs: Int, strength: Strength) -> Bool { legs * strength >= carrying_load }
pub fn can_raise(legs: Int, strength: Strength) -> Bool { legs * strength >= raising_load }

// To walk at all, the toy has to be able to lift one leg.
pub fn can_walk(strength: Strength) -> Bool { can_carry(leg_count - 1, strength) }
