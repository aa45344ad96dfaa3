// The spring that a walker can be fitted with.
import ./motors { Strength, can_walk }
import ./rules { is_run_down_with, tick_strength_with }

const min_size = 500_000
const max_size = 1_000_000_000_000

// A toy stops with less than this left. It covers one more tick, and the reflexes of all the steps
// that have then begun, so the feet can always be put down.
const reserve = 250_000

// How much energy it holds when it's fully wound, and how much is left.
pub type Spring { pub readonly size: Int, pub readonly left: Int }
  claim min_size <= @size <= max_size and 0 <= @left <= @size

pub type SpringError = too_small | too_large | negative_amount | no_spring

SpringError is Shown {
  fn text(self) -> Text {
    match self {
      :too_small => "a spring's size must be at least {min_size.with_commas()}"
      :too_large => "a spring's size must be at most {max_size.with_commas()}"
      :negative_amount => "a spring can't be wound by a negative amount"
      :no_spring => "there's no spring to wind"
    }
  }
}

// A new spring is fully wound.
pub fn Spring.new(size: Int) -> Spring fails SpringError {
  claim succeeds == (500_000 <= size <= 1_000_000_000_000)
  claim if succeeds { result.size == size and result.left == size }

  if size < min_size { fail :too_small }
  if size > max_size { fail :too_large }
  Spring { size, left: size }
}

// Returns how much went in.
pub fn Spring.wind(edit self, amount: Int) -> Int fails SpringError {
  if amount < 0 { fail :negative_amount }

  added = min(amount, @size - @left)
  @left += added
  added
}

// Over the spring's last quarter, the motors fade to half of the strength that the caller set.
pub fn Spring.strength(self, set_strength: Strength) -> Strength {
  claim result == tick_strength_with(set_strength, self)
  claim never panics

  if 4 * @left >= @size { return set_strength }
  set_strength * (@size + 4 * @left) / (2 * @size)
}

pub fn Spring.is_run_down(self, set_strength: Strength) -> Bool {
  claim result == is_run_down_with(set_strength, self)

  // What's left unused is under 250,000, or under (40 - set strength) / (4 * set strength) of it.
  claim result
    == (@left < 250_000
      or (set_strength >= 20 and 4 * set_strength * @left < (40 - set_strength) * @size))
  claim never panics

  @left < reserve or (can_walk(set_strength) and not can_walk(@strength(set_strength)))
}

pub fn Spring.pay(edit self, cost: Int) {
  proved require 0 <= cost <= @left

  @left -= cost
}
