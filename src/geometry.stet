// Points, vectors and angles, all in integers, so that a walk repeats exactly on any machine.
//
// Seen from above, x runs to the right, y runs up the page, and angles grow counterclockwise from
// the x axis. z is the height.
part proofs/geometry

// Lengths are in micrometers, and angles in thousandths of a degree.
pub const mm = 1000
pub const degree = 1000
pub const full_turn = 360 * degree

pub data Vector { x: Int, y: Int }
pub data Point { x: Int, y: Int, z: Int }

pub fn Vector.plus(self, other: Vector) -> Vector { Vector { x: @x + other.x, y: @y + other.y } }
pub fn Vector.minus(self, other: Vector) -> Vector { Vector { x: @x - other.x, y: @y - other.y } }

// Products are worked out in 128 bits, so a method only overflows if its answer doesn't fit.
pub fn Vector.dot(self, other: Vector) -> Int {
  proof product_is_small(@x, other.x)
  Int(i128(@x) * other.x + i128(@y) * other.y)
}

// Positive if other points to the left of this vector, and negative if it points to the right.
pub fn Vector.cross(self, other: Vector) -> Int {
  proof product_is_small(@x, other.y)
  proof product_is_small(@y, other.x)
  Int(i128(@x) * other.y - i128(@y) * other.x)
}

// Rounds down.
pub fn Vector.length(self) -> Int {
  require @y * @y <= Int.max_value() * Int.max_value() - @x * @x  // The answer fits in an Int.
  claim result >= 0 and result * result <= @x * @x + @y * @y < (result + 1) * (result + 1)
  claim never panics

  square = i128(@x) * @x + i128(@y) * @y
  var low = 0, high = Int.max_value()
  while low < high {
    // The answer is from low to high.
    invariant 0 <= low <= high and low * low <= square < (high + 1) * (high + 1)
    decreases high - low

    middle = high - (high - low) / 2
    if i128(middle) * middle <= square { low = middle } else { high = middle - 1 }
  }

  low
}

// A quicker `length`, for a tick to use.
pub fn short_length(vector: Vector) -> Int {
  proved require vector.x.abs() <= 1 << 21 and vector.y.abs() <= 1 << 21
  claim result >= 0
    and result * result <= vector.x * vector.x + vector.y * vector.y < (result + 1) * (result + 1)
  claim never panics

  vector.dot(vector).isqrt()
}

pub fn Vector.is_within(self, radius: Int) -> Bool {
  claim result == (radius >= 0 and @x * @x + @y * @y <= radius * radius)
  claim never panics

  // This subtracts, since the sum of two squares can overflow even 128 bits.
  radius >= 0 and i128(@y) * @y <= i128(radius) * radius - i128(@x) * @x
}

// Rounds toward 0, so that left and right are treated alike.
pub fn Vector.scaled(self, numerator: Int, denominator: Int) -> Vector {
  require denominator > 0

  Vector { x: Int(i128(@x) * numerator / denominator), y: Int(i128(@y) * numerator / denominator) }
}

pub fn Vector.at_height(self, z: Int) -> Point { Point { x: @x, y: @y, z } }

// The point as it's seen from above.
pub fn Point.flat(self) -> Vector { Vector { x: @x, y: @y } }

// An angle that's ready to turn vectors by.
pub type Rotation { cosine: Int, sine: Int }
  claim @cosine.abs() <= sine_scale and @sine.abs() <= sine_scale

pub spec fn Rotation.is_by(self, angle: Int) -> Bool {
  @cosine == cosine_of(angle) and @sine == sine_of(angle)
}

// The table's values, times 2^20.
pub spec fn sine_of(angle: Int) -> Int {
  opaque

  claim result.abs() <= 1 << 20

  sine(angle.floor_mod(360_000))
}

pub spec fn cosine_of(angle: Int) -> Int { sine_of(angle + 90_000) }

pub fn Rotation.new(angle: Int) -> Rotation {
  claim result.is_by(angle.floor_mod(360_000))

  within_turn = angle.floor_mod(full_turn)
  Rotation { cosine: sine((within_turn + 90 * degree) % full_turn), sine: sine(within_turn) }
}

pub fn Rotation.turn(self, vector: Vector) -> Vector {
  proved require vector.x.abs() <= 400_000 and vector.y.abs() <= 400_000
  claim result.x == (vector.x * @cosine - vector.y * @sine + (1 << 19)).floor_div(1 << 20)
  claim result.y == (vector.x * @sine + vector.y * @cosine + (1 << 19)).floor_div(1 << 20)
  claim result.x.abs() <= 800_000 and result.y.abs() <= 800_000
  claim never panics

  // The products don't overflow.
  proof product_is_bounded(vector.x, @cosine, 400_000, sine_scale)
  proof product_is_bounded(vector.x, @sine, 400_000, sine_scale)
  Vector {
    x: unscaled(vector.x * @cosine - vector.y * @sine),
    y: unscaled(vector.x * @sine + vector.y * @cosine),
  }
}

const sine_scale = 1 << 20

// Rounds to the nearest. A slow walker only goes a few micrometers in a tick, so rounding toward 0
// would cost it much of its speed.
fn unscaled(product: Int) -> Int { (product + sine_scale / 2).floor_div(sine_scale) }

// The sine of each whole degree. Floats are only used here, at build time.
const sines: List<Int> = List.filled_by(361, degrees => {
  (F64(degrees).to_radians().sin() * F64(sine_scale)).round().to_int() else panic("it's finite")
})

fn sine(angle: Int) -> Int {
  require 0 <= angle < full_turn
  claim result.abs() <= sine_scale
  claim never panics

  below = sines[angle / degree]
  above = sines[angle / degree + 1]
  below + (above - below) * (angle % degree) / degree
}
