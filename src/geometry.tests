import big { Integer }

const east = Vector { x: 100 * mm, y: 0 }
const north = Vector { x: 0, y: 100 * mm }

expect east.cross(north) > 0 and north.cross(east) < 0
expect Vector { x: -3, y: 4 }.length() == 5
expect Vector { x: 3, y: 4 }.is_within(5) and not Vector { x: 1, y: 5 }.is_within(5)
expect not Vector { x: 3, y: 4 }.is_within(-5)

fn product(a: Int, b: Int) -> Integer { Integer.from_int(a).mul_int(b) }

// A number of any size, and not just one that's small or near a limit.
data Drawn { bits: Int, shift: u8 }

fn Drawn.value(self) -> Int { @bits >> (@shift % 64) }

test "a vector's arithmetic is exact whenever its answer fits" (drawn: [Drawn; 3], nudge: i8) {
  (x, y, n) = (drawn[0].value(), drawn[1].value(), drawn[2].value())
  vector = Vector { x, y }
  square = product(x, x).add(product(y, y))
  expect vector.is_within(n) == (n >= 0 and square.compare(product(n, n)) <= 0)

  if square.compare(product(Int.max_value(), Int.max_value())) <= 0 {
    expect Integer.from_int(vector.length()).magnitude == square.magnitude.sqrt()
  }

  // The products in these are large, but can nearly cancel.
  for other in [Vector { x: x +% nudge, y }, Vector { x: y +% nudge, y: 0 -% x }] {
    dot = product(x, other.x).add(product(y, other.y)).to_int()
    cross = product(x, other.y).sub(product(y, other.x)).to_int()
    expect dot is none or vector.dot(other) == dot
    expect cross is none or vector.cross(other) == cross
  }

  for denominator in [n, n +% nudge] {
    if denominator > 0
        and x.mul_div(n, denominator, :down) is some(scaled_x)
        and y.mul_div(n, denominator, :down) is some(scaled_y) {
      expect vector.scaled(n, denominator) == Vector { x: scaled_x, y: scaled_y }
    }
  }
}

test "quarter turns are exact, and counterclockwise" {
  expect Rotation(0).turn(east) == east
  expect Rotation(90 * degree).turn(east) == north
  expect Rotation(-90 * degree).turn(north) == east
}

test "a rotation is within a hundredth of a millimeter of the true one" (angle: Int) {
  turned = Rotation(angle).turn(Vector { x: 95 * mm, y: 80 * mm })
  radians = (F64(angle % 360_000) / 1000.0).to_radians()
  expect (F64(turned.x) - (95_000.0 * radians.cos() - 80_000.0 * radians.sin())).abs() < 10.0
  expect (F64(turned.y) - (95_000.0 * radians.sin() + 80_000.0 * radians.cos())).abs() < 10.0
}

// The proofs take the table of sines on trust, so this tries all of it.
test "at every heading, a rotation's sine and cosine are within 0.00004 of the true ones" {
  for angle in 0..360_000 {
    rotation = Rotation(angle)
    radians = (F64(angle) / 1000.0).to_radians()
    expect (F64(rotation.cosine) / 1_048_576.0 - radians.cos()).abs() < 0.00004
    expect (F64(rotation.sine) / 1_048_576.0 - radians.sin()).abs() < 0.00004
  }
}
