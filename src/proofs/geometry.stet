// Why a rotation keeps lengths: the table does at each whole degree, and is smooth between them.
part of geometry

spec fn is_nearly_unit(cosine: Int, sine: Int) -> Bool {
  999 * (1 << 40) <= 1000 * (cosine * cosine + sine * sine) <= 1001 * (1 << 40)
}

spec fn is_smooth(cosine: Int, sine: Int, cosine_step: Int, sine_step: Int) -> Bool {
  (cosine * cosine + sine * sine - (1 << 40)).abs() <= 2_000_000
    and (cosine * cosine_step + sine * sine_step).abs() <= 170_000_000
    and cosine.abs() <= 1 << 20
    and sine.abs() <= 1 << 20
    and cosine_step.abs() <= 18_400
    and sine_step.abs() <= 18_400
}

proof fn smooth_is_unit(c: Int, s: Int, c_step: Int, s_step: Int, fraction: Int) {
  require is_smooth(c, s, c_step, s_step), 0 <= fraction < 1000
  claim is_nearly_unit(c + c_step * fraction / 1000, s + s_step * fraction / 1000)

  (dc, ds) = (c_step * fraction / 1000, s_step * fraction / 1000)
  (ec, es) = (1000 * dc - c_step * fraction, 1000 * ds - s_step * fraction)
  prove dc.abs() <= 18_400 and ds.abs() <= 18_400 and ec.abs() < 1000 and es.abs() < 1000

  // The step is nearly at a right angle to the radius, so a part of it hardly changes the length.
  prove 1000 * (c * dc + s * ds) == fraction * (c * c_step + s * s_step) + c * ec + s * es
  prove (fraction * (c * c_step + s * s_step)).abs() <= 170_000_000_000
  prove (c * ec).abs() <= 1000 << 20 and (s * es).abs() <= 1000 << 20
  prove 0 <= dc * dc <= 18_400 * 18_400 and 0 <= ds * ds <= 18_400 * 18_400
}

pub proof fn is_unit(angle: Int) {
  claim is_nearly_unit(cosine_of(angle), sine_of(angle))

  (degrees, fraction) = (angle.floor_mod(full_turn) / 1000, angle.floor_mod(full_turn) % 1000)
  turned = (degrees + 90) % 360
  prove (angle + 90_000).floor_mod(full_turn) == turned * 1000 + fraction
  smooth_is_unit(
    sines[turned],
    sines[degrees],
    sines[turned + 1] - sines[turned],
    sines[degrees + 1] - sines[degrees],
    fraction,
  )
}

proof fn sine_is_near_table(angle: Int) {
  claim (sine_of(angle) - sines[angle.floor_mod(full_turn) / 1000]).abs() <= 18_400

  prove every degrees in 0..360 { (sines[degrees + 1] - sines[degrees]).abs() <= 18_400 }
}

pub proof fn sine_is_continuous(from: Int, to: Int, turn: Int) {
  require turn.abs() <= 1000, (from + turn).floor_mod(360_000) == to.floor_mod(360_000)
  claim (sine_of(to) - sine_of(from)).abs() <= 3 * 18_400

  sine_is_near_table(from)
  sine_is_near_table(to)
  prove every degrees in 0..360 {
    (sines[(degrees + 1) % 360] - sines[degrees]).abs() <= 18_400
  }

  (a, b) = (from.floor_mod(full_turn) / 1000, to.floor_mod(full_turn) / 1000)
  prove a == b or b == (a + 1) % 360 or a == (b + 1) % 360
}

// Multiplying by a sine or a cosine makes nothing longer, apart from the table's scale.
pub proof fn sines_never_lengthen(length: Int, angle: Int) {
  claim (length * cosine_of(angle)).abs() <= length.abs() * (1 << 20)
  claim (length * sine_of(angle)).abs() <= length.abs() * (1 << 20)
}

pub proof fn product_is_bounded(a: Int, b: Int, a_limit: Int, b_limit: Int) {
  require a.abs() <= a_limit and b.abs() <= b_limit
  claim -a_limit * b_limit <= a * b <= a_limit * b_limit
}

proof fn product_is_small(a: Int, b: Int) {
  claim if a.abs() <= 1 << 21 and b.abs() <= 1 << 21 { -(1 << 42) <= a * b <= 1 << 42 }
}
