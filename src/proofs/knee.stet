// Why the arithmetic in `knee` never panics.
part of body

proof fn span_is_short(hip: Point, foot: Point) {
  require can_span(hip, foot)
  claim (foot.x - hip.x).abs() <= 151_000
    and (foot.y - hip.y).abs() <= 151_000
    and (foot.z - hip.z).abs() <= 151_000
}

// The knee's distance along the line from the hip to the foot is no more than a thigh.
proof fn knee_is_on_thigh(span: Int, span_squared: Int) {
  require 15_000 <= span <= 151_000, span * span <= span_squared < (span + 1) * (span + 1)
  claim ((70_000 * 70_000 - 85_000 * 85_000 + span_squared) / (2 * span)).abs() <= 70_000
}

// The knee's spread and rise from the hip fit in an Int, as do the products on the way to them.
proof fn knee_offsets_fit(along: Int, spread: Int, off: Int, drop: Int, span: Int) {
  require along.abs() <= 70_000,
    off.abs() <= 70_000,
    spread.abs() <= 151_000,
    drop.abs() <= 151_000,
    span >= 1
  claim (along * spread).abs() <= 1 << 34 and (off * drop).abs() <= 1 << 34
  claim (off * spread).abs() <= 1 << 34 and (along * drop).abs() <= 1 << 34
  claim ((along * spread + off * drop) / span).abs() <= 1 << 35
  claim ((off * spread - along * drop) / span).abs() <= 1 << 35
}

// So does the share of that spread that's along x or y.
proof fn knee_coordinate_fits(outward: Int, knee_spread: Int, spread: Int) {
  require outward.abs() <= 151_000, knee_spread.abs() <= 1 << 35, spread >= 1
  claim (outward * knee_spread).abs() <= 1 << 53
    and (outward * knee_spread / spread).abs() <= 1 << 53
}
