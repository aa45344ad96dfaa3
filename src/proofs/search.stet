// Every line of a search is long enough to be worth a step.
part of search

spec fn leads_away(x: Int, y: Int, cosine: Int, sine: Int) -> Bool {
  (x + (x * cosine - y * sine + (1 << 19)).floor_div(1 << 20) * 9 / 10).abs() > 4000
    or (y + (x * sine + y * cosine + (1 << 19)).floor_div(1 << 20) * 9 / 10).abs() > 4000
    or (x.abs() <= 10_000 and y.abs() <= 10_000)
}

proof fn bearing_leads_away(line: Int, x: Int, y: Int) {
  require 0 <= line < 7

  spec angle = (bearings[line] * 1000).floor_mod(360_000)
  claim leads_away(x, y, cosine_of(angle), sine_of(angle))
}
