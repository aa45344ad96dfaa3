part of stepping

proof fn pace_is_short(x: Int, y: Int, length: Int, paces: Int) {
  require length >= 0, squared(x, y) < (length + 1) * (length + 1)
  require paces >= 1, length <= paces * 4000
  claim squared(x / paces, y / paces) < 4001 * 4001

  quotient_is_shorter(x, paces)
  quotient_is_shorter(y, paces)
  prove (length + 1) * (length + 1) <= (paces * 4001) * (paces * 4001)
  prove squared(x / paces, y / paces) * (paces * paces) < 4001 * 4001 * (paces * paces)
}

proof fn quotient_is_shorter(x: Int, paces: Int) {
  require paces >= 1
  claim (x / paces) * (x / paces) * (paces * paces) <= x * x

  prove (x / paces * paces).abs() <= x.abs()
  prove (x / paces * paces) * (x / paces * paces) <= x * x
}
