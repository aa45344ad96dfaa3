fn faded(size: Int, left: Int, set_strength: Strength) -> Int {
  Spring { size, left }.strength(set_strength)
}

test faded {
  1_000_000, 1_000_000, 35                => 35
  1_000_000, 250_000, 35                  => 35
  1_000_000, 249_999, 35                  => 34
  1_000_000, 0, 35                        => 17
  1_000_000, 0, 0                         => 0
  1_000_003, 250_001, 100                 => 100
  1_000_003, 250_000, 100                 => 99
  1_000_000_000_000, 249_999_999_999, 100 => 99
  1_000_000_000_000, 250_000, 100         => 50
}
