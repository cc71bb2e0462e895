fn automatic_part(originals: Size, alphabet_size: Int) -> Int {
  beyond_chance(originals, Options { error_rate: 0.01, alphabet_size })
}

// The size goes up just after there are exactly 20 possible parts for each original.
test automatic_part {
  0, 2               => 1
  1, 19              => 2
  1, 20              => 1
  5, 10              => 2
  6, 10              => 3
  1 << 56, 2         => 61
  9, Int.max_value() => 1
}
