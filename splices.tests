// The size goes up just after there are exactly 20 possible parts for each original.
test size_by_alphabet {
  0, 2               => 1
  1, 19              => 2
  1, 20              => 1
  5, 10              => 2
  6, 10              => 3
  1 << 56, 2         => 61
  9, Int.max_value() => 1
}
