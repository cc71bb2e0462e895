// The values that the caller knows were issued.

// Sorts the values and drops the repeats, so that they can be searched.
pub fn in_standard_order(values: [Text]) -> List<Text> {
  claim are_in_order(result) and are_the_same(result, values)

  var sorted = values.sorted()
  sorted.dedup()
  sorted
}

pub proof fn standard_order_is_unique(a: [Text], b: [Text]) {
  require are_in_order(a), are_in_order(b), are_the_same(a, b)
  claim identical(a, b)
}

pub spec fn are_in_order(values: [Text]) -> Bool {
  every j in 0..values.size {
    every i in 0..j { values[i] < values[j] }
  }
}

// Whether two lists have the same values, in any order and with any repeats.
pub spec fn are_the_same(a: [Text], b: [Text]) -> Bool {
  (every value in a { b.has(value) }) and every value in b { a.has(value) }
}

// The values have to be in the standard order.
pub fn has(sorted: [Text], sequence: Str) -> Bool {
  proved require are_in_order(sorted)
  claim result == sorted.has(sequence)

  at = sorted.partition_point(value => value < sequence)
  at < sorted.size and sorted[at] == sequence
}
