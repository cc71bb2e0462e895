import ./helpers { all_sequences, plain_distance }

fn has_distance(a: Str, b: Str, distance: Int) -> Bool {
  is_within(a.char_list(), b.char_list(), distance)
    and not is_within(a.char_list(), b.char_list(), distance - 1)
}

expect has_distance("kitten", "sitting", 3)
expect has_distance("ACACAC", "CACACA", 2)
expect has_distance("", "ЖЖ", 2)
expect is_within("A".char_list(), "TTT".char_list(), Int.max_value())

test "every pair of short sequences is as far apart as the whole table says" {
  sequences = all_sequences("AB", 5) + all_sequences("ABC", 3)
  for a in sequences {
    for b in sequences {
      expect has_distance(a, b, plain_distance(a.char_list(), b.char_list()))
    }
  }
}

test "so is any other pair" (a: Text, b: Text) {
  expect has_distance(a, b, plain_distance(a.char_list(), b.char_list()))
}
