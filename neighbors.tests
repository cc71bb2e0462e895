import random
import ./helpers { all_sequences, plain_distance }

fn is_near(a: [Char], b: [Char], options: Options) -> Bool {
  if options.indel_rate > 0.0 { return plain_distance(a, b) <= options.max_distance }
  a.size == b.size
    and List.filled_by(a.size, at => Int(a[at] != b[at])).sum() <= options.max_distance
}

fn expect_same_as_scan(keys: [Text], queries: [Text], max_distance: Int, indel_rate: F64) {
  options = Options { error_rate: 0.01, alphabet_size: 4, indel_rate, max_distance }
  var index = Index()
  for id, key in keys { index.add(key.char_list(), id) }
  for query in queries {
    var near = List<Size>()
    for id, key in keys {
      if is_near(key.char_list(), query.char_list(), options) { near.push(id) }
    }

    expect index.near(query.char_list(), options) == near
  }
}

test "the index finds what a scan does, among all short sequences" {
  sequences = all_sequences("AB", 5)
  expect_same_as_scan(sequences, sequences, each(0, 1, 2, 3, 4, Int.max_value()), each(0.0, 0.01))
}

test "the index finds what a scan does, for a few keys that are added in any order" (seed: u64) {
  var rng = random.new(seed)
  sequences = if rng.chance(0.5) { all_sequences("AB", 8) } else { all_sequences("ABC", 5) }
  keys = rng.sample(sequences, rng.below(25))
  queries = rng.sample(sequences, 8)
  expect_same_as_scan(keys, queries, rng.below(6), if rng.chance(0.3) { 0.0 } else { 0.01 })
}

test "the index finds what a scan does, if most keys have the same start and end" (seed: u64) {
  var rng = random.new(seed)
  starts = ["ABBAC", "ABBAC", "ABBAC", "ABBAC", "ABAC", "CBBAC", ""]
  ends = ["CAB", "CAB", "CAB", "CAB", "CABB", "AAB", ""]
  sequences = Set.of(
    rng.sample(all_sequences("AB", 5), 30)
      .map(middle => "{starts[rng.below(starts.size)]}{middle}{ends[rng.below(ends.size)]}")
  ).keys()
  expect_same_as_scan(
    sequences[..sequences.size / 2],
    sequences,
    rng.below(4),
    if rng.chance(0.3) { 0.0 } else { 0.01 },
  )
}

test "the index gives its sequences back in order, even those that start others" (seed: u64) {
  var rng = random.new(seed), index = Index()
  keys = rng.sample(all_sequences("AЖ", 4), rng.below(25))
  for id, key in keys { index.add(key.char_list(), id) }
  expect index.size() == keys.size
  for n, key in keys { expect index.nth_sequence(n) == key.char_list() }
}

test "errors are found wherever they are in a long sequence" {
  key = "ACGTTGCAAGCTTAGGCATC"
  var queries = List<Text>()
  for i in 0..key.size {
    for j in i + 1..key.size {
      for (first, second) in [
        ("", ""),
        ("", "N"),
        ("N", "N"),
        ("NN", ""),
        ("N{key[i..i + 1]}", "N"),
      ] {
        queries.push("{key[..i]}{first}{key[i + 1..j]}{second}{key[j + 1..]}")
      }
    }
  }

  expect_same_as_scan([key], queries, each(2, 3), each(0.0, 0.01))
}

test "the index finds what a scan does, among the close relatives of a long sequence" (seed: u64) {
  var rng = random.new(seed)
  alphabet = ["AB", "AAAAAAB", "ACGT"][rng.below(3)]
  var relatives: List<Text> = [""]
  for _ in 0..rng.between(40, 60) { relatives[0].push(alphabet[rng.below(alphabet.size)]) }
  for _ in 0..9 {
    elder = relatives[rng.below(relatives.size)]
    at = rng.below(elder.size)
    relatives.push_unique("{elder[..at]}{["", "A", "B"][rng.below(3)]}{elder[at + rng.below(2)..]}")
  }

  keys = rng.sample(relatives, min(relatives.size, 6))
  expect_same_as_scan(keys, relatives, rng.below(4), if rng.chance(0.3) { 0.0 } else { 0.01 })
}
