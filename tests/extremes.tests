// Folds readings that strain floats: their odds are far out of range, or are rounded many times.

import denoise { Options, PairRate, Reading }
import random
import ../helpers { is_close }

// Replaces every `step`th symbol with one that no other sequence has.
fn changed(sequence: Str, step: Int) -> Text {
  var result = ""
  for at, symbol in sequence.char_list() {
    result.push_char(if at % step == step - 1 { 'N' } else { symbol })
  }

  result
}

test "a single reading is folded, however many errors it takes" {
  original = "GATTACA".repeat(each(30, 60))
  misread = changed(original, 2)
  options = Options { error_rate: 0.001, alphabet_size: 4, max_distance: 300 }
  readings = [Reading { sequence: original, count: 900 }, Reading { sequence: misread }]
  variant = denoise.fold(readings, options).variants[1]
  expect variant.parent == 0 and variant.expected == 5e-324 and variant.p_value == 1.0
}

test "a single reading is folded, however rare its errors are" {
  rate = each(1e-200, 5e-324)
  options = Options { error_rate: rate, alphabet_size: each(4, Int.max_value()), indel_rate: rate }
  misread = each("GATTACC", "GATTAGG", "GATTAC", "GATTA", "GATTACAA", "GATTACAGG", "CATTAC")
  readings = [Reading { sequence: "GATTACA", count: 2 }, Reading { sequence: misread }]
  expect denoise.fold(readings, options).corrections() == Map.of_pairs([(misread, "GATTACA")])
}

test "a listed symbol's changes never round to 0, whether they're listed or not" {
  rate = each(5e-324, 1e-200, 0.5)
  options = Options {
    error_rate: each(5e-324, 1e-200, 0.5),
    alphabet_size: each(4, Int.max_value()),
    pair_rates: [PairRate { true_symbol: 'A', read_as: 'C', rate }],
  }

  misread = Reading { sequence: each("CC", "CG", "GG"), confidence: each([], [0, 255]) }
  readings = [Reading { sequence: "AA", count: 2 }, misread]
  expect denoise.fold(readings, options).variants[1].parent == 0
}

test "a pair's share of a total is right, however small they both are" {
  // The listed pair has 2 parts of the total, and the other five have half a part each.
  options = Options {
    error_rate: 1.5e-323,
    alphabet_size: 7,
    pair_rates: [PairRate { true_symbol: 'A', read_as: 'C', rate: 1e-323 }],
  }

  (sequence, parts) = each(("C", 2.0), ("G", 0.5))
  readings = [Reading { sequence: "A", count: 900 }, Reading { sequence, confidence: [10] }]
  expect is_close(denoise.fold(readings, options).variants[1].expected, 100.0 * parts / 4.5)
}

test "a symbol whose total is 0 is never changed, even to one from outside the alphabet" {
  pair_rates = [PairRate { true_symbol: 'A', read_as: 'B', rate: 0.0 }]
  stray = Reading { sequence: "N", confidence: each([], [0]) }
  options = Options { error_rate: 0.01, alphabet_size: 2, pair_rates }
  variant = denoise.fold([Reading { sequence: "A", count: 900 }, stray], options).variants[1]
  expect variant.expected == 0.0 and variant.is_original()
}

test "odds that are too small for a float still choose the parent" {
  options = Options { error_rate: 1e-200, alphabet_size: 4, max_distance: 3 }
  readings = [
    Reading { sequence: "CCCAAAAA", count: 900 },
    Reading { sequence: "AAAAAATT", count: 5 },
    Reading { sequence: "AAAAAAAA" },
  ]

  expect denoise.fold(readings, options).corrections() == Map.of_pairs([("AAAAAAAA", "AAAAAATT")])
}

test "a known value takes a variant however small its odds, and however large another's" {
  options = Options {
    error_rate: 1e-200,
    alphabet_size: 4,
    max_distance: 3,
    known_values: ["CCCAAAAA"],
  }

  readings = [
    Reading { sequence: "AAAAAAAT", count: 1 << 62 },
    Reading { sequence: "CCCAAAAA", count: 3 },
    Reading { sequence: "AAAAAAAA", count: 2 },
  ]

  expect denoise.fold(readings, options).corrections() == Map.of_pairs([("AAAAAAAA", "CCCAAAAA")])
}

test "repeats at odds too small for a float are promoted, unless the significance is 0" {
  significance = each(0.0, 1e-300)
  options = Options { error_rate: 1e-200, alphabet_size: 4, significance }
  readings = [Reading { sequence: "AA", count: 900 }, Reading { sequence: "TT", count: 2 }]
  expect denoise.fold(readings, options).variants[1].is_original() == (significance > 0.0)
}

test "min_expected goes by the expected that's reported, even where the true one is smaller" {
  readings = [Reading { sequence: "AA", count: 900 }, Reading { sequence: "TT" }]
  (min_expected, is_kept) = each((0.0, false), (5e-324, false), (1e-323, true))
  options = Options { error_rate: 1e-200, alphabet_size: 4, min_expected }
  variant = denoise.fold(readings, options).variants[1]
  expect variant.expected == 5e-324 and variant.is_original() == is_kept
}

test "the odds of many errors are right, even if those of each way to make them are too small" {
  // Any 100 of the 400 symbols can be dropped.
  options = Options { error_rate: 0.0, alphabet_size: 4, indel_rate: 0.0002, max_distance: 100 }
  readings = [
    Reading { sequence: "A".repeat(400), count: 7 },
    Reading { sequence: "A".repeat(300) },
  ]
  ln_ways = F64(401.0).ln_gamma() - F64(301.0).ln_gamma() - F64(101.0).ln_gamma()
  exact = 7.0 * (ln_ways + 100.0 * F64(0.0002 / 0.9998).ln()).exp()
  expect exact > 1e-300 and is_close(denoise.fold(readings, options).variants[1].expected, exact)
}

test "odds that are too large for a float give an infinite expected, and a parent" {
  // There are some 10^239 ways to drop half of these, and each has odds of 2^400.
  options = Options { error_rate: 0.5, alphabet_size: 2, indel_rate: 0.5, max_distance: 400 }
  original = Reading { sequence: "A".repeat(800), count: 9 }
  variant =
    denoise.fold([original, Reading { sequence: "A".repeat(400), count: 8 }], options).variants[1]
  expect variant.parent == 0 and variant.expected == F64.infinity() and variant.p_value == 1.0
}

type Symbols = List<Bool> where it.size <= 6
data Row { symbols: Symbols, count: denoise.Count, score: u8? }
type Rows = List<Row> where it.size <= 12

fn readings_of(rows: Rows) -> List<Reading> {
  rows.map(row => Reading {
    sequence: row.symbols.map(is_a => if is_a { "A" } else { "C" }).join(""),
    count: row.count / rows.size,
    confidence: if row.score is some(score) { List.filled(row.symbols.size, score) } else { [] },
  })
}

// A generated list hardly ever names the rows' symbols, and may be refused. So this gives its rates
// to different pairs that do.
fn with_pairs_of_rows(options: Options) -> Options {
  pairs = [('A', 'C'), ('C', 'G'), ('A', 'G'), ('C', 'A')]
  pair_rates = List.filled_by(min(pairs.size, options.pair_rates.size), at => PairRate {
    true_symbol: pairs[at].0,
    read_as: pairs[at].1,
    rate: options.pair_rates[at].rate,
  })

  Options { ..options, pair_rates }
}

test "the statistics make sense for any options, counts and scores" (rows: Rows, options: Options) {
  listed = denoise.fold(readings_of(rows), with_pairs_of_rows(options))
  unlisted = denoise.fold(readings_of(rows), Options { ..options, pair_rates: [] })

  // Generated options seldom make errors common, or name a sequence that was read.
  noisy = denoise.fold(readings_of(rows), Options {
    error_rate: 0.5,
    alphabet_size: 2,
    known_values: readings_of(rows).first_items(3).map(row => row.sequence),
  })

  for variant in listed.variants + unlisted.variants + noisy.variants {
    expect variant.expected >= 0.0 and 0.0 <= variant.p_value <= 1.0

    // No more copies than errors explain is no surprise, and vastly more always is.
    if F64(variant.count) <= variant.expected { expect variant.p_value >= 0.49 }
    if F64(variant.count) > 100.0 + 2.0 * variant.expected { expect variant.p_value < 1e-30 }
  }
}

test "any options, counts and scores give a list that folding accepts" (
  rows: Rows,
  any_options: Options,
) {
  options = with_pairs_of_rows(any_options)
  if options.error_rate == 0.0 {
    expect denoise.learn_pair_rates(readings_of(rows), options) fails :error_rate_is_zero
    return
  }

  pair_rates = denoise.learn_pair_rates(readings_of(rows), options).pair_rates
  expect denoise.fold(readings_of(rows), Options { ..options, pair_rates }) succeeds
}

test "long parents tie, though rounding has had longer to pile up" (seed: u64) {
  // A sequence that reads the same backward is explained equally by a parent and its mirror image.
  var rng = random.new(seed)
  half = List.filled_by(60, _ => if rng.chance(0.9) { "A" } else { "C" })
  variant = half + half.reversed()
  var parent = copy variant
  for _ in 0..8 {
    parent.insert(rng.below(40), if rng.chance(0.5) { "A" } else { "G" })
  }

  readings = [
    Reading { sequence: parent.join(""), count: 9 },
    Reading { sequence: parent.reversed().join(""), count: 9 },
    Reading { sequence: variant.join("") },
  ]

  options = Options { error_rate: 0.03, alphabet_size: 4, indel_rate: 0.07, max_distance: 14 }
  expect denoise.fold(readings, options).variants.last()?.parent == 0
}
