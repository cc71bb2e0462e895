import ./helpers { is_close }

const dna = Options { error_rate: 0.003, alphabet_size: 4 }

// Each row has a sequence, its count and its parent's position.
fn measured(rows: [(Str, Int, Size?)], options: Options) -> List<PairRate> {
  tallies = rows.map(row => Tally { sequence: row.0, count: row.1, rows: [] })
  measure(tallies, rows.map(row => row.2), options)
}

fn rate_in(entries: [PairRate], a: Char, b: Char) -> F64 {
  entries.first_where(entry => entry.pair() == (a, b))?.rate else panic("{a} and {b} are listed")
}

test "only a single change counts as an error" {
  rates = measured(
    [
      ("AAC", 1000, none),
      ("GAC", 9, 0),
      ("AAG", 4, 0),
      ("GGC", 3, 0),
      ("AG", 2, 0),
      ("AAGC", 2, 0),
    ],
    dna,
  )

  expect is_close(rate_in(rates, 'A', 'G'), 10.0 / 3009.0)
  expect is_close(rate_in(rates, 'A', 'C'), 1.0 / 3009.0)
  expect is_close(rate_in(rates, 'C', 'G'), 5.0 / 2004.0)
  expect is_close(rate_in(rates, 'G', 'A'), 0.001)
}

test "a listed guess is used, a guess of 0 stays 0, and other entries are kept, all in order" {
  pair_rates = [
    PairRate { true_symbol: 'Ж', read_as: 'A', rate: 0.0 },
    PairRate { true_symbol: 'A', read_as: 'Ж', rate: 0.1 },
    PairRate { true_symbol: 'A', read_as: 'a', rate: 0.3 },
  ]

  rates = measured([("AЖ", 85, none), ("ЖЖ", 5, 0), ("AA", 2, 0)], Options { ..dna, pair_rates })
  expect rates.size == 3 and rates[0] == pair_rates[2] and rates[2] == pair_rates[0]
  expect is_close(rate_in(rates, 'A', 'Ж'), 0.06)
}

test "a guess that's too small to invert as a float doesn't become 0" {
  options = Options { error_rate: 5e-324, alphabet_size: 4 }
  rates = measured([("A", 900, none), ("C", 299, 0)], options)
  expect rate_in(rates, 'A', 'C') == 100.0 * 5e-324 and rate_in(rates, 'C', 'A') == 5e-324
}

test "the largest count is measured, though its symbols are more than an Int holds" {
  rows: List<(Str, Int, Size?)> = [("AAAA", Int.max_value() - 1, none), ("AAAC", 1, 0)]
  expect is_close(rate_in(measured(rows, dna), 'A', 'C'), F64(2.0).powi(-64))
}

test "as many errors as there can be give a rate of nearly a half" (count: u32, shift: u8) {
  copies = (Int(count) + 2) << (shift % 29)
  rows: List<(Str, Int, Size?)> = [
    ("AAA", copies, none),
    ("AAC", copies - 1, 0),
    ("ACA", copies - 1, 0),
    ("CAA", copies - 1, 0),
  ]

  rate = rate_in(measured(rows, Options { error_rate: 0.5, alphabet_size: 2 }), 'A', 'C')
  expect rate <= 0.5 and is_close(rate, (3.0 * F64(copies) - 2.0) / (6.0 * F64(copies) - 1.0))
}
