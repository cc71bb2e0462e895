// Cases of learning a rate for each pair of symbols.

import denoise { Learned, Options, Rate, Reading, fold, learn_pair_rates }
import ../helpers { is_close }
import ./cases { different_symbols, digits, dna, folded, knowing, rows, summary, with_pairs }

fn expect_settled_on(learned: Learned, entries: [(Char, Char, Rate)]) {
  expect learned.has_settled and learned.pair_rates.size == entries.size
  for at, entry in learned.pair_rates {
    (true_symbol, read_as, rate) = entries[at]
    expect entry.pair() == (true_symbol, read_as) and is_close(entry.rate, rate)
  }
}

test "learning explains a common error, and leaves a real neighbor with the same count alone" {
  counts = [("AAAA", 1000), ("AAAG", 6), ("AAGA", 8), ("AGAA", 14), ("CAAA", 14)]
  expect folded(counts, dna(0.003)) == "AAAA=1014 AGAA=14 CAAA=14 AAGA>AAAA AAAG>AAAA"

  learned = learn_pair_rates(rows(counts), dna(0.003))
  expect_settled_on(learned, [
    ('A', 'C', 1.0 / 5070.0),
    ('A', 'G', 29.0 / 5070.0),
    ('C', 'A', 1.0 / 1014.0),
    ('C', 'G', 1.0 / 1014.0),
    ('G', 'A', 0.001),
    ('G', 'C', 0.001),
  ])

  outcome = fold(rows(counts), Options { ..dna(0.003), pair_rates: learned.pair_rates })
  expect summary(outcome) == "AAAA=1028 AGAA>AAAA CAAA=14 AAGA>AAAA AAAG>AAAA"
  expect is_close(outcome.variants[1].expected, 5.7598, 1e-4)
}

test "learning counts only single changes, and keeps the caller's other entries" {
  counts = [("AAAA", 1000), ("AAGG", 1), ("AAA", 2)]
  options = with_pairs(Options { ..dna(0.003), indel_rate: 0.001 }, [('T', 'C', 0.02)])
  expect folded(counts, options) == "AAAA=1003 AAA>AAAA AAGG>AAAA"
  expect_settled_on(learn_pair_rates(rows(counts), options), [
    ('A', 'G', 0.0002),
    ('G', 'A', 0.001),
    ('T', 'C', 0.02),
  ])
}

test "learning counts what a known value takes as errors" {
  counts = [("AAAA", 1000), ("AAAG", 6), ("AAGA", 8), ("AGAA", 14), ("CAAA", 14)]
  options = knowing(["AAAA"], dna(0.003))
  learned = learn_pair_rates(rows(counts), options)
  expect_settled_on(learned, [
    ('A', 'C', 15.0 / 5042.0),
    ('A', 'G', 29.0 / 5042.0),
    ('C', 'A', 0.001),
    ('C', 'G', 0.001),
    ('G', 'A', 0.001),
    ('G', 'C', 0.001),
  ])

  outcome = fold(rows(counts), Options { ..options, pair_rates: learned.pair_rates })
  expect outcome.corrected_counts() == Map.of_pairs([("AAAA", 1042)])
}

test "learning can settle in its 20th round, and otherwise returns what that round measured" {
  // The first round absorbs the 58s. Each later one has a rate that explains just one more rung.
  ladder = [61, 63, 65, 67, 69, 70, 72, 74, 76, 78, 81, 83, 85, 87, 90, 92, 94, 97, 99, 102]
  (rungs, absorbed, has_settled) = each((18, 18, true), (19, 19, false), (20, 19, false))
  var readings = rows([("A".repeat(50), 100_000_000)])
  for at, count in List.filled(27, 58) + ladder[..rungs] {
    readings.push(Reading { sequence: "{"A".repeat(at)}G{"A".repeat(49 - at)}", count })
  }

  learned = learn_pair_rates(readings, Options { error_rate: 3e-7, alphabet_size: 2 })
  wrong = F64(27 * 58 + ladder[..absorbed].sum())
  seen = 5e9 + wrong + 49.0 * F64(ladder[absorbed..rungs].sum())
  expect learned.has_settled == has_settled
  expect is_close(learned.pair_rates[0].rate, (wrong + 1.0) / (seen + 1.0 / 3e-7))
}

test "a look-alike that the first guess can't explain at all is learned as rare" {
  (error_rate, rate) = each((0.009, 1.0 / 10_700.0), (0.27, 301.0 / (10_000.0 + 1.0 / 0.03)))
  learned = learn_pair_rates(rows([("8", 9700), ("3", 300)]), digits(error_rate))
  expect learned.has_settled and learned.pair_rates[1].pair() == ('8', '3')
  expect is_close(learned.pair_rates[1].rate, rate)
}

test "a real neighbor that a high guess absorbs is counted as errors, and can stay absorbed" {
  counts = [("AAAA", 1000), ("CAAA", 14)]
  (error_rate, verdicts) = each((0.003, "AAAA=1000 CAAA=14"), (0.03, "AAAA=1014 CAAA>AAAA"))
  options = dna(error_rate)
  learned = learn_pair_rates(rows(counts), options)
  expect learned.has_settled
  expect folded(counts, Options { ..options, pair_rates: learned.pair_rates }) == verdicts
}

test "with scores, a symbol that's never read keeps its high guess, and spoils what's learned" {
  var readings: List<Reading> = [Reading { sequence: "AAAA", count: 10_000 }]
  for at in 0..4 {
    for symbol in "CGT".chars {
      readings.push(Reading { sequence: "{"A".repeat(at)}{symbol}{"A".repeat(3 - at)}", count: 30 })
    }
  }

  for edit reading in readings { reading.confidence = [20, 20, 20, 20] }
  (alphabet_size, rate, originals, corrected) =
    each((4, 0.002997, 1, 10_360), (5, 0.0000243, 13, 10_000))
  options = Options { error_rate: 0.27, alphabet_size }
  expect fold(readings, options).corrected_counts() == Map.of_pairs([("AAAA", 10_360)])

  Learned { pair_rates, has_settled } = learn_pair_rates(readings, options)
  expect has_settled and pair_rates[0].pair() == ('A', 'C')
  expect is_close(pair_rates[0].rate, rate, 2e-3)

  counts = fold(readings, Options { ..options, pair_rates }).corrected_counts()
  expect counts.size == originals and counts.get("AAAA") == corrected
}

test "learning needs no readings, but does need an error rate" {
  expect_settled_on(learn_pair_rates([], dna(0.003)), [])
  expect learn_pair_rates([], dna(0.0)) fails :error_rate_is_zero
}

test "learning takes 256 different symbols, and no more" {
  options = Options { error_rate: 0.01, alphabet_size: 256 }
  (most, too_many) = (different_symbols(256), different_symbols(257))
  expect learn_pair_rates(rows([(most, 1)]), options).pair_rates.size == 65_280
  expect learn_pair_rates(rows([(too_many, 1)]), options) fails :too_many_symbols
  expect learn_pair_rates(rows([(most, 1), ("A", 1)]), options) fails :too_many_symbols
  expect_settled_on(learn_pair_rates(rows([(too_many, 0)]), options), [])
}
