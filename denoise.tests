// Cases of plain folding. Those for splices, scores, learning and the other options are in tests/.

import ./helpers { is_close }
import ./tests/cases {
  digits, dna, expect_figures, folded, knowing, look_alikes, rows, summary, with_pairs,
}

test "a halo is absorbed, and a neighbor that errors can't explain is promoted" {
  outcome = fold(rows([("ACGT", 2970), ("ACGA", 12), ("TCGT", 60), ("TCGA", 1)]), dna(0.01))
  expect summary(outcome) == "ACGT=2982 TCGT=61 ACGA>ACGT TCGA>TCGT"
  expect is_close(outcome.variants[1].expected, 10.0) and outcome.variants[1].p_value < 1e-20
  expect outcome.corrected_counts() == Map.of_pairs([("ACGT", 2982), ("TCGT", 61)])
  expect outcome.corrections() == Map.of_pairs([("ACGA", "ACGT"), ("TCGA", "TCGT")])
}

test "the same count is a misreading at one error, and an original at two" {
  expect folded([("AAAA", 2970), ("AAAT", 12), ("CCAA", 12)]) == "AAAA=2982 AAAT>AAAA CCAA=12"
}

test "a chain of small errors doesn't join distant values" {
  chain = [("AAAA", 3000), ("AAAT", 10), ("AATT", 1)]
  expect folded(chain, Options { ..dna(0.01), max_distance: 1 }) == "AAAA=3010 AAAT>AAAA AATT=1"
  expect folded(chain, Options { ..dna(0.01), max_distance: 0 }) == "AAAA=3000 AAAT=10 AATT=1"
}

test "variants that are equally common never absorb each other" {
  expect folded([("AT", 1), ("AA", 1)]) == "AA=1 AT=1"
  expect folded([("AT", 5), ("AA", 5)], Options { ..dna(0.01), significance: 0.0 }) == "AA=5 AT=5"
}

test "the parent is the original that explains the most, and not just the commonest" {
  expect folded([("AAAA", 1000), ("AATT", 50), ("ACTT", 1)], Options {
    ..dna(0.01),
    max_distance: 3,
  }) == "AAAA=1000 AATT=51 ACTT>AATT"
}

test "of two parents that tie, the one whose text comes first wins" {
  expect folded([("TT", 100), ("AA", 100), ("AT", 1)]) == "AA=101 TT=100 AT>AA"
}

test "parents tie even if their odds are added up in different orders, and round differently" {
  counts = [("AAGTACC", 37), ("ACGTTCC", 37), ("AAAGTTCC", 1)]
  expect folded(counts, Options { ..dna(0.01), indel_rate: 0.001 })
    == "AAGTACC=38 ACGTTCC=37 AAAGTTCC>AAGTACC"
}

test "a parent that explains only a billionth more still wins" {
  // With these scores, each change has odds of 1 in 297, and of 1 in 2997.
  variant = Reading { sequence: "AT", confidence: [20, 30] }
  for (count, parent) in [(297_000_000_297, "TT"), (297_000_000_000, "AA")] {
    originals = rows([("AA", 2_997_000_000_000), ("TT", count)])
    expect fold(originals + [variant], dna(0.01)).corrections() == Map.of_pairs([("AT", parent)])
  }
}

test "two originals together can explain what neither would alone" {
  expect folded([("AA", 29700), ("AT", 200)]) == "AA=29700 AT=200"
  expect folded([("AA", 29700), ("TT", 29700), ("AT", 200)]) == "AA=29900 TT=29700 AT>AA"
}

test "dropped and added symbols are folded only if they have a rate" {
  counts = [("ACGT", 5000), ("ACT", 4), ("ACGGT", 2)]
  expect folded(counts) == "ACGT=5000 ACT=4 ACGGT=2"
  expect folded(counts, Options { ..dna(0.01), indel_rate: 0.001 })
    == "ACGT=5006 ACT>ACGT ACGGT>ACGT"
}

test "a reader that makes no errors has nothing folded" {
  options = Options { ..dna(0.0), significance: each(0.0, 0.5) }
  expect folded([("AA", 1000), ("AT", 1)], options) == "AA=1000 AT=1"
}

test "a character is one symbol, however many bytes it takes" {
  expect folded([("Ж12", 900), ("X12", 1)], Options { ..dna(0.01), max_distance: 1 })
    == "Ж12=901 X12>Ж12"
}

test "empty input, empty sequences and the largest total are all folded" {
  expect folded([]) == ""
  expect folded([("", 1), ("A", 90)], Options { ..dna(0.01), indel_rate: 0.01 }) == "A=91 >A"
  expect folded([("A", Int.max_value() - 7), ("C", 7)]) == "A={Int.max_value()} C>A"
}

test "the same problem is reported for every order of the input" {
  a = Reading { sequence: "A", confidence: [1, 2] }
  b = Reading { sequence: "B", confidence: [1, 2] }
  expect fold(each([a, b], [b, a]), dna(0.01)) fails :confidence_does_not_fit("A")
  expect fold(rows([("A", Int.max_value()), ("A", 1)]), dna(0.01)) fails :total_too_large
}

test "a pair that's listed twice, or a symbol that's paired with itself, is refused" {
  readings = rows(look_alikes)
  options = digits(each(0.0, 0.009))
  twice = with_pairs(options, [('8', '3', 0.5), ('8', '0', 0.5), ('8', '3', each(0.5, 0.1))])
  expect fold(readings, twice) fails :pair_listed_twice('8', '3')
  expect learn_pair_rates(readings, twice) fails :pair_listed_twice('8', '3')

  itself = with_pairs(options, [('8', '3', 0.5), ('8', '8', each(0.0, 0.1))])
  expect fold(readings, itself) fails :symbol_paired_with_itself('8')
  expect learn_pair_rates(readings, itself) fails :symbol_paired_with_itself('8')
}

test "the same problem is reported for every order of the list" {
  var entries: List<(Char, Char, Rate)> = [('8', '8', 0.1), ('7', '1', 0.1), ('7', '1', 0.2)]
  entries.swap(0, each(0..3))
  expect fold([], with_pairs(digits(0.009), entries)) fails :pair_listed_twice('7', '1')
}

fn expect_settled_on(learned: Learned, entries: [(Char, Char, Rate)]) {
  expect learned.has_settled and learned.pair_rates.size == entries.size
  for at, entry in learned.pair_rates {
    (true_symbol, read_as, rate) = entries[at]
    expect entry.pair() == (true_symbol, read_as) and is_close(entry.rate, rate)
  }
}

test "learning explains a common error, and leaves a real neighbor with the same count alone" {
  counts = [("AAAA", 1000), ("AAAG", 6), ("AAGA", 8), ("AGAA", 14), ("CAAA", 14)]
  expect folded(counts, dna(0.003)) == "AAAA=1014 AGAA=14 CAAA=14 AAGA>AAAA AAAG>AAAA"

  learned = learn_pair_rates(rows(counts), dna(0.003))
  expect_settled_on(learned, [
    ('A', 'C', 1.0 / 5070.0),
    ('A', 'G', 29.0 / 5070.0),
    ('C', 'A', 1.0 / 1014.0),
    ('C', 'G', 1.0 / 1014.0),
    ('G', 'A', 0.001),
    ('G', 'C', 0.001),
  ])

  outcome = fold(rows(counts), Options { ..dna(0.003), pair_rates: learned.pair_rates })
  expect summary(outcome) == "AAAA=1028 AGAA>AAAA CAAA=14 AAGA>AAAA AAAG>AAAA"
  expect is_close(outcome.variants[1].expected, 5.7598, 1e-4)
}

test "a look-alike that the first guess can't explain at all is learned as rare" {
  (error_rate, rate) = each((0.009, 1.0 / 10_700.0), (0.27, 301.0 / (10_000.0 + 1.0 / 0.03)))
  learned = learn_pair_rates(rows([("8", 9700), ("3", 300)]), digits(error_rate))
  expect learned.has_settled and learned.pair_rates[1].pair() == ('8', '3')
  expect is_close(learned.pair_rates[1].rate, rate)
}

test "a real neighbor that a high guess absorbs is counted as errors, and can stay absorbed" {
  counts = [("AAAA", 1000), ("CAAA", 14)]
  (error_rate, verdicts) = each((0.003, "AAAA=1000 CAAA=14"), (0.03, "AAAA=1014 CAAA>AAAA"))
  options = dna(error_rate)
  learned = learn_pair_rates(rows(counts), options)
  expect learned.has_settled
  expect folded(counts, Options { ..options, pair_rates: learned.pair_rates }) == verdicts
}

test "with scores, a symbol that's never read keeps its high guess, and spoils what's learned" {
  var readings: List<Reading> = [Reading { sequence: "AAAA", count: 10_000 }]
  for at in 0..4 {
    for symbol in "CGT".chars {
      readings.push(Reading { sequence: "{"A".repeat(at)}{symbol}{"A".repeat(3 - at)}", count: 30 })
    }
  }

  for edit reading in readings { reading.confidence = [20, 20, 20, 20] }
  (alphabet_size, rate, originals, corrected) =
    each((4, 0.002997, 1, 10_360), (5, 0.0000243, 13, 10_000))
  options = Options { error_rate: 0.27, alphabet_size }
  expect fold(readings, options).corrected_counts() == Map.of_pairs([("AAAA", 10_360)])

  Learned { pair_rates, has_settled } = learn_pair_rates(readings, options)
  expect has_settled and pair_rates[0].pair() == ('A', 'C')
  expect is_close(pair_rates[0].rate, rate, 2e-3)

  counts = fold(readings, Options { ..options, pair_rates }).corrected_counts()
  expect counts.size == originals and counts.get("AAAA") == corrected
}

test "learning counts only single changes, and keeps the caller's other entries" {
  counts = [("AAAA", 1000), ("AAGG", 1), ("AAA", 2)]
  options = with_pairs(Options { ..dna(0.003), indel_rate: 0.001 }, [('T', 'C', 0.02)])
  expect folded(counts, options) == "AAAA=1003 AAA>AAAA AAGG>AAAA"
  expect_settled_on(learn_pair_rates(rows(counts), options), [
    ('A', 'G', 0.0002),
    ('G', 'A', 0.001),
    ('T', 'C', 0.02),
  ])
}

test "learning can settle in its 20th round, and otherwise returns what that round measured" {
  // The first round absorbs the 58s. Each later one has a rate that explains just one more rung.
  ladder = [61, 63, 65, 67, 69, 70, 72, 74, 76, 78, 81, 83, 85, 87, 90, 92, 94, 97, 99, 102]
  (rungs, absorbed, has_settled) = each((18, 18, true), (19, 19, false), (20, 19, false))
  var readings = rows([("A".repeat(50), 100_000_000)])
  for at, count in List.filled(27, 58) + ladder[..rungs] {
    readings.push(Reading { sequence: "{"A".repeat(at)}G{"A".repeat(49 - at)}", count })
  }

  learned = learn_pair_rates(readings, Options { error_rate: 3e-7, alphabet_size: 2 })
  wrong = F64(27 * 58 + ladder[..absorbed].sum())
  seen = 5e9 + wrong + 49.0 * F64(ladder[absorbed..rungs].sum())
  expect learned.has_settled == has_settled
  expect is_close(learned.pair_rates[0].rate, (wrong + 1.0) / (seen + 1.0 / 3e-7))
}

test "learning needs no readings, but does need an error rate" {
  expect_settled_on(learn_pair_rates([], dna(0.003)), [])
  expect learn_pair_rates([], dna(0.0)) fails :error_rate_is_zero
}

fn different_symbols(size: Int) -> Text {
  var sequence = ""
  for at in 0..size {
    sequence.push_char(Char.of(u32(0x400 + at)) else panic("it's a letter"))
  }

  sequence
}

test "learning takes 256 different symbols, and no more" {
  options = Options { error_rate: 0.01, alphabet_size: 256 }
  (most, too_many) = (different_symbols(256), different_symbols(257))
  expect learn_pair_rates(rows([(most, 1)]), options).pair_rates.size == 65_280
  expect learn_pair_rates(rows([(too_many, 1)]), options) fails :too_many_symbols
  expect learn_pair_rates(rows([(most, 1), ("A", 1)]), options) fails :too_many_symbols
  expect_settled_on(learn_pair_rates(rows([(too_many, 0)]), options), [])
}

test "learning fails where folding does, before it looks for problems of its own" {
  options = with_pairs(dna(0.0), [('A', 'A', 0.1)])
  misfit = Reading { sequence: "A", confidence: [1, 2] }
  expect learn_pair_rates([misfit], options) fails :confidence_does_not_fit("A")
  expect learn_pair_rates(rows([("A", Int.max_value()), ("C", 1)]), options) fails :total_too_large
}

test "learning counts what a known value takes as errors" {
  counts = [("AAAA", 1000), ("AAAG", 6), ("AAGA", 8), ("AGAA", 14), ("CAAA", 14)]
  options = knowing(["AAAA"], dna(0.003))
  learned = learn_pair_rates(rows(counts), options)
  expect_settled_on(learned, [
    ('A', 'C', 15.0 / 5042.0),
    ('A', 'G', 29.0 / 5042.0),
    ('C', 'A', 0.001),
    ('C', 'G', 0.001),
    ('G', 'A', 0.001),
    ('G', 'C', 0.001),
  ])

  outcome = fold(rows(counts), Options { ..options, pair_rates: learned.pair_rates })
  expect outcome.corrected_counts() == Map.of_pairs([("AAAA", 1042)])
}

test "a reader that repeats each scan's result gets a misreading promoted" {
  expect folded([("AAAA", 1000), ("AAAC", 5)], dna(0.003)) == "AAAA=1005 AAAC>AAAA"

  outcome = fold(rows([("AAAA", 5000), ("AAAC", 25)]), dna(0.003))
  expect summary(outcome) == "AAAA=5000 AAAC=25"
  expect_figures(outcome, [0.0, 5.015])
}

test "case and accents count, and nothing is normalized" {
  (composed, decomposed, capitals) = ("caf\u{e9}", "cafe\u{301}", "CAF\u{c9}")
  counts = [(composed, 1000), (decomposed, 1), (capitals, 1)]
  expect folded(counts, dna(0.003)) == "{composed}=1000 {capitals}=1 {decomposed}=1"

  outcome = fold(rows(counts), Options { ..dna(0.003), indel_rate: 0.001 })
  expect summary(outcome) == "{composed}=1001 {capitals}=1 {decomposed}>{composed}"
  expect_figures(outcome, [0.0, 0.0, 0.0005015])
}

test "symbols that the search's quick tests can't tell apart still count as errors" {
  // Ł is U+0141, so it has the same low byte as the A that it replaces.
  gene = "ACGT".repeat(25)
  two_errors = "Ł{gene[1..48]}Ł{gene[49..]}"
  three_errors = "Ł{gene[1..48]}Ł{gene[49..96]}Ł{gene[97..]}"
  readings = rows([(gene, 1000), (two_errors, 1), (three_errors, 1)])
  outcome = fold(readings, Options { ..dna(0.003), indel_rate: each(0.0, 0.001) })
  expect summary(outcome) == "{gene}=1001 {two_errors}>{gene} {three_errors}=1"
  expect is_close(outcome.variants[1].expected, 0.001006, 1e-4)
  expect outcome.variants[2].expected == 0.0
}

test "a problem with the readings comes first, then with the pairs, the error rate and the symbols" {
  self_paired: List<(Char, Char, Rate)> = [('A', 'A', 0.1)]
  unread = Reading { sequence: "AA", count: 0, confidence: [30] }
  expect fold([unread], with_pairs(dna(0.003), self_paired)) fails :confidence_does_not_fit("AA")

  too_many = rows([(different_symbols(257), 1)])
  options = dna(0.0)
  expect learn_pair_rates(too_many, options) fails :error_rate_is_zero
  expect learn_pair_rates(
    too_many,
    with_pairs(options, self_paired),
  ) fails :symbol_paired_with_itself('A')
}
