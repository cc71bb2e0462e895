// Cases of plain folding. Those for splices, scores, learning and the other options are in tests/.

import ./helpers { is_close }
import ./tests/cases { dna, expect_figures, folded, rows, summary }

test "a halo is absorbed, and a neighbor that errors can't explain is promoted" {
  outcome = fold(rows([("ACGT", 2970), ("ACGA", 12), ("TCGT", 60), ("TCGA", 1)]), dna(0.01))
  expect summary(outcome) == "ACGT=2982 TCGT=61 ACGA>ACGT TCGA>TCGT"
  expect is_close(outcome.variants[1].expected, 10.0) and outcome.variants[1].p_value < 1e-20
  expect outcome.corrected_counts() == Map.of_pairs([("ACGT", 2982), ("TCGT", 61)])
  expect outcome.corrections() == Map.of_pairs([("ACGA", "ACGT"), ("TCGA", "TCGT")])
}

test "the same count is a misreading at one error, and an original at two" {
  expect folded([("AAAA", 2970), ("AAAT", 12), ("CCAA", 12)]) == "AAAA=2982 AAAT>AAAA CCAA=12"
}

test "two originals together can explain what neither would alone" {
  expect folded([("AA", 29700), ("AT", 200)]) == "AA=29700 AT=200"
  expect folded([("AA", 29700), ("TT", 29700), ("AT", 200)]) == "AA=29900 TT=29700 AT>AA"
}

test "a reader that repeats each scan's result gets a misreading promoted" {
  expect folded([("AAAA", 1000), ("AAAC", 5)], dna(0.003)) == "AAAA=1005 AAAC>AAAA"

  outcome = fold(rows([("AAAA", 5000), ("AAAC", 25)]), dna(0.003))
  expect summary(outcome) == "AAAA=5000 AAAC=25"
  expect_figures(outcome, [0.0, 5.015])
}

test "a reader that makes no errors has nothing folded" {
  options = Options { ..dna(0.0), significance: each(0.0, 0.5) }
  expect folded([("AA", 1000), ("AT", 1)], options) == "AA=1000 AT=1"
}

test "dropped and added symbols are folded only if they have a rate" {
  counts = [("ACGT", 5000), ("ACT", 4), ("ACGGT", 2)]
  expect folded(counts) == "ACGT=5000 ACT=4 ACGGT=2"
  expect folded(counts, Options { ..dna(0.01), indel_rate: 0.001 })
    == "ACGT=5006 ACT>ACGT ACGGT>ACGT"
}

test "a chain of small errors doesn't join distant values" {
  chain = [("AAAA", 3000), ("AAAT", 10), ("AATT", 1)]
  expect folded(chain, Options { ..dna(0.01), max_distance: 1 }) == "AAAA=3010 AAAT>AAAA AATT=1"
  expect folded(chain, Options { ..dna(0.01), max_distance: 0 }) == "AAAA=3000 AAAT=10 AATT=1"
}

test "variants that are equally common never absorb each other" {
  expect folded([("AT", 1), ("AA", 1)]) == "AA=1 AT=1"
  expect folded([("AT", 5), ("AA", 5)], Options { ..dna(0.01), significance: 0.0 }) == "AA=5 AT=5"
}

test "the parent is the original that explains the most, and not just the commonest" {
  expect folded([("AAAA", 1000), ("AATT", 50), ("ACTT", 1)], Options {
    ..dna(0.01),
    max_distance: 3,
  }) == "AAAA=1000 AATT=51 ACTT>AATT"
}

test "of two parents that tie, the one whose text comes first wins" {
  expect folded([("TT", 100), ("AA", 100), ("AT", 1)]) == "AA=101 TT=100 AT>AA"
}

test "parents tie even if their odds are added up in different orders, and round differently" {
  counts = [("AAGTACC", 37), ("ACGTTCC", 37), ("AAAGTTCC", 1)]
  expect folded(counts, Options { ..dna(0.01), indel_rate: 0.001 })
    == "AAGTACC=38 ACGTTCC=37 AAAGTTCC>AAGTACC"
}

test "a parent that explains only a billionth more still wins" {
  // With these scores, each change has odds of 1 in 297, and of 1 in 2997.
  variant = Reading { sequence: "AT", confidence: [20, 30] }
  for (count, parent) in [(297_000_000_297, "TT"), (297_000_000_000, "AA")] {
    originals = rows([("AA", 2_997_000_000_000), ("TT", count)])
    expect fold(originals + [variant], dna(0.01)).corrections() == Map.of_pairs([("AT", parent)])
  }
}

test "a character is one symbol, however many bytes it takes" {
  expect folded([("Ж12", 900), ("X12", 1)], Options { ..dna(0.01), max_distance: 1 })
    == "Ж12=901 X12>Ж12"
}

test "case and accents count, and nothing is normalized" {
  (composed, decomposed, capitals) = ("caf\u{e9}", "cafe\u{301}", "CAF\u{c9}")
  counts = [(composed, 1000), (decomposed, 1), (capitals, 1)]
  expect folded(counts, dna(0.003)) == "{composed}=1000 {capitals}=1 {decomposed}=1"

  outcome = fold(rows(counts), Options { ..dna(0.003), indel_rate: 0.001 })
  expect summary(outcome) == "{composed}=1001 {capitals}=1 {decomposed}>{composed}"
  expect_figures(outcome, [0.0, 0.0, 0.0005015])
}

test "symbols that the search's quick tests can't tell apart still count as errors" {
  // Ł is U+0141, so it has the same low byte as the A that it replaces.
  gene = "ACGT".repeat(25)
  two_errors = "Ł{gene[1..48]}Ł{gene[49..]}"
  three_errors = "Ł{gene[1..48]}Ł{gene[49..96]}Ł{gene[97..]}"
  readings = rows([(gene, 1000), (two_errors, 1), (three_errors, 1)])
  outcome = fold(readings, Options { ..dna(0.003), indel_rate: each(0.0, 0.001) })
  expect summary(outcome) == "{gene}=1001 {two_errors}>{gene} {three_errors}=1"
  expect is_close(outcome.variants[1].expected, 0.001006, 1e-4)
  expect outcome.variants[2].expected == 0.0
}

test "empty input, empty sequences and the largest total are all folded" {
  expect folded([]) == ""
  expect folded([("", 1), ("A", 90)], Options { ..dna(0.01), indel_rate: 0.01 }) == "A=91 >A"
  expect folded([("A", Int.max_value() - 7), ("C", 7)]) == "A={Int.max_value()} C>A"
}
