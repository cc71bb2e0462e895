import ./alignments { odds }
import ./helpers { is_close }
import ./readings { Reading }

const dna = Options { error_rate: 0.01, alphabet_size: 4 }

fn odds_of_rows(original: Str, rows: [Reading], options: Options) -> F64 {
  tally = Tally { sequence: rows[0].sequence, count: rows.sum(row => row.count), rows }
  odds(original.char_list(), Suspect(tally, Rates(options), options), options.max_distance)
    .to_float()
}

fn odds_of(original: Str, sequence: Str, options: Options) -> F64 {
  odds_of_rows(original, [Reading { sequence }], options)
}

test "an error is shared among the symbols that it could give" {
  expect is_close(odds_of("ACGT", "ACGA", dna), 1.0 / 297.0)
  expect is_close(odds_of("ACGT", "TCGA", dna), 1.0 / (297.0 * 297.0))
  expect is_close(odds_of("1234", "1235", Options { ..dna, alphabet_size: 10 }), 1.0 / 891.0)
}

test "nothing is explained beyond the limit, or by errors that never happen" {
  expect odds_of("ACGT", "TTGA", dna) == 0.0
  expect odds_of("ACGT", "ACG", dna) == 0.0
  expect odds_of("ACGT", "ACGA", Options { ..dna, error_rate: 0.0 }) == 0.0
}

test "a run of one symbol can lose any of them" {
  options = Options { ..dna, indel_rate: 0.001, max_distance: 1 }
  expect is_close(odds_of("CAAAAG", "CAAAG", options), 4.0 * odds_of("CAAAAG", "AAAAG", options))
}

test "only the score of the symbol that differs matters" {
  doubtful = Reading { sequence: "ACGA", confidence: [40, 40, 40, 10] }
  sure = Reading { sequence: "ACGA", confidence: [10, 10, 10, 30] }
  expect is_close(odds_of_rows("ACGT", [doubtful], dna), 1.0 / 27.0)
  expect is_close(odds_of_rows("ACGT", [sure], dna), 1.0 / 2997.0)
}

test "scores are averaged by their counts, and a row with none uses the error rate" {
  // The error rate is a score of 20, so the mean is 30.
  scored = Reading { sequence: "A", count: 1, confidence: [50] }
  unscored = Reading { sequence: "A", count: 2 }
  expect is_close(odds_of_rows("T", [scored, unscored], dna), 1.0 / 2997.0)
}

test "an error rate of 0 rules errors out only if some reading has no scores" {
  options = Options { ..dna, error_rate: 0.0 }
  scored = Reading { sequence: "A", confidence: [10] }
  expect odds_of_rows("T", [scored, Reading { sequence: "A" }], options) == 0.0
  expect is_close(
    odds_of_rows("T", [scored, Reading { sequence: "A", count: 0 }], options),
    1.0 / 27.0,
  )
}

test "a guess is no likelier than the right symbol" {
  expect odds_of_rows("T", [Reading { sequence: "A", confidence: [each(0, 1)] }], dna) == 1.0
}
