// Cases of how scores bear on folding, and of the calls that make them.

import denoise { Reading, confidence_from_chance, confidence_from_fastq, fold }
import ../helpers { is_close }
import ./cases { digits, dna, expect_figures, look_alikes, rows, summary, with_pairs }

test "low confidence in the symbol that differs turns an original into a misreading" {
  original = Reading { sequence: "ACGT", count: 1000 }
  doubtful = Reading { sequence: "ACGA", count: 30, confidence: [35, 35, 35, 10] }
  sure = Reading { sequence: "ACGA", count: 30, confidence: [10, 10, 10, 35] }
  expect summary(fold([original, doubtful], dna(0.01))) == "ACGT=1030 ACGA>ACGT"
  expect summary(fold([original, sure], dna(0.01))) == "ACGT=1000 ACGA=30"
}

test "a few doubtful readings don't hide a thousand sure ones" {
  // At a score of 40, errors make about 33 of these.
  original = Reading { sequence: "ACGT", count: 1_000_000, confidence: [40, 40, 40, 40] }
  sure = Reading { sequence: "ACGA", count: 1000, confidence: [40, 40, 40, 40] }
  doubtful = Reading { sequence: "ACGA", count: 30, confidence: [40, 40, 40, 3] }
  expect summary(fold([original, sure], dna(0.01))) == "ACGT=1000000 ACGA=1000"
  expect summary(fold([original, sure, doubtful], dna(0.01))) == "ACGT=1000000 ACGA=1030"
}

test "scores say how likely a change is, and pair_rates says how it's shared" {
  (score, verdicts, figures) = each(
    (20, "8000=1000 3000=40 5000=40", [0.0, 8.4175, 0.21044]),
    (0, "8000=1080 3000>8000 5000>8000", [0.0, 1000.0, 187.5]),
  )

  var readings = rows(look_alikes)
  for edit reading in readings[1..] { reading.confidence = List.filled(4, u8(score)) }
  outcome = fold(readings, with_pairs(digits(0.009), [('8', '3', 0.04)]))
  expect summary(outcome) == verdicts
  expect_figures(outcome, figures)
}

test "a row with no scores counts as having the score of its true symbol's total" {
  scored = Reading { sequence: "3000", count: 20, confidence: [30, 30, 30, 30] }
  readings = rows([("8000", 1000), ("3000", 20)]) + [scored]
  outcome = fold(readings, with_pairs(digits(0.009), [('8', '3', 0.04)]))
  expect summary(outcome) == "8000=1000 3000=40"
  expect_figures(outcome, [0.0, 5.814])
}

test "one reading at a chance of 1.0 doesn't outweigh nine doubtful ones" {
  original = Reading { sequence: "8000", count: 1000 }
  doubtful = Reading { sequence: "3000", count: 9, confidence: [10, 10, 10, 10] }
  certain = Reading { sequence: "3000", confidence: List.filled(4, confidence_from_chance(1.0)) }
  outcome = fold([original, doubtful, certain], digits(0.009))
  expect summary(outcome) == "8000=1010 3000>8000"
  expect is_close(outcome.variants[1].expected, 5.86, 1e-3)

  // A score that's given directly is taken at its word.
  given = Reading { sequence: "3000", confidence: [255, 255, 255, 255] }
  expect summary(fold([original, doubtful, given], digits(0.009))) == "8000=1000 3000=10"
}

expect [0.0, 0.5, 0.9, 0.98, 0.99, 0.999].map(chance => confidence_from_chance(chance))
  == [0, 3, 10, 17, 20, 30]

expect [0.9999, 0.99999, 1.0].map(chance => confidence_from_chance(chance)) == [40, 40, 40]

test "a chance gets the nearest score, up to 40" {
  offset = each(-0.45, 0.0, 0.45)
  for score in 1..=120 {
    chance = 1.0 - F64(10.0).pow((F64(score) + offset) / -10.0)
    expect confidence_from_chance(chance) == min(score, 40)
  }
}

expect confidence_from_fastq("!+I~") is some(scores) and scores == [0, 10, 40, 93]
expect confidence_from_fastq("II I") is none and confidence_from_fastq("IIé") is none
