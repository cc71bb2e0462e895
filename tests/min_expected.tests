// Cases of the rare values that `min_expected` keeps.

import denoise { Options, Reading, fold }
import ../helpers { is_close }
import ./cases { digits, dna, folded, rows, summary }

test "with min_expected, a serial number that was read twice doesn't absorb its neighbors" {
  serials = List.filled_by(10_000, n => Reading {
    sequence: n.zero_pad(4),
    count: if n == 1234 { 2 } else { 1 },
  })

  options = digits(1e-6)
  by_default = fold(serials, options).corrected_counts()
  expect by_default.size == 9478 and by_default.get("1234") == 524

  outcome = fold(serials, Options { ..options, min_expected: 0.001 })
  expect outcome.corrected_counts().size == 10_000 and outcome.corrections().is_empty()
}

test "a single reading is kept if its expected is below min_expected, and its figures stay" {
  readings = rows([("AAAAAAAAAA", 6), ("AAAAAAAAAC", 1), ("GGAAAAAAAA", 1)])
  outcome =
    fold(readings, Options { ..dna(0.002), min_expected: 0.0001, significance: each(1e-6, 0.0) })
  expect summary(outcome) == "AAAAAAAAAA=7 AAAAAAAAAC>AAAAAAAAAA GGAAAAAAAA=1"
  expect is_close(outcome.variants[1].expected, 0.004008, 1e-3)
  expect is_close(outcome.variants[2].expected, 2.677e-6, 1e-3)
  expect outcome.variants[2].p_value == 1.0
}

test "an expected that equals min_expected isn't below it" {
  counts = [("AAAAAAAAAA", 6), ("AAAAAAAAAC", 1), ("GGAAAAAAAA", 1)]
  reported = fold(rows(counts), Options { ..dna(0.002), min_expected: 0.0001 }).variants[2].expected
  expect folded(counts, Options { ..dna(0.002), min_expected: reported })
    == "AAAAAAAAAA=8 AAAAAAAAAC>AAAAAAAAAA GGAAAAAAAA>AAAAAAAAAA"
  expect folded(counts, Options { ..dna(0.002), min_expected: reported.nextafter(1.0) })
    == "AAAAAAAAAA=7 AAAAAAAAAC>AAAAAAAAAA GGAAAAAAAA=1"
}

test "min_expected is compared with all the originals' shares together" {
  counts = [("AAAA", 6), ("AACC", 6), ("AAAC", 1)]
  expect is_close(fold(rows(counts), dna(0.002)).variants[2].expected, 0.008016, 1e-3)
  expect folded(counts, Options { ..dna(0.002), min_expected: 0.005 }) == "AAAA=7 AACC=6 AAAC>AAAA"
  expect folded(counts, Options { ..dna(0.002), min_expected: 0.01 }) == "AAAA=6 AACC=6 AAAC=1"
}

test "a variant that min_expected keeps can absorb rarer ones" {
  counts = [("AAAAAAAAAA", 6), ("GGAAAAAAAA", 2), ("GGAAAAAAAT", 1)]
  expect folded(counts, dna(0.002)) == "AAAAAAAAAA=8 GGAAAAAAAA>AAAAAAAAAA GGAAAAAAAT=1"
  expect folded(counts, Options { ..dna(0.002), min_expected: 0.0001 })
    == "AAAAAAAAAA=6 GGAAAAAAAA=3 GGAAAAAAAT>GGAAAAAAAA"
}

test "README.md's example is the same at the highest min_expected" {
  counts = [("GATTACA", 3000), ("GATTACT", 12), ("CATTACA", 90)]
  expect folded(counts, Options { ..dna(0.01), indel_rate: 0.001, min_expected: each(0.0, 1.0) })
    == "GATTACA=3012 CATTACA=90 GATTACT>GATTACA"
}
