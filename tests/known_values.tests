// Cases of folding when the caller knows which values were issued.

import denoise { Options, fold }
import ./cases { digits, dna, expect_figures, folded, knowing, rows, summary, with_pairs }

test "a known value is never absorbed, and the list's order, repeats and extras don't matter" {
  counts = [("8000", 1000), ("8001", 3), ("8002", 2)]
  expect folded(counts, digits(0.009)) == "8000=1005 8001>8000 8002>8000"

  outcome = fold(rows(counts), knowing(["8000", "8001"], digits(0.009)))
  expect summary(outcome) == "8000=1002 8001=3 8002>8000"
  expect_figures(outcome, [0.0, 1.0091, 1.0121])
  expect fold(rows(counts), knowing(["8001", "9999", "8000", "8001"], digits(0.009))) == outcome
}

test "known values match exactly" {
  options = knowing(["at", "AT ", "A", "ATT", "ÁT", ""], dna(0.01))
  expect folded([("AA", 1000), ("AT", 1)], options) == "AA=1001 AT>AA"
  expect folded([("A", 90), ("", 1)], Options { ..options, indel_rate: 0.01 }) == "A=90 =1"
}

test "a variant that would be promoted goes to a known value, and its figures stay" {
  readings = rows([("8000", 100), ("3000", 40)])
  (before, after) =
    (fold(readings, digits(0.009)), fold(readings, knowing(["8000"], digits(0.009))))
  expect summary(before) == "8000=100 3000=40" and summary(after) == "8000=140 3000>8000"
  expect_figures(after, [0.0, 0.10091])
  expect after.variants[1].expected == before.variants[1].expected
  expect after.variants[1].p_value == before.variants[1].p_value
}

test "a known value doesn't take a variant that min_expected keeps, or errors couldn't make" {
  options = each(
    Options { ..digits(0.009), min_expected: 0.5 },
    with_pairs(digits(0.009), [('8', '3', 0.0)]),
    Options { ..digits(0.009), max_distance: 0 },
  )

  expect folded([("8000", 100), ("3000", 40)], knowing(["8000"], options)) == "8000=100 3000=40"
}

test "a known value only takes variants that were read less often than it was" {
  options = knowing(["8000"], digits(0.009))
  expect folded([("8000", 40), ("9000", 39)], options) == "8000=79 9000>8000"
  expect folded([("8000", 40), ("9000", 40)], options) == "8000=40 9000=40"
  expect folded([("8000", 40), ("9000", 41)], options) == "9000=41 8000=40"
  expect folded([("8000", 0), ("9000", 1)], options) == "9000=1"
}

test "a variant goes to the known value that explains the most, or the first that ties" {
  options = knowing(each(["1111", "1177"], ["1177", "1111"]), digits(0.009))
  counts = [("1111", 300), ("1177", 200), ("1117", 50)]
  expect folded(counts, options) == "1111=350 1177=200 1117>1111"
  expect folded(counts, with_pairs(options, [('7', '1', 0.02)])) == "1111=300 1177=250 1117>1177"
  expect folded([("1111", 300), ("1177", 300), ("1117", 50)], options)
    == "1111=350 1177=300 1117>1111"
}

test "known values tie even if their odds round differently" {
  counts = [("AAGTACC", 37), ("ACGTTCC", 37), ("AAAGTTCC", 20)]
  options = knowing(["ACGTTCC", "AAGTACC"], Options { ..dna(0.01), indel_rate: 0.001 })
  expect folded(counts, options) == "AAGTACC=57 ACGTTCC=37 AAAGTTCC>AAGTACC"
}

test "a known value is only preferred for a variant that would stand alone" {
  options = knowing(["1777"], digits(0.009))
  expect folded([("1777", 500), ("1111", 300), ("1117", 1)], options)
    == "1777=500 1111=301 1117>1111"
  expect folded([("1777", 500), ("1111", 300), ("1117", 40)], options)
    == "1777=540 1111=300 1117>1777"
}

test "a variant that a known value takes explains nothing, so no chain forms" {
  counts = [("8000", 1000), ("8033", 40), ("8333", 1)]
  expect folded(counts, digits(0.009)) == "8000=1000 8033=41 8333>8033"

  outcome = fold(rows(counts), knowing(["8000"], digits(0.009)))
  expect summary(outcome) == "8000=1040 8033>8000 8333=1" and outcome.variants[2].expected == 0.0
}
