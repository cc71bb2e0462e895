// Cases of folding with a rate for particular pairs of symbols.

import denoise { Options, Reading, fold }
import ../helpers { is_close }
import ./cases { digits, expect_figures, folded, knowing, look_alikes, rows, summary, with_pairs }

test "a listed pair explains more, in its own direction only" {
  options = each(digits(0.009), with_pairs(digits(0.009), [('3', '8', 0.04)]))
  usual = fold(rows(look_alikes), options)
  expect summary(usual) == "8000=1000 3000=40 5000=40"
  expect_figures(usual, [0.0, 1.0091, 1.0091])

  listed = fold(rows(look_alikes), with_pairs(digits(0.009), [('8', '3', 0.04)]))
  expect summary(listed) == "8000=1040 3000>8000 5000=40"
  expect_figures(listed, [0.0, 42.017, 1.0504])
}

test "a listed pair can make a rarer original the parent" {
  counts = [("11", 300), ("77", 100), ("17", 1)]
  expect folded(counts, digits(0.009)) == "11=301 77=100 17>11"

  outcome = fold(rows(counts), with_pairs(digits(0.009), [('7', '1', 0.02)]))
  expect summary(outcome) == "11=300 77=101 17>77"
  expect is_close(outcome.variants[2].expected, 2.3603, 1e-4)
}

test "a total above a half is shared as if it were a half" {
  options = with_pairs(digits(0.0), [('8', '3', 0.5), ('8', '0', 0.5)])
  outcome = fold(rows(look_alikes), options)
  expect summary(outcome) == "8000=1040 3000>8000 5000=40"
  expect outcome.variants.map(variant => variant.expected) == [0.0, 500.0, 0.0]
}

test "a change whose rate is 0 never happens" {
  options = Options {
    ..with_pairs(digits(0.009), [('8', '3', 0.0)]),
    significance: each(1e-6, 0.0),
  }

  variant = Reading { sequence: "3000", confidence: List.filled(each(0, 4), u8(3)) }
  outcome = fold([Reading { sequence: "8000", count: 1000 }, variant], options)
  expect summary(outcome) == "8000=1000 3000=1" and outcome.variants[1].expected == 0.0
}

test "a symbol whose total is 0 isn't changed, whether or not its sequence is known" {
  options = with_pairs(Options { error_rate: 0.01, alphabet_size: 2 }, [('A', 'B', 0.0)])
  outcome = fold(rows([("AA", 100), ("AC", 1)]), each(options, knowing(["AA"], options)))
  expect summary(outcome) == "AA=100 AC=1" and outcome.variants[1].expected == 0.0
}

test "a symbol that can't be changed can still be dropped, and another added" {
  options = Options { ..with_pairs(digits(0.009), [('8', '3', 0.0)]), indel_rate: 0.001 }
  outcome = fold(rows([("8000", 1000), ("3000", 1)]), options)
  expect summary(outcome) == "8000=1001 3000>8000"
  expect_figures(outcome, [0.0, 0.00020202])
}
