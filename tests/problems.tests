// Cases of the input that folding and learning refuse, and of which problem they report.

import denoise { Rate, Reading, fold, learn_pair_rates }
import ./cases { different_symbols, digits, dna, look_alikes, rows, with_pairs }

test "the same problem is reported for every order of the input" {
  a = Reading { sequence: "A", confidence: [1, 2] }
  b = Reading { sequence: "B", confidence: [1, 2] }
  expect fold(each([a, b], [b, a]), dna(0.01)) fails :confidence_does_not_fit("A")
  expect fold(rows([("A", Int.max_value()), ("A", 1)]), dna(0.01)) fails :total_too_large
}

test "a pair that's listed twice, or a symbol that's paired with itself, is refused" {
  readings = rows(look_alikes)
  options = digits(each(0.0, 0.009))
  twice = with_pairs(options, [('8', '3', 0.5), ('8', '0', 0.5), ('8', '3', each(0.5, 0.1))])
  expect fold(readings, twice) fails :pair_listed_twice('8', '3')
  expect learn_pair_rates(readings, twice) fails :pair_listed_twice('8', '3')

  itself = with_pairs(options, [('8', '3', 0.5), ('8', '8', each(0.0, 0.1))])
  expect fold(readings, itself) fails :symbol_paired_with_itself('8')
  expect learn_pair_rates(readings, itself) fails :symbol_paired_with_itself('8')
}

test "the same problem is reported for every order of pair_rates" {
  var entries: List<(Char, Char, Rate)> = [('8', '8', 0.1), ('7', '1', 0.1), ('7', '1', 0.2)]
  entries.swap(0, each(0..3))
  expect fold([], with_pairs(digits(0.009), entries)) fails :pair_listed_twice('7', '1')
}

test "learning fails where folding does, before it looks for problems of its own" {
  options = with_pairs(dna(0.0), [('A', 'A', 0.1)])
  misfit = Reading { sequence: "A", confidence: [1, 2] }
  expect learn_pair_rates([misfit], options) fails :confidence_does_not_fit("A")
  expect learn_pair_rates(rows([("A", Int.max_value()), ("C", 1)]), options) fails :total_too_large
}

test "a problem with the readings comes first, then with the pairs, the error rate and the symbols" {
  self_paired: List<(Char, Char, Rate)> = [('A', 'A', 0.1)]
  unread = Reading { sequence: "AA", count: 0, confidence: [30] }
  expect fold([unread], with_pairs(dna(0.003), self_paired)) fails :confidence_does_not_fit("AA")

  too_many = rows([(different_symbols(257), 1)])
  options = dna(0.0)
  expect learn_pair_rates(too_many, options) fails :error_rate_is_zero
  expect learn_pair_rates(
    too_many,
    with_pairs(options, self_paired),
  ) fails :symbol_paired_with_itself('A')
}
