fn row(sequence: Str, count: Count) -> Reading { Reading { sequence, count } }

fn tallied(readings: [Reading]) -> List<Text> {
  sorted = in_standard_order(readings)
  tally(sorted, []).map(found => "{found.sequence}={found.count}")
}

test "rows with the same sequence are added up, and the commonest comes first" {
  expect tallied([row("B", 2), row("A", 3), row("B", 2)]) == ["B=4", "A=3"]
}

test "sequences that tie are in the order of their text" {
  expect tallied([row("B", 1), row("", 1), row("A", 1)]) == ["=1", "A=1", "B=1"]
}

test "a sequence that was never read is left out" {
  expect tallied([row("A", 0), row("B", 0), row("B", 1)]) == ["B=1"]
  expect tallied([]).is_empty()
}

test "there is a score for each symbol, and not for each byte" {
  check([Reading { sequence: "Ж1", confidence: [30, 30] }])
  expect check([
    Reading { sequence: "Ж1", confidence: [30, 30, 30] },
  ]) fails :confidence_does_not_fit("Ж1")
}

test "the total has to fit an Int" {
  check([row("A", Int.max_value() - 1), row("B", 1)])
  expect check([row("A", Int.max_value()), row("B", 1)]) fails :total_too_large
}

test "each problem says what's wrong" {
  expect "{Problem.confidence_does_not_fit("AC")}" == "AC needs one score for each symbol, or none"
  expect "{Problem.total_too_large}" == "the counts add up to more than 9223372036854775807"
  expect "{Problem.pair_listed_twice('8', '3')}" == "8 read as 3 is listed twice"
  expect "{Problem.symbol_paired_with_itself('8')}"
    == "8 read as 8 isn't an error, so it can't have a rate"
  expect "{Problem.error_rate_is_zero}" == "learning needs an error_rate above 0 to start from"
  expect "{Problem.too_many_symbols}" == "learning takes at most 256 different symbols"
}
