fn row(sequence: Str, count: Count) -> Reading { Reading { sequence, count } }

fn tallied(readings: [Reading]) -> List<Text> {
  sorted = in_standard_order(readings)
  tally(sorted, []).map(found => "{found.sequence}={found.count}")
}

test "rows with the same sequence are added up, and the commonest comes first" {
  expect tallied([row("B", 2), row("A", 3), row("B", 2)]) == ["B=4", "A=3"]
}

test "sequences that tie are in the order of their text" {
  expect tallied([row("B", 1), row("", 1), row("A", 1)]) == ["=1", "A=1", "B=1"]
}

test "a sequence that was never read is left out" {
  expect tallied([row("A", 0), row("B", 0), row("B", 1)]) == ["B=1"]
  expect tallied([]).is_empty()
}

test "there is a score for each symbol, and not for each byte" {
  check([Reading { sequence: "Ж1", confidence: [30, 30] }])
  expect check([
    Reading { sequence: "Ж1", confidence: [30, 30, 30] },
  ]) fails :confidence_does_not_fit("Ж1")
}

test "the total has to fit an Int" {
  check([row("A", Int.max_value() - 1), row("B", 1)])
  expect check([row("A", Int.max_value()), row("B", 1)]) fails :total_too_large
}
