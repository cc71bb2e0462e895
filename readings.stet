// The input, and how rows that have the same sequence are put together.

import ./known
import ./problem { Problem }

pub type Count = Int where it >= 0

// A Phred score: a symbol is wrong 1 time in 10 at a score of 10, 1 in 100 at 20, and so on.
pub type Confidence = u8

// A sequence and how many times it was read. `confidence` is either empty or has a score for each
// symbol, and a symbol is a Unicode code point.
pub data Reading { sequence: Text, count: Count = 1, confidence: List<Confidence> = [] }

Reading is Ordered

// All the rows that have one sequence, the sum of their counts, and whether it's a known value.
pub data Tally { sequence: Str, count: Count, rows: [Reading], is_known: Bool = false }

pub spec fn Tally.is_sound(self) -> Bool {
  @count > 0
    and @count == @rows.sum(row => row.count)
    and every row in @rows { row.sequence == @sequence and has_fitting_scores(row) }
}

spec fn has_fitting_scores(row: Reading) -> Bool {
  row.confidence.is_empty() or row.confidence.size == row.sequence.char_count()
}

// Sorts the rows by all of their fields. Whatever is worked out from them afterward, down to the
// rounding of a float, is then the same for every order of the input.
pub fn in_standard_order(readings: [Reading]) -> List<Reading> {
  claim is_permutation(result, readings) and is_sorted_by_sequence(result)

  readings.sorted()
}

pub proof fn standard_order_is_unique(a: [Reading], b: [Reading]) {
  require is_permutation(a, b)
  claim identical(in_standard_order(a), in_standard_order(b))
}

pub spec fn are_foldable(readings: [Reading]) -> Bool {
  readings.sum(row => row.count) <= Int.max_value()
    and every row in readings { has_fitting_scores(row) }
}

// Refuses rows that can't be folded.
pub fn check(readings: [Reading]) fails Problem {
  claim succeeds == are_foldable(readings)

  var total = 0
  for reading in readings {
    scores = reading.confidence.size
    if scores != 0 and scores != reading.sequence.char_count() {
      fail :confidence_does_not_fit(reading.sequence)
    }

    total = total.checked_add(reading.count) else fail :total_too_large
  }
}

pub spec fn times_read(readings: [Reading], sequence: Str) -> Int {
  readings.sum(row => if row.sequence == sequence { row.count } else { 0 })
}

pub spec fn is_sorted_by_sequence(rows: [Reading]) -> Bool {
  every j in 0..rows.size {
    every i in 0..j { rows[i].sequence <= rows[j].sequence }
  }
}

// All that folding and learning ask of their tallies.
pub spec fn are_ready(tallies: [Tally], known_values: [Text]) -> Bool {
  are_distinct(tallies)
    and are_in_order(tallies)
    and tallies.sum(tally => tally.count) <= Int.max_value()
    and every tally in tallies {
      tally.is_sound() and tally.is_known == known_values.has(tally.sequence)
    }
}

spec fn are_distinct(tallies: [Tally]) -> Bool {
  every j in 0..tallies.size {
    every i in 0..j { tallies[i].sequence != tallies[j].sequence }
  }
}

// Whether the commonest come first, and those that tie are in the order of their text.
spec fn are_in_order(tallies: [Tally]) -> Bool {
  every j in 0..tallies.size {
    every i in 0..j {
      tallies[i].count > tallies[j].count
        or tallies[i].count == tallies[j].count and tallies[i].sequence < tallies[j].sequence
    }
  }
}

// Returns a tally for each sequence that was read at least once, commonest first. Both lists have
// to be in the standard order, which also settles ties.
pub fn tally(sorted: [Reading], known_values: [Text]) -> List<Tally> {
  proved require is_sorted_by_sequence(sorted) and are_foldable(sorted)
  proved require known.are_in_order(known_values)
  claim result.sum(found => found.count) == sorted.sum(row => row.count)
  claim are_ready(result, known_values)
  claim every found in result { found.count == times_read(sorted, found.sequence) }
  claim every row in sorted {
    row.count == 0 or result.any(found => found.sequence == row.sequence)
  }

  var tallies = List<Tally>(), start: Size = 0
  while start < sorted.size {
    invariant start <= sorted.size and are_distinct(tallies)
    invariant every found in tallies {
      found.is_sound() and found.is_known == known_values.has(found.sequence)
    }

    invariant every j in 0..tallies.size {
      every i in 0..j { tallies[i].sequence < tallies[j].sequence }
    }

    invariant start == sorted.size
      or every found in tallies { found.sequence < sorted[start].sequence }

    sequence = sorted[start].sequence[..]
    var end = start + 1
    while end < sorted.size and sorted[end].sequence == sequence { end += 1 }
    rows = sorted[start..end]
    count = total_count(rows)
    proof run_has_every_copy(sorted, start, end)
    if count > 0 {
      tallies.push(Tally { sequence, count, rows, is_known: known.has(known_values, sequence) })
    }

    start = end
  }

  tallies.sort_by_int(found => -found.count)
  tallies
}

fn total_count(rows: [Reading]) -> Count {
  proved require rows.sum(row => row.count) <= Int.max_value()
  claim result == rows.sum(row => row.count)

  var total = 0
  for reading in rows { total += reading.count }
  total
}

// In sorted rows, a sequence has no copies before its run or after it.
proof fn run_has_every_copy(sorted: [Reading], start: Int, end: Int) {
  require is_sorted_by_sequence(sorted), 0 <= start < end <= sorted.size
  require every i in start..end { sorted[i].sequence == sorted[start].sequence }
  require start == 0 or sorted[start - 1].sequence != sorted[start].sequence
  require end == sorted.size or sorted[end].sequence != sorted[start].sequence
  claim sorted[start..end].sum(row => row.count) == times_read(sorted, sorted[start].sequence)

  spec sequence = sorted[start].sequence
  prove times_read(sorted[..start], sequence) == 0
  prove times_read(sorted[end..], sequence) == 0
}
