// The input, and how rows that have the same sequence are put together.

pub type Count = Int where it >= 0

// A Phred score: a symbol is wrong 1 time in 10 at a score of 10, 1 in 100 at 20, and so on.
pub type Confidence = u8

// A sequence and how many times it was read. `confidence` is either empty or has a score for each
// symbol, and a symbol is a Unicode code point.
pub data Reading { sequence: Text, count: Count = 1, confidence: List<Confidence> = [] }

Reading is Ordered

pub type Problem = confidence_does_not_fit(Text) | total_too_large

Problem is Shown {
  fn text(self) -> Text {
    match self {
      :confidence_does_not_fit(sequence) => "{sequence} needs one score for each symbol, or none"
      :total_too_large => "the counts add up to more than {Int.max_value()}"
    }
  }
}

// All the rows that have one sequence, and the sum of their counts.
pub data Tally { sequence: Str, count: Count, rows: [Reading] }

// Sorts the rows by all of their fields. Whatever is worked out from them afterward, down to the
// rounding of a float, is then the same for every order of the input.
pub fn in_standard_order(readings: [Reading]) -> List<Reading> { readings.sorted() }

// Refuses rows that can't be folded.
pub fn check(readings: [Reading]) fails Problem {
  var total = 0
  for reading in readings {
    scores = reading.confidence.size
    if scores != 0 and scores != reading.sequence.char_count() {
      fail :confidence_does_not_fit(reading.sequence)
    }

    total = total.checked_add(reading.count) else fail :total_too_large
  }
}

// Returns a tally for each sequence that was read at least once, commonest first. The rows have to
// be in the standard order, which also settles ties.
pub fn tally(sorted: [Reading]) -> List<Tally> {
  var tallies = List<Tally>()
  for rows in sorted.chunks_by(row => row.sequence[..]) {
    count = rows.sum(row => row.count)
    if count > 0 {
      tallies.push(Tally { sequence: rows[0].sequence, count, rows })
    }
  }

  tallies.sort_by_int(each_tally => -each_tally.count)
  tallies
}
