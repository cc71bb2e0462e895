// The model of errors: how often one sequence is misread as another.
//
// Everything here is odds against a correct reading, and not a plain chance. An original's count is
// its number of correct readings, so that count times the odds is the number of misreadings to
// expect, and there's no need to guess how many copies there really were.

import ./options { Distance, Options }
import ./readings { Tally }
import ./wide { Wide, one, zero }

const error_chance_at_score: List<F64> =
  List.filled_by(256, score => F64(10.0).pow(F64(score) / -10.0))

// A sequence that may be a misreading, with the odds of each error that could have made it.
pub data Suspect {
  symbols: List<Char>,
  // The odds that each symbol would be read in place of some other one.
  change_odds: List<Wide>,
  drop_odds: Wide,
  add_odds: Wide,
} where change_odds.size == symbols.size

pub fn Suspect.new(tally: Tally, options: Options) -> Suspect {
  symbols = tally.sequence.char_list()
  errors = errors_to_expect(tally, symbols.size, options)
  indel_rate = Wide.of(options.indel_rate)
  no_error = (1.0 - options.indel_rate) * (1.0 - options.error_rate)
  Suspect {
    symbols,
    change_odds: errors.map(wrong => odds_of_one_change(wrong, tally.count, options)),
    drop_odds: indel_rate.over(no_error),
    add_odds: indel_rate.over(F64(options.alphabet_size)),
  }
}

// Returns how many of the tally's readings of each symbol are expected to be wrong. It adds up
// chances and not scores, since one doubtful reading in a hundred can make most errors.
fn errors_to_expect(tally: Tally, size: Size, options: Options) -> List<F64> {
  var errors = List.filled(size, 0.0)
  for row in tally.rows {
    for at in 0..size {
      errors[at] += F64(row.count)
        * if row.confidence.is_empty() {
          options.error_rate
        } else {
          error_chance_at_score[row.confidence[at]]
        }
    }
  }

  errors
}

// The lowest scores say that a symbol is a pure guess, which makes every symbol equally likely.
fn odds_of_one_change(wrong: F64, count: Int, options: Options) -> Wide {
  right_per_other_symbol = (F64(count) - wrong) * F64(options.alphabet_size - 1)
  if wrong >= right_per_other_symbol { one } else { Wide.of(wrong).over(right_per_other_symbol) }
}

pub fn Suspect.may_have_shifted(self) -> Bool { not (@drop_odds.is_zero and @add_odds.is_zero) }

// Returns how many times `original` is read as the suspect for each time that it's read correctly.
// This adds up every way to do that within the distance limit, so AAAA becomes AAA in four ways.
pub fn odds(original: [Char], suspect: Suspect, max_distance: Distance) -> Wide {
  limit = min(max_distance, original.size + suspect.symbols.size)
  max_shift = if suspect.may_have_shifted() { limit } else { 0 }
  final_shift = suspect.symbols.size - original.size
  if final_shift.abs() > max_shift { return zero }

  // The last error can't come before the part where the two end alike.
  last_error = start_of_run(original, suspect.symbols, final_shift, original.size)

  var with_one_fewer = Table { lowest_shift: 0, lanes: [] }, total = zero
  for errors in 0..limit + 1 {
    spare = limit - errors
    first_needed = if spare <= 1 { last_error - spare } else { 0 }

    // Any other shift takes more errors to reach, or to come back from, than there are.
    lowest_shift = max(-min(errors, max_shift), final_shift - spare)
    highest_shift = min(min(errors, max_shift), final_shift + spare)
    var lanes = List<List<Wide>>()
    for shift in lowest_shift..highest_shift + 1 {
      start = start_of_run(original, suspect.symbols, shift, first_needed)
      lanes.push(next_lane(original, suspect, errors, shift, start, with_one_fewer))
    }

    with_one_fewer = Table { lowest_shift, lanes }
    total = total.plus(cell(with_one_fewer.lane(final_shift), original.size))
  }

  total
}

// The odds that the original's first i symbols are read as the suspect's first i + shift, with one
// exact number of errors. There's a lane for each shift, and what's left out counts as zero.
type Table { lowest_shift: Int, lanes: List<List<Wide>> }

fn Table.lane(self, shift: Int) -> [Wide] {
  at = shift - @lowest_shift
  if 0 <= at < @lanes.size { @lanes[at][..] } else { [] }
}

fn cell(lane: [Wide], i: Int) -> Wide {
  if 0 <= i < lane.size { lane[i] } else { zero }
}

// Goes back along a lane from `end` for as long as the symbols agree. The cells from there on don't
// depend on the lane's earlier ones.
fn start_of_run(original: [Char], read: [Char], shift: Int, end: Int) -> Int {
  first = max(0, -shift)
  var i = max(first, min(end, min(original.size, read.size - shift)))
  while i > first and original[i - 1] == read[i + shift - 1] { i -= 1 }
  i
}

// Works out a lane's cells from `start` on.
fn next_lane(
  original: [Char],
  suspect: Suspect,
  errors: Size,
  shift: Int,
  start: Int,
  with_one_fewer: Table,
) -> List<Wide> {
  before_drop = with_one_fewer.lane(shift + 1)
  before_add = with_one_fewer.lane(shift - 1)
  before_change = with_one_fewer.lane(shift)
  var lane = List.filled(original.size + 1, zero), latest = zero
  for i in start..min(original.size, suspect.symbols.size - shift) + 1 {
    j = i + shift
    dropping = cell(before_drop, i - 1).times(suspect.drop_odds)
    adding = cell(before_add, i).times(suspect.add_odds)
    otherwise = if i == 0 or j == 0 {
      if i == j and errors == 0 { one } else { zero }
    } else if original[i - 1] == suspect.symbols[j - 1] {
      latest
    } else {
      cell(before_change, i - 1).times(suspect.change_odds[j - 1])
    }

    latest = dropping.plus(adding).plus(otherwise)
    lane[i] = latest
  }

  lane
}
