// How often one sequence is misread as another, which is the sum of the odds of every way to line
// the two up.

part proofs/alignments

import ./distance
import ./misreading { Suspect }
import ./options { Distance, Options }
import ./pairs
import ./wide { Wide, one, zero }

// Returns how many times `original` is read as the suspect for each time that it's read correctly.
// This adds up every way to do that within the distance limit, so AAAA becomes AAA in four ways.
pub fn odds(original: [Char], suspect: Suspect, max_distance: Distance) -> Wide {
  claim identical(result, odds_within(original, suspect, max_distance))

  limit = min(max_distance, original.size + suspect.symbols.size)
  max_shift = if suspect.may_shift { limit } else { 0 }
  final_shift = suspect.symbols.size - original.size
  proof more_errors_add_nothing(original, suspect, max_distance)
  proof only_near_ones_have_odds(original, suspect, limit)
  if final_shift.abs() > max_shift { return zero }

  // The last error can't come before the part where the two end alike.
  last_error = start_of_run(original, suspect.symbols, final_shift, original.size)

  var with_one_fewer = Layer { lowest_shift: 0, lanes: [] }, total = zero
  for errors in 0..limit + 1 {
    invariant identical(total, odds_within(original, suspect, errors - 1))
    invariant has_needed_cells(with_one_fewer, original, suspect, errors - 1, limit, last_error)

    spare = limit - errors
    first_needed = first_needed_cell(spare, last_error)

    // Any other shift takes more errors to reach, or to come back from, than there are.
    lowest_shift = max(-min(errors, max_shift), final_shift - spare)
    highest_shift = min(min(errors, max_shift), final_shift + spare)
    var lanes = List<List<Wide>>()
    for shift in lowest_shift..highest_shift + 1 {
      invariant lanes.size == shift - lowest_shift
      invariant every at, lane in lanes {
        is_lane(lane, original, suspect, errors, lowest_shift + at, first_needed)
      }

      start = start_of_run(original, suspect.symbols, shift, first_needed)
      lanes.push(next_lane(original, suspect, errors, shift, start, with_one_fewer))
    }

    with_one_fewer = Layer { lowest_shift, lanes }
    proof other_lanes_are_zero(with_one_fewer, original, suspect, errors, limit, last_error)
    total = total.plus(cell(with_one_fewer.lane(final_shift), original.size))
  }

  total
}

// Returns the first cell of each lane that the answer can depend on, when `spare` more errors may
// follow. With none, that's where the two sequences begin to end alike. With one, that error is the
// last, and may use up the symbol just before. With more, the next error could be anywhere.
fn first_needed_cell(spare: Size, last_error: Size) -> Int {
  if spare <= 1 { last_error - spare } else { 0 }
}

// The odds that the original's first i symbols are read as the suspect's first i + shift, with one
// exact number of errors. There's a lane for each shift, and what's left out counts as zero.
type Layer { lowest_shift: Shift, lanes: List<List<Wide>> }

// How far a symbol has moved, which is no further than any list is long.
type Shift = Int where -(1 << 56) <= it <= 1 << 56

fn Layer.lane(self, shift: Shift) -> [Wide] {
  at = shift - @lowest_shift
  if 0 <= at < @lanes.size { @lanes[at][..] } else { [] }
}

fn cell(lane: [Wide], i: Int) -> Wide {
  if 0 <= i < lane.size { lane[i] } else { zero }
}

// Goes back along a lane from `end` for as long as the symbols agree. The cells from there on don't
// depend on the lane's earlier ones.
fn start_of_run(original: [Char], read: [Char], shift: Int, end: Int) -> Size {
  require -original.size <= shift <= read.size
  claim is_start_of_run(original, read, shift, result) and result <= max(max(0, -shift), end)

  first = max(0, -shift)
  var i = max(first, min(end, min(original.size, read.size - shift)))
  while i > first and original[i - 1] == read[i + shift - 1] { i -= 1 }
  i
}

// Works out a lane's cells from `start` on.
fn next_lane(
  original: [Char],
  suspect: Suspect,
  errors: Size,
  shift: Int,
  start: Int,
  with_one_fewer: Layer,
) -> List<Wide> {
  proved require is_start_of_run(original, suspect.symbols, shift, start)
  proved require every other in shift - 1..shift + 2 {
    is_lane(with_one_fewer.lane(other), original, suspect, errors - 1, other, start - 1)
  }

  claim is_lane(result, original, suspect, errors, shift, start)

  before_drop = with_one_fewer.lane(shift + 1)
  before_add = with_one_fewer.lane(shift - 1)
  before_change = with_one_fewer.lane(shift)
  var lane = List.filled(original.size + 1, zero), latest = zero
  for i in start..min(original.size, suspect.symbols.size - shift) + 1 {
    invariant lane.size == original.size + 1
    invariant if i > start {
      identical(latest, odds_of_start(original, suspect, errors, i - 1, i - 1 + shift))
    }

    invariant every at in 0..lane.size {
      identical(
        lane[at],
        if start <= at < i {
          odds_of_start(original, suspect, errors, at, at + shift)
        } else {
          zero
        },
      )
    }

    j = i + shift
    dropping = cell(before_drop, i - 1).times(suspect.drop_odds)
    adding = cell(before_add, i).times(suspect.add_odds)
    otherwise = if i == 0 or j == 0 {
      if i == j and errors == 0 { one } else { zero }
    } else if original[i - 1] == suspect.symbols[j - 1] {
      latest
    } else if cell(before_change, i - 1).is_zero {
      zero  // Most cells are, and this saves looking up a rate.
    } else {
      cell(before_change, i - 1).times(suspect.odds_of_change(original[i - 1], j - 1))
    }

    latest = dropping.plus(adding).plus(otherwise)
    lane[i] = latest
  }

  lane
}

// The odds of all the ways to read the original's first i symbols as the suspect's first j, with
// exactly this many errors. The last thing to happen was a drop, an addition, or neither.
spec fn odds_of_start(original: [Char], suspect: Suspect, errors: Int, i: Int, j: Int) -> Wide {
  decreases max(i + j + 2, 0)

  if not (errors >= 0 and 0 <= i <= original.size and 0 <= j <= suspect.symbols.size) {
    return zero
  }

  dropping = odds_of_start(original, suspect, errors - 1, i - 1, j).times(suspect.drop_odds)
  adding = odds_of_start(original, suspect, errors - 1, i, j - 1).times(suspect.add_odds)
  otherwise = if i == 0 or j == 0 {
    if i == j and errors == 0 { one } else { zero }
  } else if original[i - 1] == suspect.symbols[j - 1] {
    odds_of_start(original, suspect, errors, i - 1, j - 1)
  } else {
    odds_of_start(original, suspect, errors - 1, i - 1, j - 1)
      .times(suspect.odds_of_change(original[i - 1], j - 1))
  }

  dropping.plus(adding).plus(otherwise)
}

// The odds of all the ways to read `original` as the suspect, with at most `limit` errors.
pub spec fn odds_within(original: [Char], suspect: Suspect, limit: Int) -> Wide {
  decreases max(limit + 1, 0)

  if limit < 0 { return zero }
  at_limit = odds_of_start(original, suspect, limit, original.size, suspect.symbols.size)
  odds_within(original, suspect, limit - 1).plus(at_limit)
}
