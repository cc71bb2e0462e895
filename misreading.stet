// The model of errors: how often one sequence is misread as another.
//
// Everything here is odds against a correct reading, and not a plain chance. An original's count is
// its number of correct readings, so that count times the odds is the number of misreadings to
// expect, and there's no need to guess how many copies there really were.

part proofs/misreading

import ./distance
import ./options { Distance, Options }
import ./pairs { Rates }
import ./readings { Tally }
import ./wide { Wide, one, zero }

// Each 10 points of a score multiply the chance of an error by this.
const tenth = Wide.of(0.1)

const half = Wide.of(0.5)

// A sequence that may be a misreading, with the odds of each error that could have made it.
pub data Suspect {
  symbols: List<Char>,
  scores: List<MeanScore>,
  rates: read Rates,
  // The odds that each symbol would be read in place of one that has no listed pair.
  change_odds: List<Wide>,
  drop_odds: Wide,
  add_odds: Wide,
  other_symbols: Int,
} where scores.size == symbols.size and change_odds.size == symbols.size

// The mean of a tally's scores for one symbol. What a row with no scores counts as depends on the
// true symbol, so this keeps those rows' share of the count apart from the other rows' chance.
pub data MeanScore { from_scored: Wide, unscored_share: F64 }

// Returns the chance of an error at this score, given the chance for a row that has no scores.
fn MeanScore.error_chance(self, if_unscored: Wide) -> Wide {
  if_unscored.pow(@unscored_share).times(@from_scored)
}

// Whether it has this sequence's symbols, and odds for just the errors that can happen.
pub spec fn Suspect.is_for(self, sequence: Str, options: Options) -> Bool {
  @symbols == sequence.char_list()
    and @drop_odds.is_zero == (options.indel_rate == 0.0)
    and @add_odds.is_zero == (options.indel_rate == 0.0)
    and (if pairs.allow_every_change(options) { @has_odds_of_every_change() })
    and every at in 0..@symbols.size {
      every true_symbol: Char {
        if pairs.rule_out(options, true_symbol, @symbols[at]) {
          @odds_of_change(true_symbol, at).is_zero
        }
      }
    }
}

pub spec fn Suspect.has_odds_of_every_change(self) -> Bool {
  every at in 0..@symbols.size {
    every true_symbol: Char { not @odds_of_change(true_symbol, at).is_zero }
  }
}

pub fn Suspect.new(tally: Tally, rates: Rates, options: Options) -> Suspect {
  proved require tally.is_sound() and rates.are_for(options)
  claim result.is_for(tally.sequence, options)

  symbols = tally.sequence.char_list()
  scores = mean_scores(tally, symbols.size)
  error_rate = Wide.of(options.error_rate)
  other_symbols = options.alphabet_size - 1
  change_odds =
    scores.map(score => odds_of_one_change(score.error_chance(error_rate), other_symbols))
  indel_rate = Wide.of(options.indel_rate)
  no_error = (1.0 - options.indel_rate) * (1.0 - options.error_rate)
  Suspect {
    symbols,
    scores,
    rates,
    change_odds,
    drop_odds: indel_rate.over(no_error),
    add_odds: indel_rate.over(F64(options.alphabet_size)),
    other_symbols,
  }
}

// Returns the mean of the tally's scores for each symbol.
//
// A mean of the chances would be far too high. Misreadings are mostly doubtful readings to begin
// with, and a few of those would outweigh any number of sure ones. With the mean score, the product
// of all the readings' chances stays the same, and that's how likely they are to all be errors.
fn mean_scores(tally: Tally, size: Size) -> List<MeanScore> {
  proved require every row in tally.rows {
    row.confidence.is_empty() or row.confidence.size == size
  }

  claim result.size == size
  claim every score in result { not score.from_scored.is_zero }

  var score_totals = List.filled(size, 0.0), unscored = 0.0
  for row in tally.rows {
    if row.confidence.is_empty() { unscored += F64(row.count) }
    for at, score in row.confidence { score_totals[at] += F64(row.count) * F64(score) }
  }

  count = F64(tally.count)
  score_totals.map(total => MeanScore {
    from_scored: tenth.pow(total / count / 10.0),
    unscored_share: unscored / count,
  })
}

// The lowest scores say that a symbol is a pure guess, which makes every symbol equally likely.
fn odds_of_one_change(wrong: Wide, other_symbols: Int) -> Wide {
  claim wrong.is_zero or not result.is_zero

  right_per_other_symbol = (1.0 - wrong.to_float()) * F64(other_symbols)
  if wrong.to_float() >= right_per_other_symbol { one } else { wrong.over(right_per_other_symbol) }
}

// Returns the odds that a true symbol is read as the different one that the suspect has at `at`.
fn Suspect.odds_of_change(self, true_symbol: Char, at: Int) -> Wide {
  require 0 <= at < @symbols.size
  claim if @rates.total(true_symbol) is none { identical(result, @change_odds[at]) }

  total = @rates.total(true_symbol) else return @change_odds[at]
  if total.is_zero { return zero }
  wrong = @scores[at].error_chance(if half.is_below(total) { half } else { total })
  of_any_change = odds_of_one_change(wrong, @other_symbols).times(Wide.of_count(@other_symbols))
  of_this_one = of_any_change.times(@rates.of_pair(true_symbol, @symbols[at]).divided_by(total))
  if one.is_below(of_this_one) { one } else { of_this_one }
}

pub fn Suspect.may_have_shifted(self) -> Bool { not (@drop_odds.is_zero and @add_odds.is_zero) }

// The odds of all the ways to read the original's first i symbols as the suspect's first j, with
// exactly this many errors. The last thing to happen was a drop, an addition, or neither.
spec fn odds_of_start(original: [Char], suspect: Suspect, errors: Int, i: Int, j: Int) -> Wide {
  decreases max(i + j + 2, 0)

  if not (errors >= 0 and 0 <= i <= original.size and 0 <= j <= suspect.symbols.size) {
    return zero
  }

  dropping = odds_of_start(original, suspect, errors - 1, i - 1, j).times(suspect.drop_odds)
  adding = odds_of_start(original, suspect, errors - 1, i, j - 1).times(suspect.add_odds)
  otherwise = if i == 0 or j == 0 {
    if i == j and errors == 0 { one } else { zero }
  } else if original[i - 1] == suspect.symbols[j - 1] {
    odds_of_start(original, suspect, errors, i - 1, j - 1)
  } else {
    odds_of_start(original, suspect, errors - 1, i - 1, j - 1)
      .times(suspect.odds_of_change(original[i - 1], j - 1))
  }

  dropping.plus(adding).plus(otherwise)
}

// The odds of all the ways to read `original` as the suspect, with at most `limit` errors.
pub spec fn odds_within(original: [Char], suspect: Suspect, limit: Int) -> Wide {
  decreases max(limit + 1, 0)

  if limit < 0 { return zero }
  at_limit = odds_of_start(original, suspect, limit, original.size, suspect.symbols.size)
  odds_within(original, suspect, limit - 1).plus(at_limit)
}

// Only a sequence that's near the suspect can be misread as it.
pub proof fn only_near_ones_have_odds(original: [Char], suspect: Suspect, limit: Int) {
  claim if not odds_within(original, suspect, limit).is_zero {
    distance.is_near(original, suspect.symbols, limit, suspect.may_have_shifted())
  }

  decreases max(limit + 1, 0)

  if limit >= 0 {
    only_near_ones_have_odds(original, suspect, limit - 1)
    needs_enough_errors(original, suspect, limit, original.size, suspect.symbols.size)
  }
}

// If any symbol can be changed, every sequence that's near has odds, however small they are.
pub proof fn all_near_ones_have_odds(original: [Char], suspect: Suspect, limit: Int) {
  require suspect.has_odds_of_every_change()
  require suspect.drop_odds.is_zero == suspect.add_odds.is_zero
  require distance.is_near(original, suspect.symbols, limit, suspect.may_have_shifted())
  claim not odds_within(original, suspect, limit).is_zero

  if suspect.may_have_shifted() {
    fewest_edits_have_odds(original, suspect, original.size, suspect.symbols.size)
  } else {
    changes_have_odds(original, suspect, original.size)
  }
}

// Unless symbols can shift, a sequence only has odds if each of its changes does.
pub proof fn each_change_has_odds(
  original: [Char],
  suspect: Suspect,
  options: Options,
  sequence: Str,
  limit: Int,
) {
  require suspect.is_for(sequence, options), options.indel_rate == 0.0
  claim if not odds_within(original, suspect, limit).is_zero {
    pairs.allow_changes(options, original, suspect.symbols)
  }

  decreases max(limit + 1, 0)

  if limit >= 0 {
    each_change_has_odds(original, suspect, options, sequence, limit - 1)
    needs_each_change(original, suspect, limit, original.size, suspect.symbols.size)
  }
}

// Returns how many times `original` is read as the suspect for each time that it's read correctly.
// This adds up every way to do that within the distance limit, so AAAA becomes AAA in four ways.
pub fn odds(original: [Char], suspect: Suspect, max_distance: Distance) -> Wide {
  claim identical(result, odds_within(original, suspect, max_distance))

  limit = min(max_distance, original.size + suspect.symbols.size)
  max_shift = if suspect.may_have_shifted() { limit } else { 0 }
  final_shift = suspect.symbols.size - original.size
  proof more_errors_add_nothing(original, suspect, max_distance)
  proof only_near_ones_have_odds(original, suspect, limit)
  if final_shift.abs() > max_shift { return zero }

  // The last error can't come before the part where the two end alike.
  last_error = start_of_run(original, suspect.symbols, final_shift, original.size)

  var with_one_fewer = Table { lowest_shift: 0, lanes: [] }, total = zero
  for errors in 0..limit + 1 {
    invariant identical(total, odds_within(original, suspect, errors - 1))
    invariant has_needed_cells(with_one_fewer, original, suspect, errors - 1, limit, last_error)

    spare = limit - errors
    first_needed = if spare <= 1 { last_error - spare } else { 0 }

    // Any other shift takes more errors to reach, or to come back from, than there are.
    lowest_shift = max(-min(errors, max_shift), final_shift - spare)
    highest_shift = min(min(errors, max_shift), final_shift + spare)
    var lanes = List<List<Wide>>()
    for shift in lowest_shift..highest_shift + 1 {
      invariant lanes.size == shift - lowest_shift
      invariant every at, lane in lanes {
        is_lane(lane, original, suspect, errors, lowest_shift + at, first_needed)
      }

      start = start_of_run(original, suspect.symbols, shift, first_needed)
      lanes.push(next_lane(original, suspect, errors, shift, start, with_one_fewer))
    }

    with_one_fewer = Table { lowest_shift, lanes }
    proof other_lanes_are_zero(with_one_fewer, original, suspect, errors, limit, last_error)
    total = total.plus(cell(with_one_fewer.lane(final_shift), original.size))
  }

  total
}

// The odds that the original's first i symbols are read as the suspect's first i + shift, with one
// exact number of errors. There's a lane for each shift, and what's left out counts as zero.
type Table { lowest_shift: Shift, lanes: List<List<Wide>> }

// How far a symbol has moved, which is no further than any list is long.
type Shift = Int where -(1 << 56) <= it <= 1 << 56

fn Table.lane(self, shift: Shift) -> [Wide] {
  at = shift - @lowest_shift
  if 0 <= at < @lanes.size { @lanes[at][..] } else { [] }
}

fn cell(lane: [Wide], i: Int) -> Wide {
  if 0 <= i < lane.size { lane[i] } else { zero }
}

// Goes back along a lane from `end` for as long as the symbols agree. The cells from there on don't
// depend on the lane's earlier ones.
fn start_of_run(original: [Char], read: [Char], shift: Int, end: Int) -> Size {
  require -original.size <= shift <= read.size
  claim is_start_of_run(original, read, shift, result) and result <= max(max(0, -shift), end)

  first = max(0, -shift)
  var i = max(first, min(end, min(original.size, read.size - shift)))
  while i > first and original[i - 1] == read[i + shift - 1] { i -= 1 }
  i
}

// Works out a lane's cells from `start` on.
fn next_lane(
  original: [Char],
  suspect: Suspect,
  errors: Size,
  shift: Int,
  start: Int,
  with_one_fewer: Table,
) -> List<Wide> {
  proved require is_start_of_run(original, suspect.symbols, shift, start)
  proved require every other in shift - 1..shift + 2 {
    is_lane(with_one_fewer.lane(other), original, suspect, errors - 1, other, start - 1)
  }

  claim is_lane(result, original, suspect, errors, shift, start)

  before_drop = with_one_fewer.lane(shift + 1)
  before_add = with_one_fewer.lane(shift - 1)
  before_change = with_one_fewer.lane(shift)
  var lane = List.filled(original.size + 1, zero), latest = zero
  for i in start..min(original.size, suspect.symbols.size - shift) + 1 {
    invariant lane.size == original.size + 1
    invariant if i > start {
      identical(latest, odds_of_start(original, suspect, errors, i - 1, i - 1 + shift))
    }

    invariant every at in 0..lane.size {
      identical(
        lane[at],
        if start <= at < i {
          odds_of_start(original, suspect, errors, at, at + shift)
        } else {
          zero
        },
      )
    }

    j = i + shift
    dropping = cell(before_drop, i - 1).times(suspect.drop_odds)
    adding = cell(before_add, i).times(suspect.add_odds)
    otherwise = if i == 0 or j == 0 {
      if i == j and errors == 0 { one } else { zero }
    } else if original[i - 1] == suspect.symbols[j - 1] {
      latest
    } else if cell(before_change, i - 1).is_zero {
      zero  // Most cells are, and this saves looking up a rate.
    } else {
      cell(before_change, i - 1).times(suspect.odds_of_change(original[i - 1], j - 1))
    }

    latest = dropping.plus(adding).plus(otherwise)
    lane[i] = latest
  }

  lane
}
