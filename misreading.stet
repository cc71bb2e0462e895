// The model of errors: the odds of each single change, drop or addition. alignments.stet adds them
// up for a whole sequence.
//
// Everything here is odds against a correct reading, and not a plain chance. An original's count is
// its number of correct readings, so that count times the odds is the number of misreadings to
// expect, and there's no need to guess how many copies there really were.

import ./options { Options }
import ./pairs { Rates }
import ./readings { Tally }
import ./wide { Wide, one, zero }

// Each 10 points of a score multiply the chance of an error by this.
const tenth = Wide.of(0.1)

const half = Wide.of(0.5)

// A sequence that may be a misreading, with the odds of each error that could have made it.
pub data Suspect {
  symbols: List<Char>,
  scores: List<MeanScore>,
  rates: read Rates,
  // The odds that each symbol would be read in place of one that has no listed pair.
  change_odds: List<Wide>,
  may_shift: Bool,
  drop_odds: Wide,
  add_odds: Wide,
  other_symbols: Int,
}
  where scores.size == symbols.size
    and change_odds.size == symbols.size
    and drop_odds.is_zero != may_shift
    and add_odds.is_zero != may_shift

// The mean of a tally's scores for one symbol. What a row with no scores counts as depends on the
// true symbol, so this keeps those rows' share of the count apart from the other rows' chance.
pub data MeanScore { from_scored: Wide, unscored_share: F64 }

// Returns the chance of an error at this score, given the chance for a row that has no scores.
fn MeanScore.error_chance(self, if_unscored: Wide) -> Wide {
  if_unscored.pow(@unscored_share).times(@from_scored)
}

// Whether it has this sequence's symbols, and odds for just the errors that can happen.
pub spec fn Suspect.is_for(self, sequence: Str, options: Options) -> Bool {
  @symbols == sequence.char_list()
    and @may_shift == options.may_shift()
    and (if pairs.allow_every_change(options) { @has_odds_of_every_change() })
    and every at in 0..@symbols.size {
      every true_symbol: Char {
        if pairs.rule_out(options, true_symbol, @symbols[at]) {
          @odds_of_change(true_symbol, at).is_zero
        }
      }
    }
}

pub spec fn Suspect.has_odds_of_every_change(self) -> Bool {
  every at in 0..@symbols.size {
    every true_symbol: Char { not @odds_of_change(true_symbol, at).is_zero }
  }
}

pub fn Suspect.new(tally: Tally, rates: Rates, options: Options) -> Suspect {
  proved require tally.is_sound() and rates.are_for(options)
  claim result.is_for(tally.sequence, options)

  symbols = tally.sequence.char_list()
  scores = mean_scores(tally, symbols.size)
  error_rate = Wide.of(options.error_rate)
  other_symbols = options.alphabet_size - 1
  change_odds =
    scores.map(score => odds_of_one_change(score.error_chance(error_rate), other_symbols))
  indel_rate = Wide.of(options.indel_rate)
  no_error = (1.0 - options.indel_rate) * (1.0 - options.error_rate)
  Suspect {
    symbols,
    scores,
    rates,
    change_odds,
    may_shift: options.may_shift(),
    drop_odds: indel_rate.divided_by_float(no_error),
    add_odds: indel_rate.divided_by_float(F64(options.alphabet_size)),
    other_symbols,
  }
}

// Returns the mean of the tally's scores for each symbol.
//
// A mean of the chances would be far too high. Misreadings are mostly doubtful readings to begin
// with, and a few of those would outweigh any number of sure ones. With the mean score, the product
// of all the readings' chances stays the same, and that's how likely they are to all be errors.
fn mean_scores(tally: Tally, size: Size) -> List<MeanScore> {
  proved require every row in tally.rows {
    row.confidence.is_empty() or row.confidence.size == size
  }

  claim result.size == size
  claim every score in result { not score.from_scored.is_zero }

  var score_totals = List.filled(size, 0.0), unscored = 0.0
  for row in tally.rows {
    if row.confidence.is_empty() { unscored += F64(row.count) }
    for at, score in row.confidence { score_totals[at] += F64(row.count) * F64(score) }
  }

  count = F64(tally.count)
  score_totals.map(total => MeanScore {
    from_scored: tenth.pow(total / count / 10.0),
    unscored_share: unscored / count,
  })
}

// The lowest scores say that a symbol is a pure guess, which makes every symbol equally likely.
fn odds_of_one_change(wrong: Wide, other_symbols: Int) -> Wide {
  claim wrong.is_zero or not result.is_zero

  right_per_other_symbol = (1.0 - wrong.to_float()) * F64(other_symbols)
  if wrong.to_float() >= right_per_other_symbol {
    one
  } else {
    wrong.divided_by_float(right_per_other_symbol)
  }
}

// Returns the odds that a true symbol is read as the different one that the suspect has at `at`.
pub fn Suspect.odds_of_change(self, true_symbol: Char, at: Int) -> Wide {
  require 0 <= at < @symbols.size
  claim if @rates.total(true_symbol) is none { identical(result, @change_odds[at]) }

  total = @rates.total(true_symbol) else return @change_odds[at]
  if total.is_zero { return zero }
  wrong = @scores[at].error_chance(if half.is_below(total) { half } else { total })
  of_any_change = odds_of_one_change(wrong, @other_symbols).times(Wide.of_count(@other_symbols))
  of_this_one = of_any_change.times(@rates.of_pair(true_symbol, @symbols[at]).divided_by(total))
  if one.is_below(of_this_one) { one } else { of_this_one }
}
