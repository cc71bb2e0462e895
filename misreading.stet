// The model of errors: how often one sequence is misread as another.
//
// Everything here is odds against a correct reading, and not a plain chance. An original's count is
// its number of correct readings, so that count times the odds is the number of misreadings to
// expect, and there's no need to guess how many copies there really were.

import ./options { Options }
import ./readings { Tally }

const error_chance_at_score: List<F64> =
  List.filled_by(256, score => F64(10.0).pow(F64(score) / -10.0))

// A sequence that may be a misreading, with the odds that each of its symbols would be read in
// place of some other one.
pub data Suspect { symbols: List<Char>, change_odds: List<F64> }

pub fn Suspect.new(tally: Tally, options: Options) -> Suspect {
  symbols = tally.sequence.char_list()
  chances = mean_error_chances(tally, symbols.size, options)
  Suspect { symbols, change_odds: chances.map(chance => odds_of_one_change(chance, options)) }
}

// Averages chances and not scores, since one doubtful reading in a hundred can make most errors.
fn mean_error_chances(tally: Tally, size: Size, options: Options) -> List<F64> {
  var chances = List.filled(size, 0.0)
  for row in tally.rows {
    share = F64(row.count) / F64(tally.count)
    for at in 0..size {
      chances[at] += share
        * if row.confidence.is_empty() {
          options.error_rate
        } else {
          error_chance_at_score[row.confidence[at]]
        }
    }
  }

  chances
}

// The lowest scores say that a symbol is a pure guess, which makes every symbol equally likely.
fn odds_of_one_change(error_chance: F64, options: Options) -> F64 {
  each_wrong_symbol = error_chance / F64(options.alphabet_size - 1)
  right_symbol = 1.0 - error_chance
  if each_wrong_symbol < right_symbol { each_wrong_symbol / right_symbol } else { 1.0 }
}

// Returns how many times `original` is read as the suspect for each time that it's read correctly.
// This adds up every way to do that within the distance limit, so AAAA becomes AAA in four ways.
pub fn odds(original: [Char], suspect: Suspect, options: Options) -> F64 {
  read = suspect.symbols[..]
  limit = min(options.max_distance, original.size + read.size)
  max_shift = min(options.max_shift(), limit)
  final_shift = read.size - original.size
  if final_shift.abs() > max_shift { return 0.0 }

  drop_odds = options.indel_rate / ((1.0 - options.indel_rate) * (1.0 - options.error_rate))
  add_odds = options.indel_rate / F64(options.alphabet_size)

  // A table has the odds that the original's first i symbols are read as the suspect's first
  // i + shift, with one exact number of errors. There's a spare lane of zeros on each side.
  lane_size = original.size + 1
  var table = List.filled((2 * max_shift + 3) * lane_size, 0.0)
  var with_one_fewer = copy table, total = 0.0
  for errors in 0..=limit {
    // Any other shift takes more errors to reach, or to come back from, than there are.
    lowest = max(-min(errors, max_shift), final_shift - (limit - errors))
    highest = min(min(errors, max_shift), final_shift + (limit - errors))
    for shift in lowest..=highest {
      lane = (shift + max_shift + 1) * lane_size
      for i in max(0, -shift)..=min(original.size, read.size - shift) {
        j = i + shift
        var sum = if errors == 0 and i == 0 { 1.0 } else { 0.0 }
        if i > 0 { sum += with_one_fewer[lane + lane_size + i - 1] * drop_odds }
        if j > 0 { sum += with_one_fewer[lane - lane_size + i] * add_odds }
        if i > 0 and j > 0 {
          sum += if original[i - 1] == read[j - 1] {
            table[lane + i - 1]
          } else {
            with_one_fewer[lane + i - 1] * suspect.change_odds[j - 1]
          }
        }

        table[lane + i] = sum
      }
    }

    total += table[(final_shift + max_shift + 1) * lane_size + original.size]
    swap(edit table, edit with_one_fewer)
    table.fill(0.0)
  }

  total
}
