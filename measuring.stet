// Measures the rate of each pair of symbols, from the misreadings that folding found.

import ./distance
import ./options { Options, PairRate, Rate }
import ./pairs { Rates }
import ./readings { Tally }
import ./wide { Wide, one }

pub fn symbols_in(tallies: [Tally]) -> Set<Char> {
  claim every symbol: Char {
    result.has(symbol) == any tally in tallies { tally.sequence.char_list().has(symbol) }
  }

  var symbols = Set<Char>()
  for tally in tallies {
    for symbol in tally.sequence.char_list() { symbols.add(symbol) }
  }

  symbols
}

// Whether there's an entry for each ordered pair of different symbols, and the entries for other
// pairs are just those that were given.
pub spec fn has_right_pairs(entries: [PairRate], symbols: Set<Char>, given: [PairRate]) -> Bool {
  (every a in symbols {
    every b in symbols {
      a == b or any entry in entries { entry.pair() == (a, b) }
    }
  })
    and (every entry in entries {
      is_among(entry, symbols) or any other in given { identical(entry, other) }
    })
    and every other in given {
      is_among(other, symbols) or any entry in entries { identical(entry, other) }
    }
}

spec fn is_among(entry: PairRate, symbols: Set<Char>) -> Bool {
  symbols.has(entry.true_symbol) and symbols.has(entry.read_as)
}

// Returns a rate for each ordered pair of the tallies' symbols, and the options' other entries as
// they are. `parents` has the position of each tally's parent, and the options have the guesses.
pub fn measure(tallies: [Tally], parents: [Size?], options: Options) -> List<PairRate> {
  proved require parents.size == tallies.size and every parent in parents {
    if parent is some(at) { at < tallies.size }
  }

  proved require pairs.are_usable(options.pair_rates)
  claim pairs.are_sorted(result) and pairs.are_usable(result)
  claim has_right_pairs(result, symbols_in(tallies), options.pair_rates)

  evidence = Evidence(tallies, parents)
  guesses = Rates(options)
  symbols = symbols_in(tallies)
  var rates = Map.of(options.pair_rates, entry => (entry.pair(), entry.rate))
  spec given = rates
  for a in symbols {
    invariant differ_only_among(rates, given, symbols)

    for b in symbols {
      invariant differ_only_among(rates, given, symbols)

      if a != b { rates[(a, b)] = evidence.rate(a, b, guesses.of_pair(a, b)) }
    }
  }

  prove every a in symbols {
    every b in symbols { a == b or rates.has((a, b)) }
  }

  prove every entry in options.pair_rates {
    given.has(entry.pair()) and identical(given[entry.pair()], entry.rate)
  }

  sorted_list(rates)
}

spec fn differ_only_among(
  rates: Map<(Char, Char), Rate>,
  given: Map<(Char, Char), Rate>,
  symbols: Set<Char>,
) -> Bool {
  every a: Char, b: Char {
    a != b and symbols.has(a) and symbols.has(b) or identical(rates.get((a, b)), given.get((a, b)))
  }
}

fn sorted_list(rates: Map<(Char, Char), Rate>) -> List<PairRate> {
  claim pairs.are_sorted(result) and result.all_distinct(entry => entry.pair())
  claim every entry in result {
    rates.has(entry.pair()) and identical(rates[entry.pair()], entry.rate)
  }

  claim every pair, _ in rates {
    any entry in result { entry.pair() == pair }
  }

  rates
    .map((pair, rate) => PairRate { true_symbol: pair.0, read_as: pair.1, rate })
    .sorted_by(entry => entry.pair())
}

// How often each true symbol was seen, and how often it was read as each other one. These are
// floats since a count times the symbols of a sequence can be more than an Int holds.
type Evidence { seen: Map<Char, F64>, wrong: Map<(Char, Char), F64> }

fn Evidence.new(tallies: [Tally], parents: [Size?]) -> Evidence {
  proved require parents.size == tallies.size and every parent in parents {
    if parent is some(at) { at < tallies.size }
  }

  var seen = Map<Char, F64>(), wrong = Map<(Char, Char), F64>()
  for at, tally in tallies {
    (symbols, count) = (tally.sequence.char_list(), F64(tally.count))
    match parents[at] {
      none => for symbol in symbols { seen.get_or_insert(symbol, 0.0) += count }
      some(parent) => if only_change(tallies[parent].sequence.char_list(), symbols) is some(pair) {
        seen.get_or_insert(pair.0, 0.0) += count
        wrong.get_or_insert(pair, 0.0) += count
      }
    }
  }

  Evidence { seen, wrong }
}

// Returns the true symbol and what it was read as, if that's all that the two sequences differ in.
fn only_change(original: [Char], read: [Char]) -> (Char, Char)? {
  at = distance.shared_start(original, read)
  if original.size != read.size or at == read.size { return none }
  if original[at + 1..] == read[at + 1..] { (original[at], read[at]) } else { none }
}

// The guess counts as one more error, among the 1 / guess symbols that it takes to make one.
fn Evidence.rate(self, true_symbol: Char, read_as: Char, guess: Wide) -> Rate {
  claim (result == 0.0) == guess.is_zero

  if guess.is_zero { return 0.0 }
  wrong = Wide.of(@wrong.get((true_symbol, read_as)) else 0.0)
  seen = Wide.of(@seen.get(true_symbol) else 0.0)
  rate = wrong.plus(one).divided_by(seen.plus(one.divided_by(guess))).to_float()

  // Each misreading is rarer than its parent, so only rounding could take this above a half.
  min(rate, 0.5)
}
