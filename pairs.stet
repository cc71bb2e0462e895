// The rate at which each symbol is read as each other one.

import ./options { Options, PairRate, Rate }
import ./readings { Problem }
import ./wide { Wide, zero }

// Sorts the list by true symbol and then by read symbol. The totals, down to their rounding, and
// any problem that's reported are then the same for every order of the list.
pub fn in_standard_order(options: Options) -> Options {
  Options { ..options, pair_rates: options.pair_rates.sorted_by(entry => entry.pair()) }
}

// Whether no symbol is paired with itself, and no pair is listed twice.
pub spec fn are_usable(entries: [PairRate]) -> Bool {
  (every entry in entries { entry.true_symbol != entry.read_as })
    and entries.all_distinct(entry => entry.pair())
}

// Refuses a list that can't be used. It has to be in the standard order.
pub fn check(sorted: [PairRate]) fails Problem {
  for at, entry in sorted {
    if entry.true_symbol == entry.read_as { fail :symbol_paired_with_itself(entry.true_symbol) }
    if at > 0 and sorted[at - 1].pair() == entry.pair() {
      fail :pair_listed_twice(entry.true_symbol, entry.read_as)
    }
  }
}

// The options' rates, arranged for looking up. `totals` only has the symbols with a listed pair.
pub type Rates { usual: Wide, listed: Map<(Char, Char), Rate>, totals: Map<Char, Wide> }

// How many pairs are listed for one true symbol, and the sum of their rates.
type Listed { pairs: Int = 0, sum: Wide = zero }

pub fn Rates.new(options: Options) -> Rates {
  others = options.alphabet_size - 1
  usual = Wide.of(options.error_rate).over(F64(others))
  var by_symbol = Map<Char, Listed>()
  for entry in options.pair_rates {
    edit listed = by_symbol.get_or_insert(entry.true_symbol, Listed {})
    listed.pairs += 1
    listed.sum = listed.sum.plus(Wide.of(entry.rate))
  }

  var totals = Map<Char, Wide>()
  for symbol, listed in by_symbol {
    totals[symbol] = listed.sum.plus(usual.times(Wide.of_count(max(0, others - listed.pairs))))
  }

  Rates { usual, listed: Map.of(options.pair_rates, entry => (entry.pair(), entry.rate)), totals }
}

pub fn Rates.of_pair(self, true_symbol: Char, read_as: Char) -> Wide {
  if @listed.get((true_symbol, read_as)) is some(rate) { Wide.of(rate) } else { @usual }
}

// Returns the sum of a true symbol's rates, or none if it has no listed pair.
pub fn Rates.total(self, true_symbol: Char) -> Wide? { @totals.get(true_symbol) }
