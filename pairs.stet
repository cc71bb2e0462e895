// The rate at which each symbol is read as each other one.

import ./options { Options, Rate }
import ./wide { Wide, zero }

// The options' rates, arranged for looking up. `totals` only has the symbols with a listed pair.
pub type Rates { usual: Wide, listed: Map<(Char, Char), Rate>, totals: Map<Char, Wide> }

// How many pairs are listed for one true symbol, and the sum of their rates.
type Listed { pairs: Int = 0, sum: Wide = zero }

pub fn Rates.new(options: Options) -> Rates {
  others = options.alphabet_size - 1
  usual = Wide.of(options.error_rate).over(F64(others))
  var by_symbol = Map<Char, Listed>()
  for entry in options.pair_rates {
    edit listed = by_symbol.get_or_insert(entry.true_symbol, Listed {})
    listed.pairs += 1
    listed.sum = listed.sum.plus(Wide.of(entry.rate))
  }

  var totals = Map<Char, Wide>()
  for symbol, listed in by_symbol {
    totals[symbol] = listed.sum.plus(usual.times(Wide.of_count(max(0, others - listed.pairs))))
  }

  Rates { usual, listed: Map.of(options.pair_rates, entry => (entry.pair(), entry.rate)), totals }
}

pub fn Rates.of_pair(self, true_symbol: Char, read_as: Char) -> Wide {
  if @listed.get((true_symbol, read_as)) is some(rate) { Wide.of(rate) } else { @usual }
}

// Returns the sum of a true symbol's rates, or none if it has no listed pair.
pub fn Rates.total(self, true_symbol: Char) -> Wide? { @totals.get(true_symbol) }
