// The rate at which each symbol is read as each other one.

import ./options { Options, PairRate, Rate }
import ./problem { Problem }
import ./wide { Wide, zero }

pub proof fn standard_order_is_unique(a: [PairRate], b: [PairRate]) {
  require is_permutation(a, b), are_sorted(a), are_sorted(b), are_usable(b)
  claim identical(a, b)

  permutation_sorted(a, b, (x, y) => x.pair() < y.pair())
}

pub spec fn are_sorted(entries: [PairRate]) -> Bool {
  every j in 0..entries.size {
    every i in 0..j { entries[i].pair() <= entries[j].pair() }
  }
}

// Whether no symbol is paired with itself, and no pair is listed twice.
pub spec fn are_usable(entries: [PairRate]) -> Bool {
  (every entry in entries { entry.true_symbol != entry.read_as })
    and entries.all_distinct(entry => entry.pair())
}

// Refuses a list that can't be used. It has to be in the standard order.
pub fn check(sorted: [PairRate]) fails Problem {
  proved require are_sorted(sorted)
  claim succeeds == are_usable(sorted)

  for at, entry in sorted {
    if entry.true_symbol == entry.read_as { fail :symbol_paired_with_itself(entry.true_symbol) }
    if at > 0 and sorted[at - 1].pair() == entry.pair() {
      fail :pair_listed_twice(entry.true_symbol, entry.read_as)
    }
  }
}

// Whether `error_rate` and all the listed rates are above 0.
pub spec fn allow_every_change(options: Options) -> Bool {
  options.error_rate > 0.0 and every entry in options.pair_rates { entry.rate > 0.0 }
}

pub spec fn has_listed_pair(options: Options, true_symbol: Char) -> Bool {
  any entry in options.pair_rates { entry.true_symbol == true_symbol }
}

// Whether a pair's rate is 0, either as it's listed, or as the usual rate if it isn't.
pub spec fn has_rate_of_zero(options: Options, true_symbol: Char, read_as: Char) -> Bool {
  (every entry in options.pair_rates {
    entry.pair() != (true_symbol, read_as) or entry.rate == 0.0
  })
    and (options.error_rate == 0.0
      or any entry in options.pair_rates { entry.pair() == (true_symbol, read_as) })
}

// Whether a symbol's listed rates are all 0, and no usual rate adds to them.
pub spec fn has_total_of_zero(options: Options, true_symbol: Char) -> Bool {
  are_all_zero(options.pair_rates, true_symbol)
    and (options.error_rate == 0.0
      or times_listed(options.pair_rates, true_symbol) >= options.alphabet_size - 1)
}

spec fn are_all_zero(entries: [PairRate], true_symbol: Char) -> Bool {
  every entry in entries { entry.true_symbol != true_symbol or entry.rate == 0.0 }
}

spec fn times_listed(entries: [PairRate], true_symbol: Char) -> Int {
  entries.count(entry => entry.true_symbol == true_symbol)
}

// Whether a change never happens. Without a listed pair, a symbol can be changed if its scores say
// so.
pub spec fn rule_out(options: Options, true_symbol: Char, read_as: Char) -> Bool {
  has_listed_pair(options, true_symbol)
    and (has_rate_of_zero(options, true_symbol, read_as) or has_total_of_zero(options, true_symbol))
}

// Whether changed symbols alone could turn one sequence into the other.
pub spec fn allow_changes(options: Options, original: [Char], read: [Char]) -> Bool {
  original.size == read.size and every at in 0..read.size {
    original[at] == read[at] or not rule_out(options, original[at], read[at])
  }
}

// The options' rates, arranged for looking up. `totals` only has the symbols with a listed pair.
pub type Rates { usual: Wide, listed: Map<(Char, Char), Rate>, totals: Map<Char, Total> }

// The sum of a true symbol's listed rates, and how many other symbols are left at the usual rate.
type Total { listed: Wide, unlisted: Int }

pub spec fn Rates.are_for(self, options: Options) -> Bool {
  (every a: Char { (@total(a) is not none) == has_listed_pair(options, a) })
    and (every a: Char, b: Char {
      if has_rate_of_zero(options, a, b) { @of_pair(a, b).is_zero }
    })
    and (every a: Char {
      if has_total_of_zero(options, a) and @total(a) is some(total) { total.is_zero }
    })
    and if allow_every_change(options) {
      (every a: Char, b: Char { not @of_pair(a, b).is_zero }) and every a: Char {
        if @total(a) is some(total) { not total.is_zero }
      }
    }
}

pub fn Rates.new(options: Options) -> Rates {
  claim result.are_for(options)

  others = options.alphabet_size - 1
  var totals = Map<Char, Total>()
  for done, entry in options.pair_rates {
    invariant every a: Char {
      totals.has(a) == any earlier in options.pair_rates[..done] { earlier.true_symbol == a }
    }

    invariant if allow_every_change(options) {
      every _, total in totals { not total.listed.is_zero }
    }

    invariant every a: Char {
      if totals.get(a) is some(total) {
        total.listed.is_zero == are_all_zero(options.pair_rates[..done], a)
          and total.unlisted == max(0, others - times_listed(options.pair_rates[..done], a))
      }
    }

    edit total = totals.get_or_insert(entry.true_symbol, Total { listed: zero, unlisted: others })
    total.listed = total.listed.plus(Wide.of(entry.rate))
    if total.unlisted > 0 { total.unlisted -= 1 }
  }

  Rates {
    usual: Wide.of(options.error_rate).divided_by_float(F64(others)),
    listed: Map.of(options.pair_rates, entry => (entry.pair(), entry.rate)),
    totals,
  }
}

pub fn Rates.of_pair(self, true_symbol: Char, read_as: Char) -> Wide {
  if @listed.get((true_symbol, read_as)) is some(rate) { Wide.of(rate) } else { @usual }
}

// Returns the sum of a true symbol's rates, or none if it has no listed pair.
pub fn Rates.total(self, true_symbol: Char) -> Wide? {
  total = try @totals.get(true_symbol)
  total.listed.plus(@usual.times(Wide.of_count(total.unlisted)))
}
