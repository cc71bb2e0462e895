// Learns the rate of each pair of symbols, by folding and measuring in turn.

import ./folding
import ./measuring { measure }
import ./options { Options, PairRate }
import ./pairs
import ./problem { Problem }
import ./readings { Tally }
import ./variants { Variant }

const max_rounds = 20

// The most different symbols that learning takes. Its list has an entry for each pair of them.
pub const max_symbols = 256

pub data Learned {
  // The last list that was measured, sorted by true symbol and then by read symbol.
  pair_rates: List<PairRate>,
  // Whether the last round gave every variant the same parent, or none, as the round before.
  has_settled: Bool,
}

pub spec fn can_learn(tallies: [Tally], options: Options) -> Bool {
  options.error_rate > 0.0 and measuring.symbols_in(tallies).size <= 256
}

// The tallies have to come commonest first, and the options have to be in the standard order.
pub fn learn(tallies: [Tally], options: Options) -> Learned fails Problem {
  proved require readings.are_ready(tallies, options.known_values)
  proved require pairs.are_usable(options.pair_rates)
  claim succeeds == can_learn(tallies, options)
  claim if succeeds {
    pairs.are_sorted(result.pair_rates) and pairs.are_usable(result.pair_rates)
  }

  claim if succeeds {
    measuring.has_right_pairs(result.pair_rates, measuring.symbols_in(tallies), options.pair_rates)
  }

  claim if succeeds and result.has_settled {
    identical(
      measure(
        tallies,
        parents_of(folding.fold(tallies, Options { ..options, pair_rates: result.pair_rates })),
        options,
      ),
      result.pair_rates,
    )
  }

  if options.error_rate == 0.0 { fail :error_rate_is_zero }
  if measuring.symbols_in(tallies).size > max_symbols { fail :too_many_symbols }

  // A list depends only on the parents that it's measured from, so if a round leaves them as they
  // were, it would measure the list that it was given.
  var parents = parents_of(folding.fold(tallies, options)), learned = copy options
  for _ in 2..=max_rounds {
    learned.pair_rates = measure(tallies, parents, options)
    latest = parents_of(folding.fold(tallies, learned))
    if latest == parents {
      return Learned { pair_rates: learned.pair_rates, has_settled: true }
    }

    parents = latest
  }

  Learned { pair_rates: measure(tallies, parents, options), has_settled: false }
}

pub fn parents_of(variants: [Variant]) -> List<Size?> { variants.map(variant => variant.parent) }
