// What folding and learning both start from.

import ./known
import ./options { Options }
import ./pairs
import ./problem { Problem }
import ./readings { Reading, Tally }

// A caller's rows and options, which have been checked and put in the standard order.
pub type Input { pub readonly rows: List<Reading>, pub readonly options: Options }
  claim readings.is_sorted_by_sequence(@rows) and known.are_in_order(@options.known_values)
  claim is_acceptable(@rows, @options)

pub spec fn is_acceptable(rows: [Reading], given: Options) -> Bool {
  readings.are_foldable(rows) and pairs.are_usable(given.pair_rates)
}

// Each list is sorted before it's checked, so that every order gets the same problem.
pub fn Input.new(rows: [Reading], given: Options) -> Input fails Problem {
  claim succeeds == is_acceptable(rows, given)
  claim if succeeds {
    is_permutation(result.rows, rows) and options.differ_only_in_order(result.options, given)
  }

  sorted = readings.in_standard_order(rows)
  readings.check(sorted)
  standard = options.in_standard_order(given)
  pairs.check(standard.pair_rates)
  Input { rows: sorted, options: standard }
}

pub fn Input.tallies(self) -> List<Tally> { readings.tally(@rows, @options.known_values) }

// Every order of the same lists gives the same input, and so do repeats among the known values.
pub proof fn is_the_same_in_any_order(
  a: [Reading],
  b: [Reading],
  given: Options,
  reordered: Options,
) {
  require is_permutation(a, b), options.differ_only_in_order(reordered, given)
  claim if Input(a, given) returns input { identical(Input(b, reordered), input) }

  spec (standard, other) = (options.in_standard_order(given), options.in_standard_order(reordered))
  readings.standard_order_is_unique(a, b)
  known.standard_order_is_unique(other.known_values, standard.known_values)
  if pairs.are_usable(given.pair_rates) {
    pairs.standard_order_is_unique(other.pair_rates, standard.pair_rates)
  }
}
