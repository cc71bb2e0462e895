// What a caller says about the reader that made the errors, and about how much to fold.

import ./known
import ./pairs

// Above a half, a symbol would be wrong more often than right, and the commoner of two sequences
// would no longer be the likelier original.
pub type Rate = F64 where 0.0 <= it <= 0.5
pub type Chance = F64 where 0.0 <= it <= 1.0
pub type AlphabetSize = Int where it >= 2
pub type Distance = Int where it >= 0
pub type PartSize = Int where it >= 1

// The chance that one symbol is read as a particular other one. It says nothing about the reverse.
pub data PairRate { true_symbol: Char, read_as: Char, rate: Rate }

pub fn PairRate.pair(self) -> (Char, Char) { (@true_symbol, @read_as) }

pub data Options {
  // The chance that a symbol is read as another one. A reading's own scores take its place.
  error_rate: Rate,
  // How many different symbols the reader can give: 4 for DNA, or 10 for digits.
  alphabet_size: AlphabetSize,
  // The chance that a symbol is dropped, and also that an extra one is added in any one place.
  indel_rate: Rate = 0.0,
  // The most symbols that can be changed, dropped or added between a variant and its parent.
  max_distance: Distance = 2,
  // A variant is promoted if its p-value is below this. So it's about the largest share of
  // misreadings that will be taken for originals, provided that the rates aren't too low and
  // `min_expected` is 0.
  significance: Chance = 1e-6,
  // A variant stands alone if errors explain fewer copies of it than this, whatever its count or
  // its p-value. That keeps real values that were read once or twice, and some stray misreadings.
  min_expected: Chance = 0.0,
  // The fewest symbols that a splice takes from each of its sources. If it's none, that's as many
  // as chance would match at most 1 time in 20, going by how many commoner originals there are, and
  // by the symbols that they have in each place. A start or an end that both sources have then
  // doesn't count.
  min_splice_part: PartSize? = none,
  // The pairs that have a rate of their own. Any other has the usual rate, which is `error_rate`
  // shared equally among the other symbols. No pair can be listed twice, or have one symbol twice.
  pair_rates: List<PairRate> = [],
  // The values that were issued, in any order. They're never absorbed, or reported as splices. Any
  // other variant that its p-value would promote goes to a commoner one that could have made it, so
  // the list has to be complete.
  known_values: List<Text> = [],
}

// Whether misreading can move a symbol from its place, by dropping or adding others.
internal fn Options.may_shift(self) -> Bool {
  claim result == (@indel_rate != 0.0)

  @indel_rate > 0.0
}

// The furthest that misreading can move a symbol from its place.
pub fn Options.max_shift(self) -> Distance {
  if @may_shift() { @max_distance } else { 0 }
}

// Sorts the known values, and the pairs by true symbol and then by read symbol. The totals, down to
// their rounding, and any problem that's reported are then the same for every order of the lists.
pub fn in_standard_order(options: Options) -> Options {
  claim differ_only_in_order(result, options)
  claim pairs.are_sorted(result.pair_rates) and known.are_in_order(result.known_values)
  claim pairs.are_usable(result.pair_rates) == pairs.are_usable(options.pair_rates)

  Options {
    ..options,
    pair_rates: options.pair_rates.sorted_by(entry => entry.pair()),
    known_values: known.in_standard_order(options.known_values),
  }
}

// Whether two sets of options are the same, but for their lists' order and repeated known values.
pub spec fn differ_only_in_order(a: Options, b: Options) -> Bool {
  is_permutation(a.pair_rates, b.pair_rates)
    and known.are_the_same(a.known_values, b.known_values)
    and identical(a, Options { ..b, pair_rates: a.pair_rates, known_values: a.known_values })
}
