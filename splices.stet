// Finds originals that look like the start of one commoner original joined to the end of another.

import ./distance { shared_end, shared_start }
import ./known
import ./neighbors { Index }
import ./options { AlphabetSize, Options, PartSize }
import ./places { Places, Side }
import ./variants { CommonerOriginals, Variant, are_distinct }

// The first `cut` symbols of `variant` are the start of `left`, and the rest are the end of
// `right`. Those three are positions in the list of variants. Where the sources agree around the
// join, it could be in several places, and `cut` is the earliest that leaves both parts long
// enough.
pub data Splice { variant: Size, left: Size, right: Size, cut: Size }

// By default, a part is long enough that only one unrelated sequence in this many would match it.
const rarity_of_chance_match = 20

// Chances that multiply to exactly that much can round to a little more.
const highest_chance = (1.0 + 1e-11) / F64(rarity_of_chance_match)

// The variants have to come commonest first, and the options have to be in the standard order.
pub fn find(variants: [Variant], options: Options) -> List<Splice> {
  proved require are_distinct(variants) and known.are_in_order(options.known_values)
  claim every splice in result { is_true_splice(variants, splice) }
  claim every splice in result {
    not options.known_values.has(variants[splice.variant].sequence)
  }

  claim are_in_order(result)
    and every splice in result { has_long_parts(variants, splice, options) }

  var splices = List<Splice>(), commoner = CommonerOriginals(), places = Places()
  for at, variant in variants {
    invariant are_in_order(splices) and every splice in splices { splice.variant < at }

    if not variant.is_original() or known.has(options.known_values, variant.sequence) { continue }
    commoner.add_those_above(variant.count, variants)
    candidate = Candidate.of(variants, at, commoner) else continue
    least = match options.min_splice_part {
      some(size) => LeastParts { left: size, right: size }
      none => automatic_parts(candidate, commoner.index, edit places, options) else continue
    }

    cut = candidate.earliest_cut(least) else continue
    splices.push(Splice { variant: at, left: candidate.left.at, right: candidate.right.at, cut })
  }

  splices
}

// A variant's symbols, and the originals that share the most of its start and of its end.
type Candidate { symbols: List<Char>, left: Source, right: Source }
  where left.matched < symbols.size and right.matched < symbols.size

// The original at position `at`. Counting from its own side, it has `matched` symbols in common
// with the variant, and `in_both` with the other source.
type Source { at: Size, side: Side, matched: Size, in_both: Size }

// Returns none unless the variant has two different sources, and neither has the whole of it.
fn Candidate.of(variants: [Variant], at: Size, commoner: CommonerOriginals) -> Candidate? {
  proved require at < variants.size and commoner.passed <= variants.size

  symbols = variants[at].sequence.char_list()
  left = try commoner.index.most_alike_at_start(symbols)
  right = try commoner.index.most_alike_at_end(symbols)
  if left == right { return none }
  if not may_be_source(variants[left], variants[at]) { return none }
  if not may_be_source(variants[right], variants[at]) { return none }

  (a, b) = (variants[left].sequence.char_list(), variants[right].sequence.char_list())
  (from_left, from_right) = (shared_start(symbols, a), shared_end(symbols, b))

  // If one source has all of it, it's just that source cut short.
  if from_left == symbols.size or from_right == symbols.size { return none }
  Candidate {
    symbols,
    left: Source { at: left, side: :start, matched: from_left, in_both: shared_start(a, b) },
    right: Source { at: right, side: :end, matched: from_right, in_both: shared_end(a, b) },
  }
}

fn may_be_source(source: Variant, variant: Variant) -> Bool {
  source.is_original() and source.count > variant.count
}

// The fewest symbols that a splice takes from each of its sources.
type LeastParts { left: PartSize, right: PartSize }

// Returns none if no cut leaves two parts that match their sources and are long enough.
fn Candidate.earliest_cut(self, least: LeastParts) -> Size? {
  cut = max(@symbols.size - @right.matched, least.left)
  if cut > @left.matched or @symbols.size - cut < least.right { none } else { cut }
}

// Among many originals, some start and some end like any sequence at all. So by default, each part
// has to be unlikely to match by chance, both by the alphabet's size and by the symbols that the
// originals have in its places. This is none if the parts can't be that long.
//
// A start or an end that both sources have, such as a primer or a fixed prefix, is no sign of which
// one a part came from. So neither measure counts it.
fn automatic_parts(
  candidate: Candidate,
  originals: Index,
  edit places: Places,
  options: Options,
) -> LeastParts? {
  (left, right) = (candidate.left, candidate.right)
  own = size_by_alphabet(originals.size(), options.alphabet_size)
  by_alphabet = LeastParts { left: left.in_both + own, right: right.in_both + own }

  // Counting symbols takes time, so it's left until the first measure is met.
  if candidate.earliest_cut(by_alphabet) is none { return none }
  left_by_places = try size_by_places(candidate.symbols, left, originals, edit places, options)
  right_by_places = try size_by_places(candidate.symbols, right, originals, edit places, options)
  LeastParts {
    left: max(by_alphabet.left, left_by_places),
    right: max(by_alphabet.right, right_by_places),
  }
}

// Returns how many symbols it takes for a match to be unlikely, if each place could have any symbol
// of the alphabet.
fn size_by_alphabet(originals: Size, alphabet_size: AlphabetSize) -> PartSize {
  // A part of n symbols is one of alphabet_size^n, so this counts the digits of the last one
  // needed.
  var size: PartSize = 1, rest = rarity_of_chance_match * originals - 1
  while rest >= alphabet_size {
    decreases rest

    size += 1
    rest /= alphabet_size
  }

  size
}

// Values seldom use the whole alphabet in every place, and a symbol that most originals have in its
// place is little sign of which one a part came from. So this returns how long the part from a
// source has to be for its own symbols to be unlikely to match, or none if it can't be that long.
fn size_by_places(
  symbols: [Char],
  source: Source,
  originals: Index,
  edit places: Places,
  options: Options,
) -> Size? {
  proved require source.matched <= symbols.size

  total = F64(originals.size())
  if_unique = 1.0 / F64(max(originals.size(), options.alphabet_size))
  var chance = total
  for place in source.in_both..source.matched {
    symbol = symbols[source.side.position_of(place, symbols.size)]

    // The source itself is one of those that have the symbol.
    others = F64(places.count(originals, source.side, place, symbol)) - 1.0
    chance *= if others > 0.0 { others / (total - 1.0) } else { if_unique }
    if chance <= highest_chance { return place + 1 }
  }

  none
}

pub spec fn is_true_splice(variants: [Variant], splice: Splice) -> Bool {
  if max(splice.variant, max(splice.left, splice.right)) >= variants.size { return false }
  (whole, left, right) = (variants[splice.variant], variants[splice.left], variants[splice.right])
  splice.left != splice.right
    and whole.parent is none
    and left.parent is none
    and right.parent is none
    and left.count > whole.count
    and right.count > whole.count
    and is_joined(
      whole.sequence.char_list(),
      left.sequence.char_list(),
      right.sequence.char_list(),
      splice.cut,
    )
}

spec fn is_joined(whole: [Char], left: [Char], right: [Char], cut: Int) -> Bool {
  rest = whole.size - cut
  0 < cut <= left.size
    and 0 < rest <= right.size
    and whole == left[..cut] + right[right.size - rest..]
}

// Whether both parts are as long as the caller asked for.
pub spec fn has_long_parts(variants: [Variant], splice: Splice, options: Options) -> Bool {
  least = options.min_splice_part else 1
  splice.variant < variants.size
    and least <= splice.cut <= variants[splice.variant].sequence.char_list().size - least
}

pub spec fn are_in_order(splices: [Splice]) -> Bool {
  every j in 0..splices.size {
    every i in 0..j { splices[i].variant < splices[j].variant }
  }
}
