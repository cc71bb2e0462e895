// Finds originals that look like the start of one commoner original joined to the end of another.

import ./distance { shared_end, shared_start }
import ./known
import ./options { Options, PartSize }
import ./places { Places, Side }
import ./variants { CommonerOriginals, Variant, are_distinct }

// The first `cut` symbols of `variant` are the start of `left`, and the rest are the end of
// `right`. Those three are positions in the list of variants. Where the sources agree around the
// join, it could be in several places, and `cut` is the earliest that leaves both parts long
// enough.
pub data Splice { variant: Size, left: Size, right: Size, cut: Size }

// By default, a part is long enough that only one unrelated sequence in this many would match it.
const rarity_of_chance_match = 20

// Chances that multiply to exactly that much can round to a little more.
const highest_chance = (1.0 + 1e-11) / F64(rarity_of_chance_match)

pub spec fn is_true_splice(variants: [Variant], splice: Splice) -> Bool {
  if max(splice.variant, max(splice.left, splice.right)) >= variants.size { return false }
  (whole, left, right) = (variants[splice.variant], variants[splice.left], variants[splice.right])
  splice.left != splice.right
    and whole.parent is none
    and left.parent is none
    and right.parent is none
    and left.count > whole.count
    and right.count > whole.count
    and is_joined(
      whole.sequence.char_list(),
      left.sequence.char_list(),
      right.sequence.char_list(),
      splice.cut,
    )
}

spec fn is_joined(whole: [Char], left: [Char], right: [Char], cut: Int) -> Bool {
  rest = whole.size - cut
  0 < cut <= left.size
    and 0 < rest <= right.size
    and whole == left[..cut] + right[right.size - rest..]
}

// Whether both parts are as long as the caller asked for.
pub spec fn has_long_parts(variants: [Variant], splice: Splice, options: Options) -> Bool {
  least = options.min_splice_part else 1
  splice.variant < variants.size
    and least <= splice.cut <= variants[splice.variant].sequence.char_list().size - least
}

pub spec fn are_in_order(splices: [Splice]) -> Bool {
  every j in 0..splices.size {
    every i in 0..j { splices[i].variant < splices[j].variant }
  }
}

// The variants have to come commonest first, and the options have to be in the standard order.
pub fn find(variants: [Variant], options: Options) -> List<Splice> {
  proved require are_distinct(variants) and known.are_in_order(options.known_values)
  claim every splice in result { is_true_splice(variants, splice) }
  claim every splice in result {
    not options.known_values.has(variants[splice.variant].sequence)
  }

  claim are_in_order(result)
    and every splice in result { has_long_parts(variants, splice, options) }

  var splices = List<Splice>(), commoner = CommonerOriginals(), places = Places()
  for at, variant in variants {
    invariant are_in_order(splices) and every splice in splices { splice.variant < at }

    if not variant.is_original() or known.has(options.known_values, variant.sequence) { continue }
    commoner.add_those_above(variant.count, variants)
    symbols = variant.sequence.char_list()
    left = commoner.index.most_alike_at_start(symbols) else continue
    right = commoner.index.most_alike_at_end(symbols) else continue
    least = least_parts(variants[left].sequence, variants[right].sequence, commoner.size, options)
    var splice = splice_of(variants, at, left, right, least) else continue

    // Counting symbols takes time, so it's left until the parts are known to be long enough.
    if options.min_splice_part is none {
      places.add_originals(variants[..commoner.passed])
      rare = rare_parts(variants, splice, least, edit places, options) else continue
      splice = splice_of(variants, at, left, right, rare) else continue
    }

    splices.push(splice)
  }

  splices
}

// The fewest symbols that a splice takes from each of its sources.
type LeastParts { left: PartSize, right: PartSize }

// A start or an end that both sources have, such as a primer or a fixed prefix, is no sign of which
// one a part came from. So by default it doesn't count.
fn least_parts(left: Str, right: Str, originals: Size, options: Options) -> LeastParts {
  if options.min_splice_part is some(size) { return LeastParts { left: size, right: size } }
  (a, b) = (left.char_list(), right.char_list())
  own = beyond_chance(originals, options)
  LeastParts { left: shared_start(a, b) + own, right: shared_end(a, b) + own }
}

// Among many originals, some start and some end like any sequence at all. This returns the size of
// a part that's unlikely to match one of them by accident.
fn beyond_chance(originals: Size, options: Options) -> PartSize {
  // A part of n symbols is one of alphabet_size^n, so this counts the digits of the last one
  // needed.
  var size: PartSize = 1, rest = rarity_of_chance_match * originals - 1
  while rest >= options.alphabet_size {
    decreases rest

    size += 1
    rest /= options.alphabet_size
  }

  size
}

// Values seldom use the whole alphabet in every place, and a symbol that most originals have in its
// place is little sign of which one a part came from. So this lengthens the parts until their own
// symbols are unlikely to match by accident. It's none if one of them can't get that long.
fn rare_parts(
  variants: [Variant],
  splice: Splice,
  least: LeastParts,
  edit places: Places,
  options: Options,
) -> LeastParts? {
  proved require max(splice.variant, max(splice.left, splice.right)) < variants.size

  symbols = variants[splice.variant].sequence.char_list()
  (a, b) = (variants[splice.left].sequence.char_list(), variants[splice.right].sequence.char_list())
  start = symbols.first_items(shared_start(symbols, a))
  end = symbols.last_items(shared_end(symbols, b)).reversed()
  LeastParts {
    left: max(least.left, try rare_size(start, :start, shared_start(a, b), edit places, options)),
    right: max(least.right, try rare_size(end, :end, shared_end(a, b), edit places, options)),
  }
}

// Returns how much it takes of a source's start or end for chance to be unlikely to match it. The
// part's symbols are in the order of their places.
fn rare_size(
  part: [Char],
  side: Side,
  skipped: Size,
  edit places: Places,
  options: Options,
) -> Size? {
  originals = F64(places.size())
  if_unique = 1.0 / F64(max(places.size(), options.alphabet_size))
  var chance = originals
  for place in skipped..part.size {
    // The source itself is one of those that have the symbol.
    others = F64(places.count(side, place, part[place])) - 1.0
    chance *= if others > 0.0 { others / (originals - 1.0) } else { if_unique }
    if chance <= highest_chance { return place + 1 }
  }

  none
}

// The rule for what's a splice of two given sources.
fn splice_of(variants: [Variant], at: Size, left: Size, right: Size, least: LeastParts) -> Splice? {
  proved require max(at, max(left, right)) < variants.size
  claim if result is some(splice) and variants[at].is_original() {
    is_true_splice(variants, splice)
  }

  if left == right { return none }
  if not may_be_source(variants[left], variants[at]) { return none }
  if not may_be_source(variants[right], variants[at]) { return none }

  symbols = variants[at].sequence.char_list()
  from_left = shared_start(symbols, variants[left].sequence.char_list())
  from_right = shared_end(symbols, variants[right].sequence.char_list())

  // If one source has all of it, it's just that source cut short.
  if from_left == symbols.size or from_right == symbols.size { return none }
  cut = max(symbols.size - from_right, least.left)
  if cut > from_left or symbols.size - cut < least.right { return none }
  Splice { variant: at, left, right, cut }
}

fn may_be_source(source: Variant, variant: Variant) -> Bool {
  source.is_original() and source.count > variant.count
}
