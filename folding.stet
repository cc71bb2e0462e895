// Decides which variants are originals, and gives the others' readings to their parents.

import ./distance
import ./misreading { Suspect }
import ./neighbors { Index }
import ./options { Options }
import ./poisson
import ./readings { Tally }
import ./variants { CommonerOriginals, Variant }
import ./wide { Wide, zero }

// Equal odds can round differently if they're added up in different orders. So an original ties
// with the best one if it explains at least this share of what that does.
const share_for_a_tie = Wide.of(1.0 - 1e-11)

// Returns a variant for each tally. They have to come commonest first: only commoner originals
// bear on a variant, so each is then judged once, after all that could explain it.
pub fn fold(tallies: [Tally], options: Options) -> List<Variant> {
  proved require readings.are_distinct(tallies) and every tally in tallies { tally.is_sound() }
  claim result.sum(variant => variant.corrected) == tallies.sum(tally => tally.count)
  claim have_fit_parents(result, options.max_distance) and have_corrected_counts(result)
  claim result.size == tallies.size and every at, variant in result {
    variant.sequence == tallies[at].sequence and variant.count == tallies[at].count
  }

  var variants = List<Variant>(), commoner = CommonerOriginals()
  for done, tally in tallies {
    invariant variants.size == done and have_fit_parents(variants, options.max_distance)
    invariant every at, variant in variants {
      variant.sequence == tallies[at].sequence and variant.count == tallies[at].count
    }

    invariant commoner.is_complete(variants)

    commoner.add_those_above(tally.count, variants)
    variants.push(judge(tally, commoner.index, variants, options))
  }

  move_counts_to_parents(edit variants)
  variants
}

pub spec fn is_fit_parent(parent: Variant, child: Variant, limit: Int) -> Bool {
  parent.parent is none
    and parent.count > child.count
    and distance.edit_distance(parent.sequence.char_list(), child.sequence.char_list()) <= limit
}

pub spec fn have_fit_parents(variants: [Variant], limit: Int) -> Bool {
  every variant in variants {
    if variant.parent is some(at) {
      at < variants.size and is_fit_parent(variants[at], variant, limit)
    }
  }
}

// The readings of the variants whose parent is at this position.
pub spec fn absorbed_by(variants: [Variant], parent: Int) -> Int {
  variants.sum(variant => if variant.parent is some(at) and at == parent {
    variant.count
  } else {
    0
  })
}

pub spec fn have_corrected_counts(variants: [Variant]) -> Bool {
  every at, variant in variants {
    variant.corrected
      == if variant.parent is none { variant.count + absorbed_by(variants, at) } else { 0 }
  }
}

// An original's position, and how many copies of a variant it explains.
type Source { at: Size, explained: Wide }

// Adds up the copies that each nearby original explains. Unless there are too many for that, the
// parent is the one that explains the most, or the first of those that tie.
fn judge(tally: Tally, index: Index, earlier: [Variant], options: Options) -> Variant {
  proved require tally.is_sound()
  claim result.sequence == tally.sequence
    and result.count == tally.count
    and result.corrected == tally.count
  claim if result.parent is some(at) {
    at < earlier.size and is_fit_parent(earlier[at], result, options.max_distance)
  }

  suspect = Suspect(tally, options)
  var total = zero, most_explained = zero
  var sources = List<Source>()
  for at in index.near(suspect.symbols, options) {
    invariant every source in sources {
      source.at < earlier.size
        and earlier[source.at].is_original()
        and earlier[source.at].count > tally.count
        and distance.edit_distance(earlier[source.at].sequence.char_list(), suspect.symbols)
          <= options.max_distance
    }

    candidate = earlier[at]
    if not candidate.is_original() or candidate.count <= tally.count { continue }

    // The odds are measured from the original itself, and never from a variant that it absorbed,
    // which is what keeps chains from forming.
    original = candidate.sequence.char_list()
    odds = misreading.odds(original, suspect, options.max_distance)
    proof misreading.only_near_ones_have_odds(original, suspect, options.max_distance)
    explained = odds.times(Wide.of_count(candidate.count))
    total = total.plus(explained)
    if most_explained.is_below(explained) { most_explained = explained }
    if not explained.is_zero { sources.push(Source { at, explained }) }
  }

  enough = most_explained.times(share_for_a_tie)
  likeliest = sources.first_where(source => not source.explained.is_below(enough))
  expected = total.to_float()
  p_value = if expected > 0.0 { poisson.tail_given_one(tally.count, expected) } else { 0.0 }
  parent = if p_value < options.significance { none } else { likeliest?.at }
  Variant {
    sequence: tally.sequence,
    count: tally.count,
    corrected: tally.count,
    parent,
    expected,
    p_value,
  }
}

spec fn differ_only_in_corrected(a: [Variant], b: [Variant]) -> Bool {
  a.size == b.size and every at, variant in a {
    variant.sequence == b[at].sequence
      and variant.count == b[at].count
      and variant.parent == b[at].parent
  }
}

fn move_counts_to_parents(edit variants: [Variant]) {
  proved require every variant in variants {
    variant.corrected == variant.count
      and if variant.parent is some(at) { at < variants.size and variants[at].parent is none }
  }

  claim variants.sum(variant => variant.corrected)
    == (old variants).sum(variant => variant.corrected)
  claim differ_only_in_corrected(variants, old variants) and have_corrected_counts(variants)

  for done in 0..variants.size {
    invariant every at, variant in variants {
      variant.corrected
        == if variant.parent is none {
          variant.count + absorbed_by((old variants)[..done], at)
        } else if at < done {
          0
        } else {
          variant.count
        }
    }

    parent = variants[done].parent else continue
    variants[parent].corrected += variants[done].count
    variants[done].corrected = 0
  }
}
