// Decides which variants are originals, and gives the others' readings to their parents.

import ./distance
import ./misreading { Suspect }
import ./neighbors { Index }
import ./options { Options }
import ./poisson
import ./readings { Count, Tally }
import ./variants { CommonerOriginals, Variant }

// Returns a variant for each tally. They have to come commonest first: only commoner originals
// bear on a variant, so each is then judged once, after all that could explain it.
pub fn fold(tallies: [Tally], options: Options) -> List<Variant> {
  var variants = List<Variant>(), commoner = CommonerOriginals()
  for tally in tallies {
    commoner.add_those_above(tally.count, variants)
    variants.push(judge(tally, commoner.index, variants, options))
  }

  move_counts_to_parents(edit variants)
  variants
}

// The rule for who may be a parent. It's measured from the original itself, and never from a
// variant that the original absorbed, which is what keeps chains from forming.
fn may_absorb(candidate: Variant, source: [Char], count: Count, read: [Char], limit: Int) -> Bool {
  candidate.is_original() and candidate.count > count and distance.is_within(source, read, limit)
}

// Adds up the copies that each nearby original explains. Unless there are too many for that, the
// parent is the one that explains the most, or the first of those that tie.
fn judge(tally: Tally, index: Index, earlier: [Variant], options: Options) -> Variant {
  suspect = Suspect(tally, options)
  var expected = 0.0, most_explained = 0.0
  var likeliest: Size? = none
  for at in index.near(suspect.symbols, options) {
    candidate = earlier[at]
    source = candidate.sequence.char_list()
    if not may_absorb(candidate, source, tally.count, suspect.symbols, options.max_distance) {
      continue
    }

    explained = F64(candidate.count) * misreading.odds(source, suspect, options)
    expected += explained
    if explained > most_explained { (likeliest, most_explained) = (at, explained) }
  }

  p_value = if expected > 0.0 { poisson.tail_given_one(tally.count, expected) } else { 0.0 }
  parent = if p_value < options.significance { none } else { likeliest }
  Variant {
    sequence: tally.sequence,
    count: tally.count,
    corrected: tally.count,
    parent,
    expected,
    p_value,
  }
}

fn move_counts_to_parents(edit variants: [Variant]) {
  for at in 0..variants.size {
    parent = variants[at].parent else continue
    variants[parent].corrected += variants[at].count
    variants[at].corrected = 0
  }
}
