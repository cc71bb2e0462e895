// Decides which variants are originals, and gives the others' readings to their parents.

import ./distance
import ./misreading { Suspect }
import ./neighbors { Index }
import ./options { Options }
import ./poisson
import ./readings { Count, Tally }

pub data Variant {
  sequence: Text,
  // How many times it was read.
  count: Count,
  // An original's own count plus those of the variants that it absorbed, and 0 for the others.
  corrected: Count,
  // The position of the original that absorbed it, or none if it's an original itself.
  parent: Size?,
  // How many copies misreadings of commoner originals would explain.
  expected: F64,
  // The chance that errors which made one copy would make at least `count`. It's 0 if they
  // couldn't make any.
  p_value: F64,
}

pub fn Variant.is_original(self) -> Bool { @parent is none }

// An index of the originals among the first `passed` variants, by their positions.
type CommonerOriginals { index: Index, passed: Size }

fn CommonerOriginals.new() -> CommonerOriginals { CommonerOriginals { index: Index(), passed: 0 } }

// Originals wait until something rarer comes along, so the many that were read once are never
// added.
fn CommonerOriginals.add_those_above(edit self, count: Count, variants: [Variant]) {
  while variants.get(@passed) is some(variant) and variant.count > count {
    if variant.is_original() { @index.add(variant.sequence.char_list(), @passed) }
    @passed += 1
  }
}

// Returns a variant for each tally. They have to come commonest first: only commoner originals
// bear on a variant, so each is then judged once, after all that could explain it.
pub fn fold(tallies: [Tally], options: Options) -> List<Variant> {
  var variants = List<Variant>(), commoner = CommonerOriginals()
  for tally in tallies {
    commoner.add_those_above(tally.count, variants)
    variants.push(judge(tally, commoner.index, variants, options))
  }

  move_counts_to_parents(edit variants)
  variants
}

// The rule for who may be a parent. It's measured from the original itself, and never from a
// variant that the original absorbed, which is what keeps chains from forming.
fn may_absorb(candidate: Variant, source: [Char], count: Count, read: [Char], limit: Int) -> Bool {
  candidate.is_original() and candidate.count > count and distance.is_within(source, read, limit)
}

// Adds up the copies that each nearby original explains. Unless there are too many for that, the
// parent is the one that explains the most, or the first of those that tie.
fn judge(tally: Tally, index: Index, earlier: [Variant], options: Options) -> Variant {
  suspect = Suspect(tally, options)
  var expected = 0.0, most_explained = 0.0
  var likeliest: Size? = none
  for at in index.near(suspect.symbols, options) {
    candidate = earlier[at]
    source = candidate.sequence.char_list()
    if not may_absorb(candidate, source, tally.count, suspect.symbols, options.max_distance) {
      continue
    }

    explained = F64(candidate.count) * misreading.odds(source, suspect, options)
    expected += explained
    if explained > most_explained { (likeliest, most_explained) = (at, explained) }
  }

  p_value = if expected > 0.0 { poisson.tail_given_one(tally.count, expected) } else { 0.0 }
  parent = if p_value < options.significance { none } else { likeliest }
  Variant {
    sequence: tally.sequence,
    count: tally.count,
    corrected: tally.count,
    parent,
    expected,
    p_value,
  }
}

fn move_counts_to_parents(edit variants: [Variant]) {
  for at in 0..variants.size {
    parent = variants[at].parent else continue
    variants[parent].corrected += variants[at].count
    variants[at].corrected = 0
  }
}
