// Decides which variants are originals, and gives the others' readings to their parents.

part proofs/folding

import ./alignments
import ./distance
import ./misreading { Suspect }
import ./options { Distance, Options, differ_only_in_order }
import ./pairs { Rates }
import ./readings { Count, Tally }
import ./rules
import ./variants { CommonerOriginals, Variant }
import ./verdict { Share, Verdict }
import ./wide { Wide, zero }

// Returns a variant for each tally. They have to come commonest first: only commoner originals
// bear on a variant, so each is then judged once, after all that could explain it.
pub fn fold(tallies: [Tally], options: Options) -> List<Variant> {
  proved require readings.are_ready(tallies, options.known_values)
  claim result.sum(variant => variant.corrected) == tallies.sum(tally => tally.count)
  claim rules.have_fit_parents(result, options) and rules.have_corrected_counts(result)
  claim result.size == tallies.size and every at, variant in result {
    variant.sequence == tallies[at].sequence and variant.count == tallies[at].count
  }

  claim every at, tally in tallies {
    rules.is_judged_rightly(result, at, Suspect(tally, Rates(options), options), options)
  }

  claim rules.have_justified_parents(result, options)

  rates = Rates(options)
  var variants = List<Variant>(), commoner = CommonerOriginals()
  for done, tally in tallies {
    // Each tally so far has a variant in the same position, with a fit parent or none.
    invariant variants.size == done and rules.have_fit_parents(variants, options)

    // A verdict depends only on earlier variants, so it never has to be looked at again.
    invariant every at in 0..done {
      rules.is_judged_rightly(variants, at, Suspect(tallies[at], rates, options), options)
    }

    commoner.add_those_above(tally.count, variants)
    variants.push(judge(tallies, done, variants, commoner, rates, options))
  }

  spec judged = variants
  move_counts_to_parents(edit variants)
  prove every at, tally in tallies {
    rules.is_judged_rightly(variants, at, Suspect(tally, rates, options), options)
  } by {
    stays_right(judged, variants, at, Suspect(tally, rates, options), options)
  }

  prove every at in 0..variants.size {
    rules.has_justified_parent(variants, variants[at], options)
  } by {
    right_verdict_justifies_parent(variants, at, Suspect(tallies[at], rates, options), options)
  }

  variants
}

// Judges the tally at position `at`, given a variant for each one before it. Only the originals
// that the index finds are asked for their shares, since the rest have none.
fn judge(
  tallies: [Tally],
  at: Size,
  earlier: [Variant],
  commoner: CommonerOriginals,
  rates: Rates,
  options: Options,
) -> Variant {
  proved require readings.are_ready(tallies, options.known_values) and rates.are_for(options)
  proved require earlier.size == at < tallies.size
    and every i, variant in earlier { variant.sequence == tallies[i].sequence }
  proved require commoner.is_complete(earlier)
    and every variant in earlier[commoner.passed..] { variant.count <= tallies[at].count }
  claim result.sequence == tallies[at].sequence
    and result.count == tallies[at].count
    and result.corrected == tallies[at].count
  claim rules.is_right_after(earlier, result, Suspect(tallies[at], rates, options), options)
  claim if result.parent is some(parent) {
    parent < earlier.size and rules.is_fit_parent(earlier[parent], result, options)
  }

  tally = tallies[at]
  suspect = Suspect(tally, rates, options)
  near = commoner.index.near(suspect.symbols, options)
  shares = near.map(source => Share {
    copies: copies_explained(earlier[source], suspect, tally.count, options.max_distance),
    is_known: tallies[source].is_known,
  })

  among_near = Verdict(tally, shares, options)
  spec all = rules.shares_of(earlier, suspect, tally.count, options)
  prove every source in 0..earlier.size {
    all[source].copies.is_zero
      or near.has(source)
        and distance.is_near(
          earlier[source].sequence.char_list(),
          suspect.symbols,
          options.max_distance,
          options.may_shift(),
        )
  } by {
    alignments.only_near_ones_have_odds(
      earlier[source].sequence.char_list(),
      suspect,
      options.max_distance,
    )
  }

  proof verdict.zeros_can_be_left_out(among_near, tally, shares, near, all, options)
  Verdict { expected, p_value, parent } = among_near.with_positions(near)
  Variant {
    sequence: tally.sequence,
    count: tally.count,
    corrected: tally.count,
    parent,
    expected,
    p_value,
  }
}

fn copies_explained(source: Variant, suspect: Suspect, count: Count, limit: Distance) -> Wide {
  claim identical(result, rules.copies_from(source, suspect, count, limit))

  if not source.is_original() or source.count <= count { return zero }
  alignments.odds(source.sequence.char_list(), suspect, limit).times(Wide.of_count(source.count))
}

fn move_counts_to_parents(edit variants: [Variant]) {
  proved require every variant in variants {
    variant.corrected == variant.count
      and if variant.parent is some(at) { at < variants.size and variants[at].parent is none }
  }

  proved require variants.sum(variant => variant.corrected) <= Int.max_value()
  claim variants.sum(variant => variant.corrected)
    == (old variants).sum(variant => variant.corrected)
  claim differ_only_in_corrected(variants, old variants) and rules.have_corrected_counts(variants)

  for done in 0..variants.size {
    invariant every at, variant in variants {
      variant.corrected
        == if variant.parent is none {
          variant.count + rules.absorbed_by((old variants)[..done], at)
        } else if at < done {
          0
        } else {
          variant.count
        }
    }

    parent = variants[done].parent else continue
    variants[parent].corrected += variants[done].count
    variants[done].corrected = 0
  }
}
