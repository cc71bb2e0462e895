// Decides which variants are originals, and gives the others' readings to their parents.

part proofs/folding

import ./distance
import ./known
import ./misreading { Suspect }
import ./options { Distance, Options }
import ./pairs { Rates }
import ./readings { Count, Tally }
import ./variants { CommonerOriginals, Variant }
import ./verdict { Verdict }
import ./wide { Wide, zero }

// Returns a variant for each tally. They have to come commonest first: only commoner originals
// bear on a variant, so each is then judged once, after all that could explain it.
pub fn fold(tallies: [Tally], options: Options) -> List<Variant> {
  proved require readings.are_distinct(tallies) and every tally in tallies { tally.is_sound() }
  proved require readings.are_in_order(tallies)
    and tallies.sum(tally => tally.count) <= Int.max_value()
  proved require known.are_in_order(options.known_values)
  claim result.sum(variant => variant.corrected) == tallies.sum(tally => tally.count)
  claim have_fit_parents(result, options) and have_corrected_counts(result)
  claim result.size == tallies.size and every at, variant in result {
    variant.sequence == tallies[at].sequence and variant.count == tallies[at].count
  }

  claim every at, tally in tallies {
    is_judged_rightly(result, at, Suspect(tally, Rates(options), options), options)
  }

  claim every variant in result { follows_its_figures(result, variant, options) }
  claim every variant in result { overlooks_nobody(result, variant, options) }
  claim every variant in result { overlooks_no_known_value(result, variant, options) }
  claim every variant in result { is_possible(result, variant, options) }

  rates = Rates(options)
  are_known = tallies.map(tally => known.has(options.known_values, tally.sequence))
  var variants = List<Variant>(), commoner = CommonerOriginals()
  for done, tally in tallies {
    invariant variants.size == done and have_fit_parents(variants, options)

    // A verdict depends only on earlier variants, so it never has to be looked at again.
    invariant every at in 0..done {
      is_judged_rightly(variants, at, Suspect(tallies[at], rates, options), options)
    }

    commoner.add_those_above(tally.count, variants)
    variants.push(judge(tally, commoner, variants, are_known, rates, options))
  }

  spec judged = variants
  move_counts_to_parents(edit variants)
  prove every at, tally in tallies {
    is_judged_rightly(variants, at, Suspect(tally, rates, options), options)
  } by {
    stays_right(judged, variants, at, Suspect(tally, rates, options), options)
  }

  prove every at in 0..variants.size {
    follows_its_figures(variants, variants[at], options)
      and overlooks_nobody(variants, variants[at], options)
      and overlooks_no_known_value(variants, variants[at], options)
      and is_possible(variants, variants[at], options)
  } by {
    right_verdict_does_no_harm(variants, at, Suspect(tallies[at], rates, options), options)
  }

  variants
}

pub spec fn is_fit_parent(parent: Variant, child: Variant, options: Options) -> Bool {
  parent.parent is none
    and parent.count > child.count
    and distance.is_near(
      parent.sequence.char_list(),
      child.sequence.char_list(),
      options.max_distance,
      options.indel_rate > 0.0,
    )
}

pub spec fn have_fit_parents(variants: [Variant], options: Options) -> Bool {
  every variant in variants {
    if variant.parent is some(at) {
      at < variants.size and is_fit_parent(variants[at], variant, options)
    }
  }
}

// The readings of the variants whose parent is at this position.
pub spec fn absorbed_by(variants: [Variant], parent: Int) -> Int {
  variants.sum(variant => if variant.parent is some(at) and at == parent {
    variant.count
  } else {
    0
  })
}

pub spec fn have_corrected_counts(variants: [Variant]) -> Bool {
  every at, variant in variants {
    variant.corrected
      == if variant.parent is none { variant.count + absorbed_by(variants, at) } else { 0 }
  }
}

// The copies of a suspect that misreadings of `source` explain. They're measured from an original
// itself, and never from a variant that it absorbed, which is what keeps chains from forming.
pub spec fn share_of(source: Variant, suspect: Suspect, count: Int, limit: Int) -> Wide {
  if source.parent is not none or source.count <= count { return zero }
  misreading.odds_within(source.sequence.char_list(), suspect, limit)
    .times(Wide.of_count(source.count))
}

pub spec fn known_share_of(
  source: Variant,
  suspect: Suspect,
  count: Int,
  options: Options,
) -> Wide {
  if not options.known_values.has(source.sequence) { return zero }
  share_of(source, suspect, count, options.max_distance)
}

pub spec fn is_right_after(
  earlier: [Variant],
  variant: Variant,
  suspect: Suspect,
  options: Options,
) -> Bool {
  verdict.is_right(
    Verdict { expected: variant.expected, p_value: variant.p_value, parent: variant.parent },
    variant.count,
    options.known_values.has(variant.sequence),
    earlier.map(source => share_of(source, suspect, variant.count, options.max_distance)),
    earlier.map(source => known_share_of(source, suspect, variant.count, options)),
    options,
  )
}

// Whether a variant has the verdict that it gets from the shares of all those before it.
pub spec fn is_judged_rightly(
  variants: [Variant],
  at: Int,
  suspect: Suspect,
  options: Options,
) -> Bool {
  0 <= at < variants.size and is_right_after(variants[..at], variants[at], suspect, options)
}

pub spec fn follows_its_figures(variants: [Variant], variant: Variant, options: Options) -> Bool {
  is_kept = options.known_values.has(variant.sequence)
    or variant.expected == 0.0
    or variant.expected < options.min_expected
  is_surprising = variant.p_value < options.significance
  match variant.parent {
    none => is_kept or is_surprising
    some(at) => not is_kept
      and if is_surprising {
        at < variants.size and options.known_values.has(variants[at].sequence)
      }
  }
}

pub spec fn overlooks_nobody(variants: [Variant], variant: Variant, options: Options) -> Bool {
  if pairs.allow_every_change(options)
      and variants.any(other => is_fit_parent(other, variant, options)) {
    variant.expected > 0.0
      and (variant.count > 1
        or options.known_values.has(variant.sequence)
        or variant.expected < options.min_expected
        or variant.parent is not none)
  }
}

pub spec fn overlooks_no_known_value(
  variants: [Variant],
  variant: Variant,
  options: Options,
) -> Bool {
  if pairs.allow_every_change(options)
      and variants.any(other => is_known_and_fit(other, variant, options)) {
    options.known_values.has(variant.sequence)
      or variant.expected < options.min_expected
      or variant.parent is not none
  }
}

spec fn is_known_and_fit(parent: Variant, child: Variant, options: Options) -> Bool {
  options.known_values.has(parent.sequence) and is_fit_parent(parent, child, options)
}

// Whether a variant's parent could have been misread as it, without a change whose rate or total
// is 0. With an `indel_rate`, any symbol can be dropped and another added.
pub spec fn is_possible(variants: [Variant], variant: Variant, options: Options) -> Bool {
  if options.indel_rate == 0.0 and variant.parent is some(at) {
    at < variants.size
      and pairs.allow_changes(
        options,
        variants[at].sequence.char_list(),
        variant.sequence.char_list(),
      )
  }
}

// Only the originals that the index finds are asked for their shares, since the rest have none.
// `are_known` goes by position, and the tally's is just after those of the earlier variants.
fn judge(
  tally: Tally,
  commoner: CommonerOriginals,
  earlier: [Variant],
  are_known: [Bool],
  rates: Rates,
  options: Options,
) -> Variant {
  proved require tally.is_sound() and commoner.is_complete(earlier) and rates.are_for(options)
  proved require earlier.size < are_known.size
    and are_known[earlier.size] == options.known_values.has(tally.sequence)
    and every at, variant in earlier { are_known[at] == options.known_values.has(variant.sequence) }
  proved require every variant in earlier[commoner.passed..] { variant.count <= tally.count }
  claim result.sequence == tally.sequence
    and result.count == tally.count
    and result.corrected == tally.count
  claim is_right_after(earlier, result, Suspect(tally, rates, options), options)
  claim if result.parent is some(at) {
    at < earlier.size and is_fit_parent(earlier[at], result, options)
  }

  suspect = Suspect(tally, rates, options)
  near = commoner.index.near(suspect.symbols, options)
  shares = near.map(at => share(earlier[at], suspect, tally.count, options.max_distance))
  known_shares = List.filled_by(near.size, i => if are_known[near[i]] { shares[i] } else { zero })
  is_known = are_known[earlier.size]
  among_near = Verdict(tally.count, is_known, shares, known_shares, options)
  Verdict { expected, p_value, parent } = Verdict {
    ..among_near,
    parent: among_near.parent.map(i => near[i]),
  }

  spec all = earlier.map(source => share_of(source, suspect, tally.count, options.max_distance))
  prove every at in 0..earlier.size {
    all[at].is_zero
      or near.has(at)
        and distance.is_near(
          earlier[at].sequence.char_list(),
          suspect.symbols,
          options.max_distance,
          options.indel_rate > 0.0,
        )
  } by {
    misreading.only_near_ones_have_odds(
      earlier[at].sequence.char_list(),
      suspect,
      options.max_distance,
    )
  }

  proof verdict.zeros_can_be_left_out(
    shares,
    known_shares,
    near,
    all,
    earlier.map(source => known_share_of(source, suspect, tally.count, options)),
    among_near,
    Verdict { expected, p_value, parent },
    tally.count,
    is_known,
    options,
  )
  Variant {
    sequence: tally.sequence,
    count: tally.count,
    corrected: tally.count,
    parent,
    expected,
    p_value,
  }
}

fn share(source: Variant, suspect: Suspect, count: Count, limit: Distance) -> Wide {
  claim identical(result, share_of(source, suspect, count, limit))

  if not source.is_original() or source.count <= count { return zero }
  misreading.odds(source.sequence.char_list(), suspect, limit).times(Wide.of_count(source.count))
}

spec fn differ_only_in_corrected(a: [Variant], b: [Variant]) -> Bool {
  a.size == b.size and every at, variant in a {
    variant.sequence == b[at].sequence
      and variant.count == b[at].count
      and variant.parent == b[at].parent
      and identical(variant.expected, b[at].expected)
      and identical(variant.p_value, b[at].p_value)
  }
}

fn move_counts_to_parents(edit variants: [Variant]) {
  proved require every variant in variants {
    variant.corrected == variant.count
      and if variant.parent is some(at) { at < variants.size and variants[at].parent is none }
  }

  proved require variants.sum(variant => variant.corrected) <= Int.max_value()
  claim variants.sum(variant => variant.corrected)
    == (old variants).sum(variant => variant.corrected)
  claim differ_only_in_corrected(variants, old variants) and have_corrected_counts(variants)

  for done in 0..variants.size {
    invariant every at, variant in variants {
      variant.corrected
        == if variant.parent is none {
          variant.count + absorbed_by((old variants)[..done], at)
        } else if at < done {
          0
        } else {
          variant.count
        }
    }

    parent = variants[done].parent else continue
    variants[parent].corrected += variants[done].count
    variants[done].corrected = 0
  }
}
