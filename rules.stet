// The rules that folding is proved to keep. They're slow and plain, and none of them is ever built.

import ./alignments
import ./distance
import ./misreading { Suspect }
import ./options { Options }
import ./pairs
import ./variants { Variant }
import ./verdict { Share, Verdict }
import ./wide { Wide, zero }

// A parent is an original that was read more often than its child, and is within the distance
// limit.
pub spec fn is_fit_parent(parent: Variant, child: Variant, options: Options) -> Bool {
  parent.parent is none
    and parent.count > child.count
    and distance.is_near(
      parent.sequence.char_list(),
      child.sequence.char_list(),
      options.max_distance,
      options.may_shift(),
    )
}

pub spec fn have_fit_parents(variants: [Variant], options: Options) -> Bool {
  every variant in variants {
    if variant.parent is some(at) {
      at < variants.size and is_fit_parent(variants[at], variant, options)
    }
  }
}

// The readings of the variants whose parent is at this position.
pub spec fn absorbed_by(variants: [Variant], parent: Int) -> Int {
  variants.sum(variant => if variant.parent is some(at) and at == parent {
    variant.count
  } else {
    0
  })
}

// An original has its own readings and those of the variants that it absorbed. The rest have none.
pub spec fn have_corrected_counts(variants: [Variant]) -> Bool {
  every at, variant in variants {
    variant.corrected
      == if variant.parent is none { variant.count + absorbed_by(variants, at) } else { 0 }
  }
}

// The copies of a suspect that misreadings of `source` explain. They're measured from an original
// itself, and never from a variant that it absorbed, which is what keeps chains from forming.
pub spec fn copies_from(source: Variant, suspect: Suspect, count: Int, limit: Int) -> Wide {
  if source.parent is not none or source.count <= count { return zero }
  alignments.odds_within(source.sequence.char_list(), suspect, limit)
    .times(Wide.of_count(source.count))
}

pub spec fn shares_of(
  sources: [Variant],
  suspect: Suspect,
  count: Int,
  options: Options,
) -> [Share] {
  sources.map(source => Share {
    copies: copies_from(source, suspect, count, options.max_distance),
    is_known: options.known_values.has(source.sequence),
  })
}

pub spec fn is_right_after(
  earlier: [Variant],
  variant: Variant,
  suspect: Suspect,
  options: Options,
) -> Bool {
  verdict.is_right(
    Verdict { expected: variant.expected, p_value: variant.p_value, parent: variant.parent },
    variant.count,
    options.known_values.has(variant.sequence),
    shares_of(earlier, suspect, variant.count, options),
    options,
  )
}

// Whether a variant has the verdict that it gets from the shares of all those before it.
pub spec fn is_judged_rightly(
  variants: [Variant],
  at: Int,
  suspect: Suspect,
  options: Options,
) -> Bool {
  0 <= at < variants.size and is_right_after(variants[..at], variants[at], suspect, options)
}

// What right verdicts mean to a caller, without the arithmetic: each variant has a parent when it
// should, and only one that it may have.
pub spec fn have_justified_parents(variants: [Variant], options: Options) -> Bool {
  every variant in variants { has_justified_parent(variants, variant, options) }
}

pub spec fn has_justified_parent(variants: [Variant], variant: Variant, options: Options) -> Bool {
  follows_its_figures(variants, variant, options)
    and overlooks_nobody(variants, variant, options)
    and overlooks_no_known_value(variants, variant, options)
    and is_possible(variants, variant, options)
}

// A variant stands alone if it's known, errors can't make it, or its `expected` is below
// `min_expected`. Any other is absorbed, unless its p-value is below the significance, and then
// only a known value can take it.
spec fn follows_its_figures(variants: [Variant], variant: Variant, options: Options) -> Bool {
  is_kept = options.known_values.has(variant.sequence)
    or variant.expected == 0.0
    or variant.expected < options.min_expected
  is_surprising = variant.p_value < options.significance
  match variant.parent {
    none => is_kept or is_surprising
    some(at) => not is_kept
      and if is_surprising {
        at < variants.size and options.known_values.has(variants[at].sequence)
      }
  }
}

// If no rate is 0, an original nearby always explains some of a variant. So a single reading near
// one is never passed off as an original, unless it's known or `min_expected` keeps it.
spec fn overlooks_nobody(variants: [Variant], variant: Variant, options: Options) -> Bool {
  if pairs.allow_every_change(options)
      and variants.any(other => is_fit_parent(other, variant, options)) {
    variant.expected > 0.0
      and (variant.count > 1
        or options.known_values.has(variant.sequence)
        or variant.expected < options.min_expected
        or variant.parent is not none)
  }
}

// If no rate is 0, a value that wasn't issued never stands alone near a commoner one that was,
// unless `min_expected` keeps it.
spec fn overlooks_no_known_value(variants: [Variant], variant: Variant, options: Options) -> Bool {
  if pairs.allow_every_change(options)
      and variants.any(other => is_known_and_fit(other, variant, options)) {
    options.known_values.has(variant.sequence)
      or variant.expected < options.min_expected
      or variant.parent is not none
  }
}

pub spec fn is_known_and_fit(parent: Variant, child: Variant, options: Options) -> Bool {
  options.known_values.has(parent.sequence) and is_fit_parent(parent, child, options)
}

// Whether a variant's parent could have been misread as it, without a change whose rate or total
// is 0. With an `indel_rate`, any symbol can be dropped and another added.
spec fn is_possible(variants: [Variant], variant: Variant, options: Options) -> Bool {
  if not options.may_shift() and variant.parent is some(at) {
    at < variants.size
      and pairs.allow_changes(
        options,
        variants[at].sequence.char_list(),
        variant.sequence.char_list(),
      )
  }
}
