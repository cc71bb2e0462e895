// What follows from a right verdict, and why later steps leave it right.

part of folding

proof fn right_verdict_does_no_harm(
  variants: [Variant],
  at: Int,
  suspect: Suspect,
  options: Options,
) {
  require is_judged_rightly(variants, at, suspect, options)
  require every later in variants[at..] { later.count <= variants[at].count }
  require suspect.is_for(variants[at].sequence, options)
  claim follows_its_figures(variants, variants[at], options)
    and overlooks_nobody(variants, variants[at], options)
    and overlooks_no_known_value(variants, variants[at], options)
    and is_possible(variants, variants[at], options)

  spec variant = variants[at]
  if options.indel_rate == 0.0 and variant.parent is some(parent) {
    misreading.each_change_has_odds(
      variants[parent].sequence.char_list(),
      suspect,
      options,
      variant.sequence,
      options.max_distance,
    )
  }

  if pairs.allow_every_change(options)
      and variants.find_where(other => is_fit_parent(other, variant, options)) is some(fit) {
    misreading.all_near_ones_have_odds(
      variants[fit].sequence.char_list(),
      suspect,
      options.max_distance,
    )
  }

  if pairs.allow_every_change(options)
      and variants.find_where(other => is_known_and_fit(other, variant, options)) is some(fit) {
    misreading.all_near_ones_have_odds(
      variants[fit].sequence.char_list(),
      suspect,
      options.max_distance,
    )
  }
}

proof fn stays_right(
  before: [Variant],
  after: [Variant],
  at: Int,
  suspect: Suspect,
  options: Options,
) {
  require is_judged_rightly(before, at, suspect, options), at < after.size
  require differ_only_in_corrected(after[..at + 1], before[..at + 1])
  claim is_judged_rightly(after, at, suspect, options)
}

// Carries what's proved of the standard options over to the caller's own.
pub proof fn does_no_harm_in_any_order(variants: [Variant], standard: Options, options: Options) {
  require is_permutation(standard.pair_rates, options.pair_rates)
  require known.are_the_same(standard.known_values, options.known_values)
  require identical(standard, Options {
    ..options,
    pair_rates: standard.pair_rates,
    known_values: standard.known_values,
  })

  require every variant in variants { overlooks_nobody(variants, variant, standard) }
  require every variant in variants { overlooks_no_known_value(variants, variant, standard) }
  require every variant in variants { is_possible(variants, variant, standard) }
  claim every variant in variants { overlooks_nobody(variants, variant, options) }
  claim every variant in variants { overlooks_no_known_value(variants, variant, options) }
  claim every variant in variants { is_possible(variants, variant, options) }
}
