// What follows from a right verdict, and why later steps leave it right.

part of folding

proof fn right_verdict_justifies_parent(
  variants: [Variant],
  at: Int,
  suspect: Suspect,
  options: Options,
) {
  require rules.is_judged_rightly(variants, at, suspect, options)
  require every later in variants[at..] { later.count <= variants[at].count }
  require suspect.is_for(variants[at].sequence, options)
  claim rules.has_justified_parent(variants, variants[at], options)

  spec variant = variants[at]
  if not options.may_shift() and variant.parent is some(parent) {
    alignments.each_change_has_odds(
      variants[parent].sequence.char_list(),
      suspect,
      options,
      variant.sequence,
      options.max_distance,
    )
  }

  if pairs.allow_every_change(options)
      and variants.find_where(other => rules.is_fit_parent(other, variant, options)) is some(fit) {
    alignments.all_near_ones_have_odds(
      variants[fit].sequence.char_list(),
      suspect,
      options.max_distance,
    )
  }

  if pairs.allow_every_change(options)
      and variants.find_where(other => rules.is_known_and_fit(other, variant, options))
        is some(fit) {
    alignments.all_near_ones_have_odds(
      variants[fit].sequence.char_list(),
      suspect,
      options.max_distance,
    )
  }
}

spec fn differ_only_in_corrected(a: [Variant], b: [Variant]) -> Bool {
  a.size == b.size and every at, variant in a {
    variant.sequence == b[at].sequence
      and variant.count == b[at].count
      and variant.parent == b[at].parent
      and identical(variant.expected, b[at].expected)
      and identical(variant.p_value, b[at].p_value)
  }
}

proof fn stays_right(
  before: [Variant],
  after: [Variant],
  at: Int,
  suspect: Suspect,
  options: Options,
) {
  require rules.is_judged_rightly(before, at, suspect, options), at < after.size
  require differ_only_in_corrected(after[..at + 1], before[..at + 1])
  claim rules.is_judged_rightly(after, at, suspect, options)
}

// Carries what's proved of the standard options over to the caller's own.
pub proof fn parents_are_justified_in_any_order(
  variants: [Variant],
  standard: Options,
  options: Options,
) {
  require differ_only_in_order(standard, options)
  require rules.have_justified_parents(variants, standard)
  claim rules.have_justified_parents(variants, options)
}
