// What's proved about several calls together, and what the two maps are claimed to hold.

part of denoise

// Every order of the readings and of both lists gives the same answers, and so do repeats among the
// known values.
pub proof fn order_never_matters(a: [Reading], b: [Reading], options: Options, reordered: Options) {
  require is_permutation(a, b), differ_only_in_order(reordered, options)
  claim if fold(a, options) returns outcome { identical(fold(b, reordered), outcome) }
  claim if learn_pair_rates(a, options) returns learned {
    identical(learn_pair_rates(b, reordered), learned)
  }

  input.is_the_same_in_any_order(a, b, options, reordered)
}

// If learning settled, one more round would give the same list.
pub proof fn settled_lists_are_measured_again(readings: [Reading], options: Options) {
  claim if learn_pair_rates(readings, options) returns learned
      and learned.has_settled
      and Input(readings, options) returns input
      and fold(readings, Options { ..options, pair_rates: learned.pair_rates }) returns outcome {
    identical(
      measuring.measure(input.tallies(), learning.parents_of(outcome.variants), input.options),
      learned.pair_rates,
    )
  }

  // A learned list is already in the standard order, so `fold` uses it as it is.
  if learn_pair_rates(readings, options) returns learned {
    pairs.standard_order_is_unique(
      in_standard_order(Options { ..options, pair_rates: learned.pair_rates }).pair_rates,
      learned.pair_rates,
    )
  }
}

// The rules again, for a caller who only reads the two maps.
pub proof fn maps_keep_the_rules(readings: [Reading], options: Options) {
  claim if fold(readings, options) returns outcome
      and outcome.corrected_counts() returns counts
      and outcome.corrections() returns corrections {
    // The total is exact, and each sequence that was read is in exactly one of the maps.
    counts.values().sum() == readings.sum(reading => reading.count)
      and (every reading in readings {
        reading.count == 0 or counts.has(reading.sequence) != corrections.has(reading.sequence)
      })
      // A correction leads straight to an original that's commoner, and within the limit.
      and every sequence, parent in corrections {
        counts.has(parent)
          and not corrections.has(parent)
          and times_read(readings, parent) > times_read(readings, sequence)
          and distance.edit_distance(parent.char_list(), sequence.char_list())
            <= options.max_distance
      }
  }
}

// Whether the map has each original's corrected count, and nothing else.
pub spec fn has_corrected_counts(counts: Map<Text, Int>, variants: [Variant]) -> Bool {
  counts.values().sum()
      == variants.sum(variant => if variant.parent is none { variant.corrected } else { 0 })
    and (every variant in variants {
      if variant.parent is none {
        counts.get(variant.sequence) == variant.corrected
      } else {
        not counts.has(variant.sequence)
      }
    })
    and every sequence, _ in counts { variants.any(variant => variant.sequence == sequence) }
}

// Whether the map has the parents of the first `size` variants, and nothing else.
pub spec fn has_corrections(parents: Map<Text, Text>, variants: [Variant], size: Int) -> Bool {
  0 <= size <= variants.size
    and (every variant in variants[..size] {
      match variant.parent {
        some(at) => at < variants.size and parents.get(variant.sequence) == variants[at].sequence
        none => not parents.has(variant.sequence)
      }
    })
    and every sequence, _ in parents {
      variants[..size].any(variant => variant.sequence == sequence)
    }
}
