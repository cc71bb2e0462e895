// Separates real sequence variants from misreadings of commoner ones.

pub module

part proofs/denoise

must not panic
must terminate
must be proved

import ./distance
import ./folding
import ./known
import ./learning
import ./measuring
import ./misreading
import ./options as choices
import ./pairs
import ./problem
import ./readings as input
import ./rules
import ./splices as splicing
import ./variants as judged

pub type Reading = input.Reading
pub type Count = input.Count
pub type Confidence = input.Confidence
pub type Problem = problem.Problem
pub type Options = choices.Options
pub type PairRate = choices.PairRate
pub type Rate = choices.Rate
pub type Chance = choices.Chance
pub type AlphabetSize = choices.AlphabetSize
pub type Distance = choices.Distance
pub type PartSize = choices.PartSize
pub type Variant = judged.Variant
pub type Splice = splicing.Splice
pub type Learned = learning.Learned

pub data Outcome {
  // One for each sequence that was read, commonest first, and then in the order of their text.
  variants: List<Variant>,
  // The originals that look like splices, in the same order. They keep their counts.
  splices: List<Splice>,
}
  where every variant in variants {
    if variant.parent is some(at) { at < variants.size }
  }

// Folds each variant that errors can explain into the original that it most likely came from.
pub fn fold(readings: [Reading], options: Options) -> Outcome fails Problem {
  claim succeeds == (input.are_foldable(readings) and pairs.are_usable(options.pair_rates))

  // No reading is lost or made up, and each sequence has one variant with all of its readings.
  claim if succeeds {
    result.variants.sum(variant => variant.corrected) == readings.sum(reading => reading.count)
  }

  claim if succeeds {
    every variant in result.variants {
      variant.count == input.times_read(readings, variant.sequence)
    }
  }

  claim if succeeds {
    every reading in readings {
      reading.count == 0 or result.variants.any(variant => variant.sequence == reading.sequence)
    }
  }

  claim if succeeds {
    every variant in result.variants { variant.count > 0 }
  }

  claim if succeeds { judged.are_distinct(result.variants) }
  claim if succeeds { judged.are_in_order(result.variants) }

  // Readings only move to a parent, which is a commoner original within the distance limit.
  claim if succeeds { rules.have_corrected_counts(result.variants) }
  claim if succeeds { rules.have_fit_parents(result.variants, options) }

  // Each variant's `expected`, `p_value` and `parent` follow from all the commoner originals, as
  // verdict.is_right says.
  // - The odds of a single error, the Poisson tail and the arithmetic itself are only tested.
  claim if succeeds and pairs.Rates(choices.in_standard_order(options)) returns rates {
    every at, tally in input.tally(
      input.in_standard_order(readings),
      choices.in_standard_order(options).known_values,
    ) {
      rules.is_judged_rightly(
        result.variants,
        at,
        misreading.Suspect(tally, rates, choices.in_standard_order(options)),
        choices.in_standard_order(options),
      )
    }
  }

  // A variant's parent agrees with its figures, no original or known value nearby is overlooked,
  // and no reading is put down to a change that the caller says never happens.
  claim if succeeds { rules.have_justified_parents(result.variants, options) }

  // A value that errors hardly ever make is never lost, however seldom it was read.
  claim if succeeds {
    every variant in result.variants {
      if variant.expected < options.min_expected {
        variant.parent is none and variant.corrected >= variant.count
      }
    }
  }

  // A value that was issued and read is never lost, or suspected of being a splice.
  claim if succeeds {
    every value in options.known_values {
      input.times_read(readings, value) == 0 or any variant in result.variants {
        variant.sequence == value
          and variant.parent is none
          and variant.corrected >= input.times_read(readings, value)
      }
    }
  }

  claim if succeeds {
    every splice in result.splices {
      not options.known_values.has(result.variants[splice.variant].sequence)
    }
  }

  // A splice is exactly the start of one commoner original and the end of another.
  claim if succeeds {
    every splice in result.splices { splicing.is_true_splice(result.variants, splice) }
  }

  claim if succeeds {
    splicing.are_in_order(result.splices) and every splice in result.splices {
      splicing.has_long_parts(result.variants, splice, options)
    }
  }

  sorted = input.in_standard_order(readings)
  input.check(sorted)
  standard = choices.in_standard_order(options)
  pairs.check(standard.pair_rates)
  variants = folding.fold(input.tally(sorted, standard.known_values), standard)
  proof folding.parents_are_justified_in_any_order(variants, standard, options)
  splices = splicing.find(variants, standard)

  // allow(slow-guard): it's one more pass over the variants.
  Outcome { variants, splices }
}

// Learns a list for `pair_rates` from the readings themselves. The options' own rates are the first
// guesses, and still count for much where there's little to go by.
pub fn learn_pair_rates(readings: [Reading], options: Options) -> Learned fails Problem {
  spec is_foldable = input.are_foldable(readings) and pairs.are_usable(options.pair_rates)

  claim if is_foldable {
    succeeds == learning.can_learn(
      input.tally(
        input.in_standard_order(readings),
        choices.in_standard_order(options).known_values,
      ),
      options,
    )
  } else {
    fails
  }

  // These are all that `fold` asks for, so it accepts every learned list.
  claim if succeeds {
    input.are_foldable(readings) and pairs.are_usable(result.pair_rates)
  }

  // The list is in order, and has each pair of the symbols that were read, the caller's other
  // entries as they were, and nothing else.
  claim if succeeds { pairs.are_sorted(result.pair_rates) }

  claim if succeeds {
    measuring.has_right_pairs(
      result.pair_rates,
      measuring.symbols_in(
        input.tally(
          input.in_standard_order(readings),
          choices.in_standard_order(options).known_values,
        )
      ),
      options.pair_rates,
    )
  }

  sorted = input.in_standard_order(readings)
  input.check(sorted)
  standard = choices.in_standard_order(options)
  pairs.check(standard.pair_rates)
  learning.learn(input.tally(sorted, standard.known_values), standard)
}

// Returns each original's corrected count.
pub fn Outcome.corrected_counts(self) -> Map<Text, Int> {
  claim if judged.are_distinct(@variants) { has_corrected_counts(result, @variants) }

  var counts = Map<Text, Int>()
  for done, variant in @variants {
    invariant if judged.are_distinct(@variants) { has_corrected_counts(counts, @variants[..done]) }

    if variant.is_original() { counts[variant.sequence] = variant.corrected }
  }

  counts
}

// Returns the parent's sequence for each variant that was absorbed.
pub fn Outcome.corrections(self) -> Map<Text, Text> {
  claim if judged.are_distinct(@variants) { has_corrections(result, @variants, @variants.size) }

  var parents = Map<Text, Text>()
  for variant in @variants {
    if variant.parent is some(at) { parents[variant.sequence] = @variants[at].sequence }
  }

  parents
}

// Returns the nearest score to a chance that a symbol is right, such as 20 for 0.99, but at
// most 40. A chance of 1.0 has usually been rounded, and a higher score would outweigh many
// doubtful ones.
pub fn confidence_from_chance(chance: Chance) -> Confidence {
  claim result <= 40

  score = -10.0 * (1.0 - chance).log10()
  u8(score.round().to_int_clamped(0, 40))
}

// Returns the scores in a FASTQ record's quality line, or none if it has anything but ! to ~.
pub fn confidence_from_fastq(line: Str) -> List<Confidence>? {
  claim (result is none) == any byte in line.bytes { byte < 33 or byte > 126 }
  claim if result is some(scores) {
    scores.size == line.size and every at, score in scores { score == line[at] - 33 }
  }

  if not line.bytes.all(byte => byte is '!'..='~') { return none }
  line.bytes.map(byte => byte - '!')
}
