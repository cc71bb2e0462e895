// Separates real sequence variants from misreadings of commoner ones.

pub module

part proofs/denoise

must not panic
must terminate
must be proved

import ./distance
import ./folding
import ./input { Input, is_acceptable }
import ./learning
import ./measuring
import ./misreading { Suspect }
import ./options { differ_only_in_order, in_standard_order }
import ./pairs { Rates }
import ./problem
import ./readings { times_read }
import ./rules
import ./splices
import ./variants

pub type Reading = readings.Reading
pub type Count = readings.Count
pub type Confidence = readings.Confidence
pub type Problem = problem.Problem
pub type Options = options.Options
pub type PairRate = options.PairRate
pub type Rate = options.Rate
pub type Chance = options.Chance
pub type AlphabetSize = options.AlphabetSize
pub type Distance = options.Distance
pub type PartSize = options.PartSize
pub type Variant = variants.Variant
pub type Splice = splices.Splice
pub type Learned = learning.Learned

pub data Outcome {
  // One for each sequence that was read, commonest first, and then in the order of their text.
  variants: List<Variant>,
  // The originals that look like splices, in the same order. They keep their counts.
  splices: List<Splice>,
}
  where every variant in variants {
    if variant.parent is some(at) { at < variants.size }
  }

// Folds each variant that errors can explain into the original that it most likely came from.
pub fn fold(readings: [Reading], options: Options) -> Outcome fails Problem {
  claim succeeds == is_acceptable(readings, options)

  // No reading is lost or made up, and each sequence has one variant with all of its readings.
  claim if succeeds {
    result.variants.sum(variant => variant.corrected) == readings.sum(reading => reading.count)
  }

  claim if succeeds {
    every variant in result.variants { variant.count == times_read(readings, variant.sequence) }
  }

  claim if succeeds {
    every reading in readings {
      reading.count == 0 or result.variants.any(variant => variant.sequence == reading.sequence)
    }
  }

  claim if succeeds {
    every variant in result.variants { variant.count > 0 }
  }

  claim if succeeds { variants.are_distinct(result.variants) }
  claim if succeeds { variants.are_in_order(result.variants) }

  // Readings only move to a parent, which is a commoner original within the distance limit.
  claim if succeeds { rules.have_corrected_counts(result.variants) }
  claim if succeeds { rules.have_fit_parents(result.variants, options) }

  // Each variant's `expected`, `p_value` and `parent` follow from all the commoner originals, as
  // verdict.is_right says.
  // - The odds of a single error, the Poisson tail and the arithmetic itself are only tested.
  claim if succeeds and Input(readings, options) returns input {
    every at, tally in input.tallies() {
      rules.is_judged_rightly(
        result.variants,
        at,
        Suspect(tally, Rates(input.options), input.options),
        input.options,
      )
    }
  }

  // A variant's parent agrees with its figures, no original or known value nearby is overlooked,
  // and no reading is put down to a change that the caller says never happens.
  claim if succeeds { rules.have_justified_parents(result.variants, options) }

  // A value that errors hardly ever make is never lost, however seldom it was read.
  claim if succeeds {
    every variant in result.variants {
      if variant.expected < options.min_expected {
        variant.parent is none and variant.corrected >= variant.count
      }
    }
  }

  // A value that was issued and read is never lost, or suspected of being a splice.
  claim if succeeds {
    every value in options.known_values {
      times_read(readings, value) == 0 or any variant in result.variants {
        variant.sequence == value
          and variant.parent is none
          and variant.corrected >= times_read(readings, value)
      }
    }
  }

  claim if succeeds {
    every splice in result.splices {
      not options.known_values.has(result.variants[splice.variant].sequence)
    }
  }

  // A splice is exactly the start of one commoner original and the end of another.
  claim if succeeds {
    every splice in result.splices { splices.is_true_splice(result.variants, splice) }
  }

  claim if succeeds {
    splices.are_in_order(result.splices) and every splice in result.splices {
      splices.has_long_parts(result.variants, splice, options)
    }
  }

  input = Input(readings, options)
  judged = folding.fold(input.tallies(), input.options)
  proof folding.parents_are_justified_in_any_order(judged, input.options, options)

  // allow(slow-guard): it's one more pass over the variants.
  Outcome { splices: splices.find(judged, input.options), variants: judged }
}

// Learns a list for `pair_rates` from the readings themselves. The options' own rates are the first
// guesses, and still count for much where there's little to go by.
pub fn learn_pair_rates(readings: [Reading], options: Options) -> Learned fails Problem {
  claim if not is_acceptable(readings, options) { fails }
  claim if Input(readings, options) returns input {
    succeeds == learning.can_learn(input.tallies(), options)
  }

  // This is all that `fold` asks for, so it accepts every learned list.
  claim if succeeds {
    is_acceptable(readings, Options { ..options, pair_rates: result.pair_rates })
  }

  // The list is in order, and has each pair of the symbols that were read, the caller's other
  // entries as they were, and nothing else.
  claim if succeeds { pairs.are_sorted(result.pair_rates) }
  claim if succeeds and Input(readings, options) returns input {
    measuring.has_right_pairs(
      result.pair_rates,
      measuring.symbols_in(input.tallies()),
      options.pair_rates,
    )
  }

  input = Input(readings, options)
  learning.learn(input.tallies(), input.options)
}

// Returns each original's corrected count.
pub fn Outcome.corrected_counts(self) -> Map<Text, Int> {
  claim if variants.are_distinct(@variants) { has_corrected_counts(result, @variants) }

  var counts = Map<Text, Int>()
  for done, variant in @variants {
    invariant if variants.are_distinct(@variants) {
      has_corrected_counts(counts, @variants[..done])
    }

    if variant.is_original() { counts[variant.sequence] = variant.corrected }
  }

  counts
}

// Returns the parent's sequence for each variant that was absorbed.
pub fn Outcome.corrections(self) -> Map<Text, Text> {
  claim if variants.are_distinct(@variants) { has_corrections(result, @variants, @variants.size) }

  var parents = Map<Text, Text>()
  for variant in @variants {
    if variant.parent is some(at) { parents[variant.sequence] = @variants[at].sequence }
  }

  parents
}

// Returns the nearest score to a chance that a symbol is right, such as 20 for 0.99, but at
// most 40. A chance of 1.0 has usually been rounded, and a higher score would outweigh many
// doubtful ones.
pub fn confidence_from_chance(chance: Chance) -> Confidence {
  claim result <= 40

  score = -10.0 * (1.0 - chance).log10()
  u8(score.round().to_int_clamped(0, 40))
}

// Returns the scores in a FASTQ record's quality line, or none if it has anything but ! to ~.
pub fn confidence_from_fastq(line: Str) -> List<Confidence>? {
  claim (result is none) == any byte in line.bytes { byte < 33 or byte > 126 }
  claim if result is some(scores) {
    scores.size == line.size and every at, score in scores { score == line[at] - 33 }
  }

  if not line.bytes.all(byte => byte is '!'..='~') { return none }
  line.bytes.map(byte => byte - '!')
}
