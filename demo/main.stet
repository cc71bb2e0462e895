// A program that uses the package. It cleans up the counts of some DNA tags, and says why it kept
// or folded each one.

import denoise { Options, Reading }

fn main() {
  // The last symbol of this one was read with a score of 10, so it's wrong 1 time in 10.
  doubtful = denoise.confidence_from_fastq("IIIIIIIIIII+") else panic("that's a quality line")
  readings = [
    Reading { sequence: "GATTACAGCCTA", count: 9000 },
    Reading { sequence: "CCGGTTAACCGG", count: 4000 },
    Reading { sequence: "GATTACTGCCTA", count: 150 },
    Reading { sequence: "GATTACAGCCTC", count: 320, confidence: doubtful },
    Reading { sequence: "GATTACAACCGG", count: 25 },
    Reading { sequence: "GATTACAGGCTA", count: 17 },
    Reading { sequence: "CCGGTAACCGG", count: 5 },
    Reading { sequence: "CATTACTGCCTA" },
  ]

  options = Options { error_rate: 0.005, alphabet_size: 4, indel_rate: 0.0005 }
  outcome = denoise.fold(readings, options)

  for variant in outcome.variants {
    verdict = match variant.parent {
      some(at) => "misreading of {outcome.variants[at].sequence}"
      none => "original, corrected to {variant.corrected}"
    }

    evidence = "read {variant.count}, errors explain {variant.expected.to_fixed(1)}"
    Console.print("{variant.sequence.pad_end(12)}  {evidence.pad_end(30)}  {verdict}")
  }

  for splice in outcome.splices {
    whole = outcome.variants[splice.variant].sequence
    left = outcome.variants[splice.left].sequence
    right = outcome.variants[splice.right].sequence
    Console.print("{whole} may be {splice.cut} symbols of {left} and then the end of {right}")
  }
}
