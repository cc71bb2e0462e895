// Checks that fixed symbols around the tags don't make folding much slower than it is for the bare
// tags.

import denoise { Options, Outcome, Reading }
import random
import ../bench/reader { random_sequence }
import ../bench/timing { is_about_as_fast }

const alphabet = "0123456789ABCDEFGHIJKLMNOPQRSTUVWXYZ"
const options = Options { error_rate: 0.001, alphabet_size: 36, indel_rate: 0.0001 }

// Longer sequences take a little longer just to read.
const allowed_slowdown = 4

fn has_variants(outcome: Outcome) -> Bool { not outcome.variants.is_empty() }

fn main() -> u8 {
  var rng = random.new(1), code: u8 = 0
  bare = List.filled_by(10_000, _ => Reading {
    sequence: random_sequence(alphabet, 8, edit rng),
    count: rng.between(100, 1000),
  })

  for (kinds, before, after) in [
    (1, 23, 0),
    (1, 0, 23),
    (1, 23, 2),
    (1, 4, 20),
    (1, 20, 4),
    (2, 23, 0),
  ] {
    ends = List.filled_by(
      kinds,
      _ => (
        random_sequence(alphabet, before, edit rng),
        random_sequence(alphabet, after, edit rng),
      ),
    )
    var readings = bare.map(tag => {
      (start, end) = ends[rng.below(kinds)]
      Reading { ..tag, sequence: "{start}{tag.sequence}{end}" }
    })

    // Real input has strays that lack the fixed symbols, and one may be the commonest of all.
    for count in [5000, 900, 500] {
      readings.push(Reading { sequence: random_sequence(alphabet, 30, edit rng), count })
    }

    if not is_about_as_fast(readings, bare, options, allowed_slowdown, has_variants) {
      Log.line("too slow: {before} fixed symbols before, {after} after, kinds of tag: {kinds}")
      code = 1
    }
  }

  code
}
