// Checks that fixed symbols around the tags don't make folding much slower than it is for the bare
// tags. It compares the two times, so the speed of the machine doesn't matter.

import denoise { Options, Reading }
import random

const alphabet = "0123456789ABCDEFGHIJKLMNOPQRSTUVWXYZ"
const options = Options { error_rate: 0.001, alphabet_size: 36, indel_rate: 0.0001 }

// Longer sequences take a little longer just to read.
const allowed_slowdown = 4

fn time_to_fold(readings: [Reading]) -> Duration {
  start = Clock.monotonic()
  outcome = denoise.fold(readings, options)
  if outcome.variants.is_empty() { panic("there are readings") }
  Clock.monotonic() - start
}

// A busy machine can spoil one measurement, so this gives it three tries.
fn is_about_as_fast(readings: [Reading], bare: [Reading]) -> Bool {
  for _ in 0..3 {
    (time, bare_time) = (time_to_fold(readings), time_to_fold(bare))
    if time < bare_time * allowed_slowdown { return true }
    Log.line("it took {time}, and the bare tags took {bare_time}")
  }

  false
}

fn random_text(size: Int, edit rng: random.Rng) -> Text {
  var text = ""
  for _ in 0..size { text.push(alphabet[rng.below(alphabet.size)]) }
  text
}

fn main() -> u8 {
  var rng = random.new(1), code: u8 = 0
  bare = List.filled_by(10_000, _ => Reading {
    sequence: random_text(8, edit rng),
    count: rng.between(100, 1000),
  })

  for (kinds, before, after) in [
    (1, 23, 0),
    (1, 0, 23),
    (1, 23, 2),
    (1, 4, 20),
    (1, 20, 4),
    (2, 23, 0),
  ] {
    ends = List.filled_by(kinds, _ => (random_text(before, edit rng), random_text(after, edit rng)))
    var readings = bare.map(tag => {
      (start, end) = ends[rng.below(kinds)]
      Reading { ..tag, sequence: "{start}{tag.sequence}{end}" }
    })

    // Real input has strays that lack the fixed symbols, and one may be the commonest of all.
    for count in [5000, 900, 500] {
      readings.push(Reading { sequence: random_text(30, edit rng), count })
    }

    if not is_about_as_fast(readings, bare) {
      Log.line("too slow: {before} fixed symbols before, {after} after, kinds of tag: {kinds}")
      code = 1
    }
  }

  code
}
