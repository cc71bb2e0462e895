// Checks that a fixed start on every tag doesn't make folding much slower than it is for the bare
// tags. It compares the two times, so the speed of the machine doesn't matter.

import denoise { Options, Reading }
import random

const alphabet = "0123456789ABCDEFGHIJKLMNOPQRSTUVWXYZ"
const options = Options { error_rate: 0.001, alphabet_size: 36, indel_rate: 0.0001 }

// Longer sequences take a little longer just to read.
const allowed_slowdown = 4

fn time_to_fold(readings: [Reading]) -> Duration {
  start = Clock.monotonic()
  outcome = denoise.fold(readings, options)
  if outcome.variants.is_empty() { panic("there are readings") }
  Clock.monotonic() - start
}

// A busy machine can spoil one measurement, so this gives it three tries.
fn is_about_as_fast(readings: [Reading], bare: [Reading]) -> Bool {
  for _ in 0..3 {
    (time, bare_time) = (time_to_fold(readings), time_to_fold(bare))
    if time < bare_time * allowed_slowdown { return true }
    Log.line("it took {time}, and the bare tags took {bare_time}")
  }

  false
}

fn main() -> u8 {
  var rng = random.new(1)
  bare = List.filled_by(10_000, _ => {
    var sequence = ""
    for _ in 0..8 { sequence.push(alphabet[rng.below(alphabet.size)]) }
    Reading { sequence, count: rng.between(100, 1000) }
  })

  prefixed = bare.map(tag => Reading { ..tag, sequence: "PLANT07LINE03MODELX2027{tag.sequence}" })
  if is_about_as_fast(prefixed, bare) { 0 } else { 1 }
}
