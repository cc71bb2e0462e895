// Checks that the single changes of a long gene don't take much longer to fold than unrelated
// sequences do. It compares the two times, so the speed of the machine doesn't matter.

import denoise { Options, Outcome, Reading }
import random

const bases = "ACGT"

// A relative has several originals to be weighed against, and an unrelated sequence has none.
const allowed_slowdown = 15

fn random_text(size: Int, edit rng: random.Rng) -> Text {
  var text = ""
  for _ in 0..size { text.push(bases[rng.below(bases.size)]) }
  text
}

fn changes_at(sequence: Str, at: Int) -> List<Text> {
  bases.bytes
    .filter(base => base != sequence[at])
    .map(base => "{sequence[..at]}{Char(base)}{sequence[at + 1..]}")
}

// Returns the gene, its single changes, and a few misreadings of each of those.
fn family(gene: Str, edit rng: random.Rng) -> List<Reading> {
  var readings: List<Reading> = [Reading { sequence: gene, count: 1000 }]
  for at in 0..gene.size {
    for relative in changes_at(gene, at) {
      readings.push(Reading { sequence: relative, count: 100 })
      for _ in 0..4 {
        readings.push(Reading {
          sequence: changes_at(relative, rng.below(gene.size))[rng.below(3)],
        })
      }
    }
  }

  readings
}

fn timed_fold(readings: [Reading], options: Options) -> (Outcome, Duration) {
  start = Clock.monotonic()
  outcome = denoise.fold(readings, options)
  (outcome, Clock.monotonic() - start)
}

// A busy machine can spoil one measurement, so this gives it three tries.
fn is_folded_quickly(readings: [Reading], options: Options, edit rng: random.Rng) -> Bool {
  real = Set.of(readings.filter(row => row.count > 1).map(row => row.sequence))
  unrelated =
    readings.map(row => Reading { ..row, sequence: random_text(row.sequence.size, edit rng) })
  for _ in 0..3 {
    (outcome, time) = timed_fold(readings, options)
    if Set.of(outcome.corrected_counts().keys()) != real { panic("the originals are wrong") }
    (_, unrelated_time) = timed_fold(unrelated, options)
    if time < unrelated_time * allowed_slowdown { return true }
    Log.line("it took {time}, and unrelated sequences took {unrelated_time}")
  }

  false
}

fn main() -> u8 {
  var rng = random.new(1), code: u8 = 0
  for indel_rate in [0.0, 0.0001] {
    readings = family(random_text(1000, edit rng), edit rng)
    options = Options { error_rate: 0.001, alphabet_size: 4, indel_rate }
    if not is_folded_quickly(readings, options, edit rng) {
      Log.line("too slow, at an indel_rate of {indel_rate}")
      code = 1
    }
  }

  code
}
