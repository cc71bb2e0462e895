// A simulated reader that makes errors, for the benchmark and for tests that need to know the
// truth.

import denoise { Options, PairRate, Reading }
import random

pub data Reader {
  alphabet: Text,
  error_rate: F64,
  indel_rate: F64,
  // Errors that it makes on top of those at `error_rate`.
  look_alikes: List<PairRate> = [],
}

// A reader of digits that mistakes a few of them for each other, far more often than the rest.
pub const printed_digits = Reader {
  alphabet: "0123456789",
  error_rate: 0.002,
  indel_rate: 0.0,
  look_alikes: [
    PairRate { true_symbol: '8', read_as: '3', rate: 0.03 },
    PairRate { true_symbol: '7', read_as: '1', rate: 0.02 },
    PairRate { true_symbol: '6', read_as: '5', rate: 0.02 },
    PairRate { true_symbol: '3', read_as: '8', rate: 0.01 },
  ],
}

// The options of a caller who knows the overall error rate, and not which symbols look alike.
pub fn Reader.options(self) -> Options {
  var error_rate = @error_rate
  for pair in @look_alikes { error_rate += pair.rate / F64(@alphabet.size) }
  Options { error_rate, alphabet_size: @alphabet.size, indel_rate: @indel_rate }
}

// Reads each true sequence as many times as it has copies, and counts what comes out.
pub fn Reader.read_all(self, truth: Map<Text, Int>, edit rng: random.Rng) -> List<Reading> {
  var counts = Map<Text, Int>()
  for sequence, copies in truth {
    for _ in 0..copies { counts.increment(@read_once(sequence, edit rng)) }
  }

  counts.map((sequence, count) => Reading { sequence, count })
}

fn Reader.read_once(self, sequence: Str, edit rng: random.Rng) -> Text {
  var seen = ""
  for symbol in sequence.chars {
    @add_extras(edit seen, edit rng)
    if rng.chance(@indel_rate) { continue }
    var seen_as = symbol
    if rng.chance(@error_rate) {
      while seen_as == symbol { seen_as = random_symbol(@alphabet, edit rng) }
    }

    for pair in @look_alikes {
      if pair.true_symbol == symbol and rng.chance(pair.rate) { seen_as = pair.read_as }
    }

    seen.push_char(seen_as)
  }

  @add_extras(edit seen, edit rng)
  seen
}

fn Reader.add_extras(self, edit seen: Text, edit rng: random.Rng) {
  while rng.chance(@indel_rate) { seen.push_char(random_symbol(@alphabet, edit rng)) }
}

pub fn random_sequence(alphabet: Str, size: Int, edit rng: random.Rng) -> Text {
  require not alphabet.is_empty(), alphabet.bytes.is_ascii()

  var sequence = ""
  for _ in 0..size { sequence.push_char(random_symbol(alphabet, edit rng)) }
  sequence
}

fn random_symbol(alphabet: Str, edit rng: random.Rng) -> Char {
  Char(alphabet[rng.below(alphabet.size)])
}
