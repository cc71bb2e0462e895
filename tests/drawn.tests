// Draws crowds of short sequences that are all close together, and options to fold them with.

import denoise { Options, PairRate, Reading }
import random
import ../helpers { all_sequences }

pub const all_symbols = ['A', 'B', 'C', 'Ж']

fn random_pair_rates(edit rng: random.Rng) -> List<PairRate> {
  var entries = List<PairRate>()
  share_listed = rng.float()
  for true_symbol in all_symbols {
    for read_as in all_symbols {
      if true_symbol != read_as and rng.chance(share_listed) {
        rate = [0.0, 0.0003, 0.02, 0.5 * rng.float(), 0.5][rng.below(5)]
        entries.push(PairRate { true_symbol, read_as, rate })
      }
    }
  }

  rng.shuffle(edit entries)
  entries
}

// The list has repeats, values with a count of 0, and others that no row has.
pub fn random_known_values(readings: [Reading], edit rng: random.Rng) -> List<Text> {
  share_known = rng.float()
  var values = (readings.map(row => row.sequence) + all_sequences("AB", 2)).filter(
    _ => rng.chance(share_known)
  )

  rng.shuffle(edit values)
  values
}

pub fn random_options(readings: [Reading], edit rng: random.Rng) -> Options {
  Options {
    error_rate: [0.0, 0.002, 0.05, 0.3][rng.below(4)],
    alphabet_size: rng.between(2, 4),
    indel_rate: [0.0, 0.001, 0.04][rng.below(3)],
    max_distance: rng.between(0, 3),
    significance: [0.0, 1e-6, 0.03][rng.below(3)],
    min_expected: if rng.chance(0.5) { 0.0 } else { [1e-5, 0.003, 0.1, 1.0][rng.below(4)] },
    min_splice_part: if rng.chance(0.3) { none } else { rng.between(1, 2) },
    pair_rates: if rng.chance(0.5) { [] } else { random_pair_rates(edit rng) },
    known_values: if rng.chance(0.5) { [] } else { random_known_values(readings, edit rng) },
  }
}

pub fn options_for_learning(readings: [Reading], edit rng: random.Rng) -> Options {
  Options {
    ..random_options(readings, edit rng),
    error_rate: [0.002, 0.05, 0.3, 0.5][rng.below(4)],
  }
}

pub fn random_readings(edit rng: random.Rng) -> List<Reading> {
  alphabet = ["AB", "AЖC"][rng.below(2)].char_list()
  longest = rng.between(2, 7)
  var readings = List<Reading>()
  for _ in 0..rng.below(30) {
    var reading = Reading { sequence: "", count: rng.below([3, 10, 300][rng.below(3)]) }
    has_scores = rng.chance(0.3)
    for _ in 0..rng.between(longest - 2, longest) {
      reading.sequence.push_char(alphabet[rng.below(alphabet.size)])
      if has_scores { reading.confidence.push(u8(rng.below(40))) }
    }

    readings.push(reading)
  }

  readings
}

pub fn times_read(readings: [Reading], sequence: Str) -> Int {
  readings.sum(reading => if reading.sequence == sequence { reading.count } else { 0 })
}
