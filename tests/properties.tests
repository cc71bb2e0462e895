// Checks rules that hold for any input, on drawn readings and options. None of them needs a model.

import denoise { Options, PairRate }
import random
import ../helpers { plain_distance }
import ./drawn {
  all_symbols, options_for_learning, random_known_values, random_options, random_readings,
  times_read,
}

test "every reading ends up with a commoner original nearby, or stays where it is" (seed: u64) {
  var rng = random.new(seed)
  readings = random_readings(edit rng)
  options = random_options(readings, edit rng)
  outcome = denoise.fold(readings, options)
  corrections = outcome.corrections()
  var counts = Map<Text, Int>()
  for reading in readings.filter(reading => reading.count > 0) {
    home = corrections.get(reading.sequence) else reading.sequence
    counts.get_or_insert(home, 0) += reading.count
    expect not corrections.has(home)
    expect home == reading.sequence
      or times_read(readings, home) > times_read(readings, reading.sequence)
    expect plain_distance(home.char_list(), reading.sequence.char_list()) <= options.max_distance
  }

  expect outcome.corrected_counts() == counts
}

test "min_expected changes nothing before the first variant that it keeps" (seed: u64) {
  var rng = random.new(seed)
  readings = random_readings(edit rng)
  options = Options { ..random_options(readings, edit rng), min_expected: rng.float().powi(8) }
  without = denoise.fold(readings, Options { ..options, min_expected: 0.0 })
  outcome = denoise.fold(readings, options)
  for at, variant in outcome.variants {
    before = without.variants[at]
    expect variant.expected == before.expected and variant.p_value == before.p_value
    if variant.parent != before.parent {
      expect variant.is_original() and variant.expected < options.min_expected
      return
    }
  }

  expect outcome == without
}

test "listing pairs for a symbol that no sequence has changes nothing at all" (seed: u64) {
  var rng = random.new(seed)
  readings = random_readings(edit rng)
  options = Options { ..random_options(readings, edit rng), pair_rates: [] }
  pair_rates = all_symbols.map(read_as => PairRate { true_symbol: 'Z', read_as, rate: 0.1 })
  expect denoise.fold(readings, Options { ..options, pair_rates })
    == denoise.fold(readings, options)
}

test "known values that are repeated, or weren't read, change nothing at all" (seed: u64) {
  var rng = random.new(seed)
  readings = random_readings(edit rng)
  known_values = random_known_values(readings, edit rng)
  options = Options { ..random_options(readings, edit rng), known_values }
  were_read = Set.of(known_values.filter(value => times_read(readings, value) > 0)).keys()
  expect denoise.fold(readings, Options { ..options, known_values: were_read })
    == denoise.fold(readings, options)
}

test "shuffling the input changes nothing" (seed: u64) {
  var rng = random.new(seed)
  var readings = random_readings(edit rng)
  var options = random_options(readings, edit rng)
  before = denoise.fold(readings, options)
  rng.shuffle(edit readings)
  rng.shuffle(edit options.pair_rates)
  rng.shuffle(edit options.known_values)
  expect denoise.fold(readings, options) == before
}

test "shuffling the input changes nothing that's learned" (seed: u64) {
  var rng = random.new(seed)
  var readings = random_readings(edit rng), options = options_for_learning(readings, edit rng)
  before = denoise.learn_pair_rates(readings, options)
  rng.shuffle(edit readings)
  rng.shuffle(edit options.pair_rates)
  rng.shuffle(edit options.known_values)
  expect denoise.learn_pair_rates(readings, options) == before
}
