// Compares each variant's figures and parent with a slow model's, on drawn readings and options.

import denoise { Options, Outcome, Reading }
import random
import ../../helpers { PlainOdds, all_sequences, is_close, plain_odds }
import ../drawn { all_symbols, random_known_values, random_options, random_readings, times_read }
import ./rates { model_rate, usual_rate }

// The chance of an error at the mean score of a sequence's rows, or of a guess if that's lower.
fn model_chance(rows: [Reading], at: Int, if_unscored: F64, options: Options) -> F64 {
  var wrong = 1.0
  for reading in rows {
    own_chance = match reading.confidence.get(at) {
      some(score) => F64(0.1).pow(F64(score) / 10.0)
      none => if_unscored
    }

    wrong *= own_chance.pow(F64(reading.count) / F64(rows.sum(row => row.count)))
  }

  min(wrong, 1.0 - 1.0 / F64(options.alphabet_size))
}

// The odds that a true `a` became the symbol that a sequence's rows have at `at`.
fn model_change(rows: [Reading], at: Int, a: Char, options: Options) -> F64 {
  listed = options.pair_rates.filter(entry => entry.true_symbol == a)
  if listed.is_empty() {
    chance = model_chance(rows, at, options.error_rate, options)
    return chance / F64(options.alphabet_size - 1) / (1.0 - chance)
  }

  var total = F64(max(0, options.alphabet_size - 1 - listed.size)) * usual_rate(options)
  for entry in listed { total += entry.rate }
  rate = model_rate(options, a, rows[0].sequence.char_list()[at])
  if rate == 0.0 or total == 0.0 { return 0.0 }
  e = model_chance(rows, at, min(total, 0.5), options)
  min(e * (rate / total) / (1.0 - e), 1.0)
}

fn model_odds(readings: [Reading], sequence: Str, options: Options) -> PlainOdds {
  symbols = F64(options.alphabet_size)
  rows = readings.filter(reading => reading.sequence == sequence)
  change = List.filled_by(sequence.char_count(), at => {
    Map.of(all_symbols, a => (a, model_change(rows, at, a, options)))
  })

  drop = options.indel_rate / (1.0 - options.indel_rate) / (1.0 - options.error_rate)
  PlainOdds { change, drop, add: options.indel_rate / symbols }
}

// Adds up Poisson's terms from 1 on, and returns the share of those from `count` on.
fn model_p_value(count: Int, mean: F64) -> F64 {
  if mean == 0.0 { return 0.0 }
  var ln_term = -mean, all = 0.0, tail = 0.0, copies = 0
  while copies < count + 100 or F64(copies) < 3.0 * mean {
    copies += 1
    ln_term += (mean / F64(copies)).ln()
    all += ln_term.exp()
    if copies >= count { tail += ln_term.exp() }
  }

  tail / all
}

fn model_parent(explained: Map<Text, F64>) -> Text? {
  explained.keys().first_where(original => {
    explained.all((_, other) => other <= explained[original] * (1.0 + 1e-11))
  })
}

fn expect_model_agrees(readings: [Reading], options: Options, outcome: Outcome) {
  sequences = Set.of(readings.filter(row => row.count > 0).map(row => row.sequence))
    .keys()
    .sorted_by(sequence => (-times_read(readings, sequence), sequence[..]))

  expect outcome.variants.map(variant => variant.sequence) == sequences
  var originals = List<Text>()
  for variant in outcome.variants {
    count = times_read(readings, variant.sequence)
    kinds = model_odds(readings, variant.sequence, options)
    var explained = Map<Text, F64>(), expected = 0.0
    for original in originals.filter(original => times_read(readings, original) > count) {
      odds =
        plain_odds(original.char_list(), variant.sequence.char_list(), options.max_distance, kinds)
      explained[original] = odds * F64(times_read(readings, original))
      expected += odds * F64(times_read(readings, original))
    }

    p_value = model_p_value(count, expected)
    expect variant.count == count and is_close(variant.expected, expected)
    expect variant.p_value.is_near(p_value, p_value * 1e-7 + 1e-250)

    // `min_expected` goes by the figure that's reported, which may round differently from ours.
    parent = if options.known_values.has(variant.sequence)
        or variant.expected < options.min_expected {
      none
    } else if expected == 0.0 or p_value < options.significance {
      explained.retain((original, copies) => options.known_values.has(original) and copies > 0.0)
      model_parent(explained)
    } else {
      model_parent(explained)
    }

    expect variant.parent.map(at => outcome.variants[at].sequence) == parent
    if parent is none { originals.push(variant.sequence) }
  }
}

test "the outcome is the model's" (seed: u64) {
  var rng = random.new(seed)
  readings = random_readings(edit rng)
  options = random_options(readings, edit rng)
  expect_model_agrees(readings, options, denoise.fold(readings, options))
}

test "the outcome is the model's when the originals are equally common, and often tie" (seed: u64) {
  var rng = random.new(seed)
  options = Options { error_rate: 0.01, alphabet_size: 4, indel_rate: 0.001 }
  readings = rng.sample(all_sequences("ABC", 5), 40)
    .map(sequence => Reading { sequence, count: if rng.chance(0.5) { 37 } else { 1 } })

  expect_model_agrees(readings, options, denoise.fold(readings, options))
}

test "the outcome is the model's when known values tie for a surprising variant" (seed: u64) {
  var rng = random.new(seed)
  readings = rng.sample(all_sequences("ABC", 5), 40)
    .map(sequence => Reading { sequence, count: if rng.chance(0.5) { 37 } else { 12 } })

  known_values = random_known_values(readings, edit rng)
  options = Options { error_rate: 0.01, alphabet_size: 4, indel_rate: 0.001, known_values }
  expect_model_agrees(readings, options, denoise.fold(readings, options))
}
