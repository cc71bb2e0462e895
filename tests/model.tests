// Compares the package with slow models, on drawn readings and options.

import denoise { Learned, Options, Outcome, PairRate, Reading, Splice, Variant }
import random
import ../helpers { PlainOdds, all_sequences, is_close, plain_odds }
import ./drawn {
  all_symbols, options_for_learning, random_known_values, random_options, random_readings,
  times_read,
}

fn usual_rate(options: Options) -> F64 { options.error_rate / F64(options.alphabet_size - 1) }

fn model_rate(options: Options, a: Char, b: Char) -> F64 {
  listed = options.pair_rates.first_where(entry => entry.true_symbol == a and entry.read_as == b)
  listed?.rate else usual_rate(options)
}

// The chance of an error at the mean score of a sequence's rows, or of a guess if that's lower.
fn model_chance(rows: [Reading], at: Int, if_unscored: F64, options: Options) -> F64 {
  var wrong = 1.0
  for reading in rows {
    own_chance = match reading.confidence.get(at) {
      some(score) => F64(0.1).pow(F64(score) / 10.0)
      none => if_unscored
    }

    wrong *= own_chance.pow(F64(reading.count) / F64(rows.sum(row => row.count)))
  }

  min(wrong, 1.0 - 1.0 / F64(options.alphabet_size))
}

// The odds that a true `a` became the symbol that a sequence's rows have at `at`.
fn model_change(rows: [Reading], at: Int, a: Char, options: Options) -> F64 {
  listed = options.pair_rates.filter(entry => entry.true_symbol == a)
  if listed.is_empty() {
    chance = model_chance(rows, at, options.error_rate, options)
    return chance / F64(options.alphabet_size - 1) / (1.0 - chance)
  }

  var total = F64(max(0, options.alphabet_size - 1 - listed.size)) * usual_rate(options)
  for entry in listed { total += entry.rate }
  rate = model_rate(options, a, rows[0].sequence.char_list()[at])
  if rate == 0.0 or total == 0.0 { return 0.0 }
  e = model_chance(rows, at, min(total, 0.5), options)
  min(e * (rate / total) / (1.0 - e), 1.0)
}

fn model_odds(readings: [Reading], sequence: Str, options: Options) -> PlainOdds {
  symbols = F64(options.alphabet_size)
  rows = readings.filter(reading => reading.sequence == sequence)
  change = List.filled_by(sequence.char_count(), at => {
    Map.of(all_symbols, a => (a, model_change(rows, at, a, options)))
  })

  drop = options.indel_rate / (1.0 - options.indel_rate) / (1.0 - options.error_rate)
  PlainOdds { change, drop, add: options.indel_rate / symbols }
}

// Adds up Poisson's terms from 1 on, and returns the share of those from `count` on.
fn model_p_value(count: Int, mean: F64) -> F64 {
  if mean == 0.0 { return 0.0 }
  var ln_term = -mean, all = 0.0, tail = 0.0, copies = 0
  while copies < count + 100 or F64(copies) < 3.0 * mean {
    copies += 1
    ln_term += (mean / F64(copies)).ln()
    all += ln_term.exp()
    if copies >= count { tail += ln_term.exp() }
  }

  tail / all
}

fn model_parent(explained: Map<Text, F64>) -> Text? {
  explained.keys().first_where(original => {
    explained.all((_, other) => other <= explained[original] * (1.0 + 1e-11))
  })
}

fn expect_model_agrees(readings: [Reading], options: Options, outcome: Outcome) {
  sequences = Set.of(readings.filter(row => row.count > 0).map(row => row.sequence))
    .keys()
    .sorted_by(sequence => (-times_read(readings, sequence), sequence[..]))

  expect outcome.variants.map(variant => variant.sequence) == sequences
  var originals = List<Text>()
  for variant in outcome.variants {
    count = times_read(readings, variant.sequence)
    kinds = model_odds(readings, variant.sequence, options)
    var explained = Map<Text, F64>(), expected = 0.0
    for original in originals.filter(original => times_read(readings, original) > count) {
      odds =
        plain_odds(original.char_list(), variant.sequence.char_list(), options.max_distance, kinds)
      explained[original] = odds * F64(times_read(readings, original))
      expected += odds * F64(times_read(readings, original))
    }

    p_value = model_p_value(count, expected)
    expect variant.count == count and is_close(variant.expected, expected)
    expect variant.p_value.is_near(p_value, p_value * 1e-7 + 1e-250)

    // `min_expected` goes by the figure that's reported, which may round differently from ours.
    parent = if options.known_values.has(variant.sequence)
        or variant.expected < options.min_expected {
      none
    } else if expected == 0.0 or p_value < options.significance {
      explained.retain((original, copies) => options.known_values.has(original) and copies > 0.0)
      model_parent(explained)
    } else {
      model_parent(explained)
    }

    expect variant.parent.map(at => outcome.variants[at].sequence) == parent
    if parent is none { originals.push(variant.sequence) }
  }
}

test "the outcome is the model's" (seed: u64) {
  var rng = random.new(seed)
  readings = random_readings(edit rng)
  options = random_options(readings, edit rng)
  expect_model_agrees(readings, options, denoise.fold(readings, options))
}

test "it's the model's too when the originals are equally common, and often tie" (seed: u64) {
  var rng = random.new(seed)
  options = Options { error_rate: 0.01, alphabet_size: 4, indel_rate: 0.001 }
  readings = rng.sample(all_sequences("ABC", 5), 40)
    .map(sequence => Reading { sequence, count: if rng.chance(0.5) { 37 } else { 1 } })

  expect_model_agrees(readings, options, denoise.fold(readings, options))
}

test "it's the model's when known values tie, for variants that would be promoted" (seed: u64) {
  var rng = random.new(seed)
  readings = rng.sample(all_sequences("ABC", 5), 40)
    .map(sequence => Reading { sequence, count: if rng.chance(0.5) { 37 } else { 12 } })

  known_values = random_known_values(readings, edit rng)
  options = Options { error_rate: 0.01, alphabet_size: 4, indel_rate: 0.001, known_values }
  expect_model_agrees(readings, options, denoise.fold(readings, options))
}

// Returns the commonest source that starts with the longest start of `symbols` that any does.
fn best_source(sources: Map<Size, List<Char>>, symbols: [Char]) -> (Size, Int)? {
  for size in reverse 1..=symbols.size {
    for at, source in sources {
      if source.first_items(size) == symbols[..size] { return (at, size) }
    }
  }

  none
}

fn common_start(a: [Char], b: [Char]) -> Int {
  if a.is_empty() or a.first() != b.first() { 0 } else { 1 + common_start(a[1..], b[1..]) }
}

// Whether chance is unlikely to match the start of a source, from place `first` up to `end`.
fn is_rare(
  sources: Map<Size, List<Char>>,
  source: Size,
  first: Int,
  end: Int,
  options: Options,
) -> Bool {
  var product = 1.0
  for place in first..end {
    m = sources.count((at, other) => at != source and other.get(place) == sources[source][place])
    product *= if m > 0 {
      F64(m) / F64(sources.size - 1)
    } else {
      1.0 / F64(max(sources.size, options.alphabet_size))
    }
  }

  F64(sources.size) * product <= 0.05 * (1.0 + 1e-11)
}

fn model_splice(variants: [Variant], at: Size, options: Options) -> Splice? {
  if options.known_values.has(variants[at].sequence) { return none }
  var sources = Map<Size, List<Char>>(), reversed = Map<Size, List<Char>>()
  for other, source in variants {
    if source.parent is none and source.count > variants[at].count {
      sources[other] = source.sequence.char_list()
      reversed[other] = source.sequence.char_list().reversed()
    }
  }

  symbols = variants[at].sequence.char_list()
  (left, start) = try best_source(sources, symbols)
  (right, end) = try best_source(reversed, symbols.reversed())
  if variants[at].parent is not none or left == right or max(start, end) == symbols.size {
    return none
  }

  same_start = common_start(sources[left], sources[right])
  same_end = common_start(reversed[left], reversed[right])
  for cut in symbols.size - end..=start {
    own = min(cut - same_start, symbols.size - cut - same_end)
    is_long_enough = match options.min_splice_part {
      some(least) => min(cut, symbols.size - cut) >= least
      none => own > 0
        and options.alphabet_size.pow(own) >= 20 * sources.size
        and is_rare(sources, left, same_start, cut, options)
        and is_rare(reversed, right, same_end, symbols.size - cut, options)
    }

    if is_long_enough { return Splice { variant: at, left, right, cut } }
  }

  none
}

fn expect_same_splices(readings: [Reading], options: Options) {
  outcome = denoise.fold(readings, options)
  positions: List<Size> = List.filled_by(outcome.variants.size, at => at)
  expect outcome.splices == positions.filter_map(at => model_splice(outcome.variants, at, options))
}

test "the splices are the model's" (seed: u64) {
  var rng = random.new(seed)
  readings = random_readings(edit rng)
  expect_same_splices(readings, random_options(readings, edit rng))
}

test "they're the model's when many are long enough, and their symbols decide" (seed: u64) {
  var rng = random.new(seed), readings = List<Reading>()
  alphabet = ["AB", "AAAAABC", "ABCDEFGH"][rng.below(3)]
  for _ in 0..rng.between(2, 12) {
    symbols = List.filled_by(rng.between(10, 14), _ => "{Char(alphabet[rng.below(alphabet.size)])}")
    readings.push(Reading { sequence: symbols.join(""), count: rng.between(20, 30) })
  }

  for _ in 0..12 {
    (left, right) = (readings[rng.below(readings.size)], readings[rng.below(readings.size)])
    start = left.sequence.first_bytes(rng.between(2, 9))
    end = right.sequence.last_bytes(rng.between(2, 9))
    readings.push(Reading { sequence: "{start}{end}", count: rng.between(1, 22) })
  }

  expect_same_splices(readings, Options {
    error_rate: 0.01,
    alphabet_size: [2, 4, 10, 36][rng.below(4)],
    indel_rate: 0.01,
  })
}

// The readings that were absorbed, and differ from their parent only in one `a` read as `b`.
fn model_wrong(variants: [Variant], a: Char, b: Char) -> Int {
  var wrong = 0
  for variant in variants {
    parent = variant.parent else continue
    original = variants[parent].sequence.char_list()
    for at, symbol in original {
      var misread = copy original
      misread[at] = b
      if symbol == a and misread == variant.sequence.char_list() { wrong += variant.count }
    }
  }

  wrong
}

fn model_measure(variants: [Variant], options: Options) -> List<PairRate> {
  symbols = Set.of(variants.flat_map(variant => variant.sequence.char_list())).keys()
  var entries = options.pair_rates.filter(
    entry => not (symbols.has(entry.true_symbol) and symbols.has(entry.read_as))
  )

  for a in symbols {
    seen = symbols.sum(b => model_wrong(variants, a, b))
      + variants
        .filter(variant => variant.parent is none)
        .sum(
          original => original.sequence.char_list().count(symbol => symbol == a) * original.count
        )

    for b in symbols.filter(b => b != a) {
      guess = model_rate(options, a, b)
      rate = F64(model_wrong(variants, a, b) + 1) / (F64(seen) + 1.0 / guess)
      entries.push(PairRate {
        true_symbol: a,
        read_as: b,
        rate: if guess == 0.0 { 0.0 } else { rate },
      })
    }
  }

  entries.sorted_by(entry => (Int(entry.true_symbol), Int(entry.read_as)))
}

fn model_learn(readings: [Reading], options: Options) -> Learned {
  var pair_rates = copy options.pair_rates, before: Map<Text, Text>? = none
  for _ in 0..20 {
    outcome = denoise.fold(readings, Options { ..options, pair_rates })
    pair_rates = model_measure(outcome.variants, options)
    if before == outcome.corrections() { return Learned { pair_rates, has_settled: true } }
    before = outcome.corrections()
  }

  Learned { pair_rates, has_settled: false }
}

fn expect_same_rates(found: [PairRate], modeled: [PairRate]) {
  expect found.map(entry => entry.pair()) == modeled.map(entry => entry.pair())
  for at, entry in found { expect is_close(entry.rate, modeled[at].rate) }
}

test "the learned list is the model's" (seed: u64) {
  var rng = random.new(seed)
  readings = random_readings(edit rng)
  options = options_for_learning(readings, edit rng)
  (learned, modeled) = (denoise.learn_pair_rates(readings, options), model_learn(readings, options))
  expect learned.has_settled == modeled.has_settled
  expect_same_rates(learned.pair_rates, modeled.pair_rates)
}

test "a learned list can be folded with, and if it settled, is measured again" (seed: u64) {
  var rng = random.new(seed)
  readings = random_readings(edit rng)
  options = options_for_learning(readings, edit rng)
  Learned { pair_rates, has_settled } = denoise.learn_pair_rates(readings, options)
  outcome = denoise.fold(readings, Options { ..options, pair_rates })
  if has_settled {
    expect_same_rates(pair_rates, model_measure(outcome.variants, options))
  }
}
