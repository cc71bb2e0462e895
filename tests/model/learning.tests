// Compares learned lists with a slow model's, on drawn readings and options.

import denoise { Learned, Options, PairRate, Reading, Variant }
import random
import ../../helpers { is_close }
import ../drawn { options_for_learning, random_readings }
import ./rates { model_rate }

// The readings that were absorbed, and differ from their parent only in one `a` read as `b`.
fn model_wrong(variants: [Variant], a: Char, b: Char) -> Int {
  var wrong = 0
  for variant in variants {
    parent = variant.parent else continue
    original = variants[parent].sequence.char_list()
    for at, symbol in original {
      var misread = copy original
      misread[at] = b
      if symbol == a and misread == variant.sequence.char_list() { wrong += variant.count }
    }
  }

  wrong
}

fn model_measure(variants: [Variant], options: Options) -> List<PairRate> {
  symbols = Set.of(variants.flat_map(variant => variant.sequence.char_list())).keys()
  var entries = options.pair_rates.filter(
    entry => not (symbols.has(entry.true_symbol) and symbols.has(entry.read_as))
  )

  for a in symbols {
    seen = symbols.sum(b => model_wrong(variants, a, b))
      + variants
        .filter(variant => variant.parent is none)
        .sum(
          original => original.sequence.char_list().count(symbol => symbol == a) * original.count
        )

    for b in symbols.filter(b => b != a) {
      guess = model_rate(options, a, b)
      rate = F64(model_wrong(variants, a, b) + 1) / (F64(seen) + 1.0 / guess)
      entries.push(PairRate {
        true_symbol: a,
        read_as: b,
        rate: if guess == 0.0 { 0.0 } else { rate },
      })
    }
  }

  entries.sorted_by(entry => (Int(entry.true_symbol), Int(entry.read_as)))
}

fn model_learn(readings: [Reading], options: Options) -> Learned {
  var pair_rates = copy options.pair_rates, before: Map<Text, Text>? = none
  for _ in 0..20 {
    outcome = denoise.fold(readings, Options { ..options, pair_rates })
    pair_rates = model_measure(outcome.variants, options)
    if before == outcome.corrections() { return Learned { pair_rates, has_settled: true } }
    before = outcome.corrections()
  }

  Learned { pair_rates, has_settled: false }
}

fn expect_same_rates(found: [PairRate], modeled: [PairRate]) {
  expect found.map(entry => entry.pair()) == modeled.map(entry => entry.pair())
  for at, entry in found { expect is_close(entry.rate, modeled[at].rate) }
}

test "the learned list is the model's" (seed: u64) {
  var rng = random.new(seed)
  readings = random_readings(edit rng)
  options = options_for_learning(readings, edit rng)
  (learned, modeled) = (denoise.learn_pair_rates(readings, options), model_learn(readings, options))
  expect learned.has_settled == modeled.has_settled
  expect_same_rates(learned.pair_rates, modeled.pair_rates)
}

test "a learned list can be folded with, and if it settled, is measured again" (seed: u64) {
  var rng = random.new(seed)
  readings = random_readings(edit rng)
  options = options_for_learning(readings, edit rng)
  Learned { pair_rates, has_settled } = denoise.learn_pair_rates(readings, options)
  outcome = denoise.fold(readings, Options { ..options, pair_rates })
  if has_settled {
    expect_same_rates(pair_rates, model_measure(outcome.variants, options))
  }
}
