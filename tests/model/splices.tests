// Compares the splices with those that a slow model finds among the same variants.

import denoise { Options, Reading, Splice, Variant }
import random
import ../drawn { random_options, random_readings }

// Returns the commonest source that starts with the longest start of `symbols` that any does.
fn best_source(sources: Map<Size, List<Char>>, symbols: [Char]) -> (Size, Int)? {
  for size in reverse 1..=symbols.size {
    for at, source in sources {
      if source.first_items(size) == symbols[..size] { return (at, size) }
    }
  }

  none
}

fn common_start(a: [Char], b: [Char]) -> Int {
  if a.is_empty() or a.first() != b.first() { 0 } else { 1 + common_start(a[1..], b[1..]) }
}

// Whether chance is unlikely to match the start of a source, from place `first` up to `end`.
fn is_rare(
  sources: Map<Size, List<Char>>,
  source: Size,
  first: Int,
  end: Int,
  options: Options,
) -> Bool {
  var product = 1.0
  for place in first..end {
    m = sources.count((at, other) => at != source and other.get(place) == sources[source][place])
    product *= if m > 0 {
      F64(m) / F64(sources.size - 1)
    } else {
      1.0 / F64(max(sources.size, options.alphabet_size))
    }
  }

  F64(sources.size) * product <= 0.05 * (1.0 + 1e-11)
}

fn model_splice(variants: [Variant], at: Size, options: Options) -> Splice? {
  if options.known_values.has(variants[at].sequence) { return none }
  var sources = Map<Size, List<Char>>(), reversed = Map<Size, List<Char>>()
  for other, source in variants {
    if source.parent is none and source.count > variants[at].count {
      sources[other] = source.sequence.char_list()
      reversed[other] = source.sequence.char_list().reversed()
    }
  }

  symbols = variants[at].sequence.char_list()
  (left, start) = try best_source(sources, symbols)
  (right, end) = try best_source(reversed, symbols.reversed())
  if variants[at].parent is not none or left == right or max(start, end) == symbols.size {
    return none
  }

  same_start = common_start(sources[left], sources[right])
  same_end = common_start(reversed[left], reversed[right])
  for cut in symbols.size - end..=start {
    own = min(cut - same_start, symbols.size - cut - same_end)
    is_long_enough = match options.min_splice_part {
      some(least) => min(cut, symbols.size - cut) >= least
      none => own > 0
        and options.alphabet_size.pow(own) >= 20 * sources.size
        and is_rare(sources, left, same_start, cut, options)
        and is_rare(reversed, right, same_end, symbols.size - cut, options)
    }

    if is_long_enough { return Splice { variant: at, left, right, cut } }
  }

  none
}

fn expect_same_splices(readings: [Reading], options: Options) {
  outcome = denoise.fold(readings, options)
  positions: List<Size> = List.filled_by(outcome.variants.size, at => at)
  expect outcome.splices == positions.filter_map(at => model_splice(outcome.variants, at, options))
}

test "the splices are the model's" (seed: u64) {
  var rng = random.new(seed)
  readings = random_readings(edit rng)
  expect_same_splices(readings, random_options(readings, edit rng))
}

test "the splices are the model's when many are long enough, and their symbols decide" (seed: u64) {
  var rng = random.new(seed), readings = List<Reading>()
  alphabet = ["AB", "AAAAABC", "ABCDEFGH"][rng.below(3)]
  for _ in 0..rng.between(2, 12) {
    symbols = List.filled_by(rng.between(10, 14), _ => "{Char(alphabet[rng.below(alphabet.size)])}")
    readings.push(Reading { sequence: symbols.join(""), count: rng.between(20, 30) })
  }

  for _ in 0..12 {
    (left, right) = (readings[rng.below(readings.size)], readings[rng.below(readings.size)])
    start = left.sequence.first_bytes(rng.between(2, 9))
    end = right.sequence.last_bytes(rng.between(2, 9))
    readings.push(Reading { sequence: "{start}{end}", count: rng.between(1, 22) })
  }

  expect_same_splices(readings, Options {
    error_rate: 0.01,
    alphabet_size: [2, 4, 10, 36][rng.below(4)],
    indel_rate: 0.01,
  })
}
