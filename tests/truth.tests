// Folds what a simulated reader made of known sequences. These tests share none of the package's
// formulas, so they can tell if the formulas themselves are wrong.

import denoise { Options, Reading }
import random
import ../bench/reader { Reader, printed_digits, random_sequence }

const noisy = Reader { alphabet: "ACGT", error_rate: 0.02, indel_rate: 0.01 }

test "the copies that are expected are the copies that errors make" {
  var rng = random.new(1)
  readings = noisy.read_all(Map.of_pairs([("GAAACT", 40_000)]), edit rng)
  outcome = denoise.fold(readings, noisy.options())

  // These are all of its single errors. Rarer variants only turn up when they're lucky.
  common = outcome.variants.filter(variant => variant.expected > 50.0)
  expect common.size == 18 + 4 + 22
  for variant in common {
    expect F64(variant.count).is_near(variant.expected, 4.0 * variant.expected.sqrt())
  }

  expected = common.sum(variant => variant.expected)
  expect F64(common.sum(variant => variant.count)).is_near(expected, 0.03 * expected)
}

test "the significance limits the share of misreadings that are promoted" {
  var rng = random.new(2)
  readings = noisy.read_all(Map.of_pairs([("GATTACAGCCTA", 40_000)]), edit rng)
  outcome = denoise.fold(readings, Options { ..noisy.options(), significance: 0.05 })
  explained = outcome.variants.filter(variant => variant.expected > 0.0)
  promoted = explained.count(variant => variant.is_original())
  expect explained.size > 1000 and 0 < promoted <= explained.size / 20
}

test "true sequences are recovered, even rare ones that are one error from a common one" {
  var rng = random.new(each(1, 2, 3))
  reader = Reader { ..noisy, error_rate: 0.005, indel_rate: 0.0005 }
  truth: Map<Text, Int> = Map.of_pairs([
    ("GATTACAGCCTA", 10_000),
    ("GATTACAGCCTT", 120),
    ("GATACAGCCTA", 100),
    ("GCTTACAGCGTA", 15),
    ("CCCCGGGGAAAA", 900),
  ])

  options = Options { ..reader.options(), max_distance: 4 }
  counts = denoise.fold(reader.read_all(truth, edit rng), options).corrected_counts()
  expect Set.of(counts.keys()) == Set.of(truth.keys())
  for sequence, copies in truth {
    expect counts.get(sequence) is some(count) and (count - copies).abs() <= 40
  }
}

test "splices are found among hundreds of unrelated tags, which aren't suspected" {
  var rng = random.new(4)
  reader = Reader { ..noisy, error_rate: 0.002, indel_rate: 0.0 }
  tags = List.filled_by(300, _ => random_sequence(reader.alphabet, 24, edit rng))
  splices = List.filled_by(10, n => "{tags[n][..8 + n % 8]}{tags[n + 10][8 + n % 8..]}")
  var truth = Map.of(tags, tag => (tag, rng.between(20, 60)))
  for splice in splices { truth[splice] = 6 }

  outcome = denoise.fold(reader.read_all(truth, edit rng), reader.options())
  suspects = outcome.splices.map(splice => outcome.variants[splice.variant].sequence)
  expect suspects.sorted() == splices.sorted()
}

test "the min_expected that README.md suggests saves most crowded tags, for a few strays" {
  var rng = random.new(each(1, 2, 3)), truth = Map<Text, Int>()
  reader = Reader { ..noisy, error_rate: 0.002, indel_rate: 0.0 }
  for _ in 0..3000 {
    // A tag has 6 copies on average, and one tag in 6 has just one.
    var copies = 1
    while not rng.chance(1.0 / 6.0) { copies += 1 }
    truth[random_sequence(reader.alphabet, 10, edit rng)] = copies
  }

  readings = reader.read_all(truth, edit rng)
  (lost_by_default, strays_by_default) = mistakes(readings, truth, reader.options())
  (lost, strays) = mistakes(readings, truth, Options { ..reader.options(), min_expected: 0.0005 })
  expect lost_by_default > 500 and lost < 100
  expect strays_by_default < strays < 50
}

// Returns how many true sequences were absorbed, and how many misreadings stand alone.
fn mistakes(readings: [Reading], truth: Map<Text, Int>, options: Options) -> (Int, Int) {
  variants = denoise.fold(readings, options).variants
  lost = variants.count(variant => truth.has(variant.sequence) and not variant.is_original())
  strays = variants.count(variant => not truth.has(variant.sequence) and variant.is_original())
  (lost, strays)
}

// What README.md suggests: `alphabet_size` - 1 times the rate of the worst pair.
const high_guess = 9.0 * 0.03

// Returns 500 serial numbers, and 48 real neighbors that differ from one in a digit.
fn serials_with_neighbors(edit rng: random.Rng) -> Map<Text, Int> {
  var truth = Map<Text, Int>()
  for n in 0..500 {
    serial = random_sequence(printed_digits.alphabet, 8, edit rng)
    truth[serial] = rng.between(100, 600)
    if n < 48 { truth["{(serial[0] - '0' + 1) % 10}{serial[1..]}"] = 10 }
  }

  truth
}

test "learned rates fold look-alikes, and keep the real neighbors that a high guess loses" {
  var rng = random.new(each(1, 2))
  truth = serials_with_neighbors(edit rng)
  readings = printed_digits.read_all(truth, edit rng)
  high = Options { ..printed_digits.options(), error_rate: high_guess }
  learned = denoise.learn_pair_rates(readings, high)
  (lost, strays) = mistakes(readings, truth, Options { ..high, pair_rates: learned.pair_rates })
  expect learned.has_settled and lost == 0 and strays < 10
  expect mistakes(readings, truth, printed_digits.options()).1 > 500
  expect mistakes(readings, truth, high).0 == 48

  // The rates are the reader's own.
  for entry in learned.pair_rates {
    match printed_digits.look_alikes.first_where(pair => pair.pair() == entry.pair()) {
      some(pair) => expect entry.rate.is_near(pair.rate, 0.15 * pair.rate)
      none => expect entry.rate < 0.0005
    }
  }
}

// Returns 3,000 consecutive serial numbers, each with 20 to 200 copies.
fn consecutive_serials(edit rng: random.Rng) -> Map<Text, Int> {
  Map.of_pairs(List.filled_by(3000, n => ("{68_370_000 + n}", rng.between(20, 200))))
}

test "known values keep every consecutive serial number, and fold their look-alikes" {
  var rng = random.new(1)
  truth = consecutive_serials(edit rng)
  readings = printed_digits.read_all(truth, edit rng)
  options = printed_digits.options()
  (lost_by_default, strays_by_default) = mistakes(readings, truth, options)
  (lost, strays) = mistakes(readings, truth, Options { ..options, known_values: truth.keys() })
  expect lost_by_default > 0 and lost == 0
  expect strays_by_default > 700 and strays < 25

  // This is why README.md says that the list has to be complete.
  expect mistakes(readings, truth, Options { ..options, known_values: truth.keys()[..2700] }).0
    == 300
}

test "a misreading that's a known value too isn't counted, so learned rates come out low" {
  var rng = random.new(1)
  truth = consecutive_serials(edit rng)
  options = Options { ..printed_digits.options(), known_values: truth.keys() }
  learned = denoise.learn_pair_rates(printed_digits.read_all(truth, edit rng), options)
  for pair in printed_digits.look_alikes {
    expect learned.pair_rates.first_where(entry => entry.pair() == pair.pair()) is some(entry)
      and 0.7 * pair.rate < entry.rate < 0.9 * pair.rate
  }
}

// A share of a reader's symbols, and the score that it truthfully gives them.
data Grade { score: u8, share: F64 }

fn Grade.error_rate(self) -> F64 { @share * F64(0.1).pow(F64(@score) / 10.0) }

// Counts the rare events that happen in the time that `mean` of them usually take.
fn arrivals(mean: F64, edit rng: random.Rng) -> Int {
  var count = 0, time = -(1.0 - rng.float()).ln()
  while time < mean {
    count += 1
    time -= (1.0 - rng.float()).ln()
  }

  count
}

// Reads the copies of one symbol, and returns a row for each score that each symbol was seen with.
fn read_with_scores(
  symbol: Str,
  copies: F64,
  grades: [Grade],
  edit rng: random.Rng,
) -> List<Reading> {
  var readings = List<Reading>()
  for grade in grades {
    for seen in ["A", "C", "G", "T"] {
      count = if seen == symbol {
        (copies * (grade.share - grade.error_rate())).round().to_int() else panic("it's finite")
      } else {
        arrivals(copies * grade.error_rate() / 3.0, edit rng)
      }

      readings.push(Reading { sequence: seen, count, confidence: [grade.score] })
    }
  }

  readings
}

test "true and false variants are told apart, however a reader's scores are spread" (seed: u64) {
  var rng = random.new(seed)
  (poor, fair) = (F64(0.1).pow(0.5 + 3.0 * rng.float()), 0.3 * rng.float())
  grades = [
    Grade { score: u8(rng.between(2, 15)), share: poor },
    Grade { score: u8(rng.between(15, 30)), share: fair },
    Grade { score: u8(rng.between(30, 40)), share: 1.0 - poor - fair },
  ]

  // Errors turn A into each other symbol this many times, and there are 5 times as many true Cs.
  misread = F64(rng.between(20, 200))
  error_rate = grades.sum(grade => grade.error_rate())
  readings = read_with_scores("A", 3.0 * misread / error_rate, grades, edit rng)
    + read_with_scores("C", 5.0 * misread, grades, edit rng)

  counts = denoise.fold(readings, Options { error_rate, alphabet_size: 4 }).corrected_counts()
  expect counts.keys().sorted() == ["A", "C"]
}

test "the significance limits the share of misreadings that are promoted, when scores differ" {
  var rng = random.new(5), misreadings = 0, promoted = 0
  (poor, good) = each((3, 40), (11, 37), (10, 20), (20, 23))
  grades = [Grade { score: u8(poor), share: 0.03 }, Grade { score: u8(good), share: 0.97 }]
  error_rate = grades.sum(grade => grade.error_rate())
  misread = each(0.5, 3.0, 30.0)
  options = Options { error_rate, alphabet_size: 4, significance: 0.05 }
  for _ in 0..300 {
    readings = read_with_scores("A", 3.0 * misread / error_rate, grades, edit rng)
    others = denoise.fold(readings, options).variants.filter(variant => variant.sequence != "A")
    misreadings += others.size
    promoted += others.count(variant => variant.is_original())
  }

  expect misreadings > 300 and promoted <= misreadings / 20
}

test "misreadings are still folded if a reader rounds its confidence" (seed: u64) {
  var rng = random.new(seed)
  poor = 0.03 + 0.07 * rng.float()
  grades = [
    Grade { score: u8(rng.between(5, 10)), share: poor },
    Grade { score: u8(rng.between(30, 45)), share: 1.0 - poor },
  ]

  error_rate = grades.sum(grade => grade.error_rate())
  var readings =
    read_with_scores("A", 3.0 * F64(rng.between(50, 200)) / error_rate, grades, edit rng)
  steps = F64(10.0).powi(rng.between(1, 4))
  for edit reading in readings {
    chance = 1.0 - F64(0.1).pow(F64(reading.confidence[0]) / 10.0)
    reading.confidence = [denoise.confidence_from_chance((chance * steps).round() / steps)]
  }

  counts = denoise.fold(readings, Options { error_rate, alphabet_size: 4 }).corrected_counts()
  expect counts.keys() == ["A"]
}

test "few unrelated tags are suspected, and a fixed start and end add none" (seed: u64) {
  var rng = random.new(seed)
  reader = Reader { ..noisy, alphabet: ["AB", "ACGT", "0123456789"][rng.below(3)], indel_rate: 0.0 }
  size = rng.between(4, 14)
  tags = Set.of(
    List.filled_by(rng.between(40, 120), _ => random_sequence(reader.alphabet, size, edit rng))
  )
  bare = tags.map(tag => Reading { sequence: tag, count: rng.between(100, 1000) })
  start = random_sequence(reader.alphabet, rng.below(20), edit rng)
  end = random_sequence(reader.alphabet, rng.below(20), edit rng)
  wrapped = bare.map(tag => Reading { ..tag, sequence: "{start}{tag.sequence}{end}" })

  suspects = denoise.fold(wrapped, reader.options()).splices
  expect suspects.size <= 4 + tags.size / 20
  expect suspects == denoise.fold(bare, reader.options()).splices
    .map(splice => denoise.Splice { ..splice, cut: start.size + splice.cut })
}

test "few unrelated values are suspected, whatever symbols each of their places takes" (seed: u64) {
  // A place can be fixed, nearly fixed, or take any part of the reader's alphabet.
  kinds = ["-", "-", "-", "0000000001", "AB", "ACGT", "0123456789", "ABCDEFGHIJKLMNOPQRSTUVWXYZ"]
  var rng = random.new(seed), values = Set<Text>()
  format = List.filled_by(rng.between(4, 16), _ => kinds[rng.below(kinds.size)])
  for _ in 0..rng.between(40, 200) {
    var value = ""
    for symbols in format { value.push(symbols[rng.below(symbols.size)]) }
    values.add(value)
  }

  readings = values.map(sequence => Reading { sequence, count: rng.between(100, 1000) })
  options = Options { error_rate: 0.001, alphabet_size: rng.between(37, 128) }
  expect denoise.fold(readings, options).splices.size <= 4 + values.size / 20
}

test "places that vary together can still make false splices" {
  var rng = random.new(1)
  codes = List.filled_by(20, _ => random_sequence(printed_digits.alphabet, 6, edit rng))
  readings = List.filled_by(100, n => Reading {
    sequence: "{codes[n / 10]}{codes[10 + n % 10]}",
    count: rng.between(100, 1000),
  })

  expect denoise.fold(readings, Options { error_rate: 0.001, alphabet_size: 10 }).splices.size > 50
}

test "a splice of very close relatives is only found if min_splice_part is set" {
  var rng = random.new(1)
  gene = random_sequence(noisy.alphabet, 60, edit rng)
  var readings =
    List.filled_by(30, n => Reading { sequence: "{gene[..2 * n]}N{gene[2 * n + 1..]}", count: 100 })

  readings.push(Reading { sequence: "{gene[..10]}N{gene[11..50]}N{gene[51..]}", count: 20 })
  options = Options { error_rate: 0.001, alphabet_size: 5 }
  expect denoise.fold(readings, options).splices.is_empty()
  expect denoise.fold(readings, Options { ..options, min_splice_part: 10 }).splices.size == 1
}
