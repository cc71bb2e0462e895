// Short ways to write a case's readings, its options and what should come out.

import denoise { Options, Outcome, PairRate, Rate, Reading, fold }
import ../helpers { is_close }

// A pair's usual rate is a third of the error rate for DNA, and a ninth of it for digits.
pub fn dna(error_rate: Rate) -> Options { Options { error_rate, alphabet_size: 4 } }
pub fn digits(error_rate: Rate) -> Options { Options { error_rate, alphabet_size: 10 } }

// A common value, and two neighbors that only a rate for their pair could tell apart.
pub const look_alikes = [("8000", 1000), ("3000", 40), ("5000", 40)]

pub fn rows(counts: [(Str, Int)]) -> List<Reading> {
  counts.map(((sequence, count)) => Reading { sequence, count })
}

// Lists the variants, as "AA=9" for an original and "AT>AA" for one that was absorbed.
pub fn summary(outcome: Outcome) -> Text {
  outcome.variants
    .map(variant => match variant.parent {
      some(at) => "{variant.sequence}>{outcome.variants[at].sequence}"
      none => "{variant.sequence}={variant.corrected}"
    })
    .join(" ")
}

pub fn folded(counts: [(Str, Int)], options: Options = dna(0.01)) -> Text {
  summary(fold(rows(counts), options))
}

// Lists the splices, as "AAA|TTT=AAAAAA+TTTTTT".
pub fn spliced(counts: [(Str, Int)], options: Options = dna(0.01)) -> Text {
  outcome = fold(rows(counts), options)
  outcome.splices
    .map(splice => {
      whole = outcome.variants[splice.variant].sequence
      sources = "{outcome.variants[splice.left].sequence}+{outcome.variants[splice.right].sequence}"
      "{whole[..splice.cut]}|{whole[splice.cut..]}={sources}"
    })
    .join(" ")
}

pub fn with_pairs(options: Options, entries: [(Char, Char, Rate)]) -> Options {
  pair_rates =
    entries.map(((true_symbol, read_as, rate)) => PairRate { true_symbol, read_as, rate })
  Options { ..options, pair_rates }
}

// Compares each variant's `expected` with a figure that has five digits.
pub fn expect_figures(outcome: Outcome, figures: [F64]) {
  expect outcome.variants.size == figures.size
  for at, figure in figures { expect is_close(outcome.variants[at].expected, figure, 1e-4) }
}

pub fn knowing(known_values: [Text], options: Options) -> Options {
  Options { ..options, known_values }
}

pub fn different_symbols(size: Int) -> Text {
  var sequence = ""
  for at in 0..size {
    sequence.push_char(Char.of(u32(0x400 + at)) else panic("it's a letter"))
  }

  sequence
}
