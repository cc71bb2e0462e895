// Folds one reading of a long sequence that has 214 errors, at a size that's too slow for a test.

import denoise { Options, Reading }
import random

fn main() -> u8 {
  var rng = random.new(1), original = "", misread = ""
  for at in 1..=3000 {
    symbol = rng.below(4)
    original.push("ACGT"[symbol])
    misread.push("ACGT"[if at % 14 == 0 { (symbol + 1) % 4 } else { symbol }])
  }

  readings = [Reading { sequence: original, count: 900 }, Reading { sequence: misread }]
  options = Options { error_rate: 0.05, alphabet_size: 4, indel_rate: 0.02, max_distance: 300 }
  variant = denoise.fold(readings, options).variants[1]
  if variant.parent == 0 and variant.expected > 0.0 { return 0 }
  Log.line("it should have been absorbed, with more than 0 copies expected: {variant.expected}")
  1
}
