// A pair's rate, as the slow models of folding and of learning look it up.

import denoise { Options }

pub fn usual_rate(options: Options) -> F64 { options.error_rate / F64(options.alphabet_size - 1) }

pub fn model_rate(options: Options, a: Char, b: Char) -> F64 {
  listed = options.pair_rates.first_where(entry => entry.true_symbol == a and entry.read_as == b)
  listed?.rate else usual_rate(options)
}
