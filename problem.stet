// Why a call refuses its input.

import ./learning { max_symbols }

pub type Problem =
  | confidence_does_not_fit(Text)
  | total_too_large
  // A true symbol, and the symbol that it's read as.
  | pair_listed_twice(Char, Char)
  | symbol_paired_with_itself(Char)
  // Only learning has these two.
  | error_rate_is_zero
  | too_many_symbols

Problem is Shown {
  fn text(self) -> Text {
    match self {
      :confidence_does_not_fit(sequence) => "{sequence} needs one score for each symbol, or none"
      :total_too_large => "the counts add up to more than {Int.max_value()}"
      :pair_listed_twice(true_symbol, read_as) => "{true_symbol} read as {read_as} is listed twice"
      :symbol_paired_with_itself(symbol) =>
        "{symbol} read as {symbol} isn't an error, so it can't have a rate"
      :error_rate_is_zero => "learning needs an error_rate above 0 to start from"
      :too_many_symbols => "learning takes at most {max_symbols} different symbols"
    }
  }
}
