test "each problem says what's wrong" {
  expect "{Problem.confidence_does_not_fit("AC")}" == "AC needs one score for each symbol, or none"
  expect "{Problem.total_too_large}" == "the counts add up to more than 9223372036854775807"
  expect "{Problem.pair_listed_twice('8', '3')}" == "8 read as 3 is listed twice"
  expect "{Problem.symbol_paired_with_itself('8')}"
    == "8 read as 8 isn't an error, so it can't have a rate"
  expect "{Problem.error_rate_is_zero}" == "learning needs an error_rate above 0 to start from"
  expect "{Problem.too_many_symbols}" == "learning takes at most 256 different symbols"
}
