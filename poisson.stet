// How surprising a count is, when rare errors that are independent of each other make the copies.

// Above this count, a sum of terms gets slow and loses digits, and the approximation is close.
const largest_summed_count = 1_000_000

// Returns the chance of at least `count` copies when `mean` are expected, given that there is at
// least one. That condition matters because only the misreadings that turned up are ever judged,
// and the countless others that didn't were just as likely.
pub fn tail_given_one(count: Int, mean: F64) -> F64 {
  require count >= 1, mean > 0.0
  claim if count == 1 { result == 1.0 }

  if count == 1 or not mean.is_finite() { return 1.0 }
  ln_chance_of_any = (-(-mean).expm1()).ln()
  (ln_tail(count, mean) - ln_chance_of_any).exp()
}

// Returns the logarithm of the chance of at least `count` copies. Each sum starts at its largest
// term, so that it can stop early.
fn ln_tail(count: Int, mean: F64) -> F64 {
  require count >= 1

  if count > largest_summed_count { return approximate_tail(F64(count), mean).ln() }

  var term = 1.0, sum = 1.0
  if mean < F64(count) {
    // Past twice the count, each term is under half of the last, so 53 more can't change the sum.
    for copies in count + 1..=2 * count + 53 {
      term *= mean / F64(copies)
      sum += term
      if term <= sum * F64.epsilon() { break }
    }

    return ln_chance_of_exactly(count, mean) + sum.ln()
  }

  for copies in reverse 1..count {
    term *= F64(copies) / mean
    sum += term
    if term <= sum * F64.epsilon() { break }
  }

  chance_of_fewer = ln_chance_of_exactly(count - 1, mean).exp() * sum
  (-chance_of_fewer).log1p()
}

fn ln_chance_of_exactly(count: Int, mean: F64) -> F64 {
  F64(count) * mean.ln() - mean - (F64(count) + 1.0).ln_gamma()
}

// Wilson and Hilferty's approximation: the cube root of a gamma variable is nearly normal.
fn approximate_tail(count: F64, mean: F64) -> F64 {
  variance = 1.0 / (9.0 * count)
  offset = (mean / count).cbrt() - 1.0 + variance
  0.5 * (-offset / (2.0 * variance).sqrt()).erfc()
}
