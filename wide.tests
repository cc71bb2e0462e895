import ./helpers { is_close }

// Floats on both sides of each place where the scale changes, from the smallest to the largest.
fn edge_floats() -> List<F64> {
  var floats: List<F64> = [0.0, 5e-324, 1e-310, 0.3, 1.0, 7.0, F64.max_value()]
  for exponent in -896..=896 by 128 {
    power = F64(1.0).ldexp(exponent)
    floats += [power.nextafter(0.0), power, 1.7 * power]
  }

  floats
}

fn expect_same_as_floats(a: F64, b: F64) {
  expect Wide.of(a).to_float() == a
  expect Wide.of(a).is_below(Wide.of(b)) == (a < b)
  if (a + b).is_finite() { expect Wide.of(a).plus(Wide.of(b)) == Wide.of(a + b) }
  if F64.smallest_normal() < a * b < F64.infinity() or a == 0.0 or b == 0.0 {
    expect Wide.of(a).times(Wide.of(b)) == Wide.of(a * b)
  }

  if b > 0.0 and (a == 0.0 or F64.smallest_normal() < a / b < F64.infinity()) {
    expect Wide.of(a).divided_by(Wide.of(b)) == Wide.of(a / b)
  }
}

test "a Wide's arithmetic is exactly a float's, around each change of scale" {
  for a in edge_floats() {
    for b in edge_floats() { expect_same_as_floats(a, b) }
  }
}

test "a Wide's arithmetic is exactly a float's, for drawn floats" (a: F64, b: F64) {
  if a.is_finite() and b.is_finite() { expect_same_as_floats(a.abs(), b.abs()) }
}

test "dividing a Wide by a float gives exactly a float's quotient" {
  divisor = each(1e-38, 0.25, 3.0, 3e38)
  for a in edge_floats() {
    if a == 0.0 or F64.smallest_normal() < a / divisor < F64.infinity() {
      expect Wide.of(a).divided_by_float(divisor) == Wide.of(a / divisor)
    }
  }
}

test "a count becomes the same Wide as its float does" {
  count = each(0, 1, 37, Int.max_value())
  expect Wide.of_count(count) == Wide.of(F64(count))
}

test "powers are close to a float's, and compare like any other number" {
  exponent = each(0.0, 1e-18, 0.3, 0.5, 1.0, 25.5)
  for a in edge_floats() {
    (found, exact) = (Wide.of(a).pow(exponent), a.pow(exponent))
    if a == 0.0 or F64.smallest_normal() < exact < F64.infinity() {
      expect is_close(found.to_float(), exact, 1e-12)
      expect found == Wide.of(found.to_float()) and not found.is_below(Wide.of(found.to_float()))
    }
  }
}

fn power(base: F64, exponent: Int) -> Wide {
  var product = one
  for _ in 0..exponent { product = product.times(Wide.of(base)) }
  product
}

test "a Wide loses nothing far outside the range of a float" {
  (tiny, huge) = (power(0.5, 10_000), power(2.0, 10_000))
  expect tiny.times(huge) == one and one.divided_by(tiny) == huge
  expect tiny.plus(tiny).plus(tiny).times(huge).to_float() == 3.0
  expect huge.plus(tiny) == huge and tiny.plus(huge) == huge
  expect zero.is_below(tiny) and tiny.is_below(power(0.5, 9999)) and not huge.is_below(huge)
}

test "a number that's too small for a float becomes the smallest one, and not 0" {
  expect power(0.5, each(1074, 1075, 10_000)).to_float() == 5e-324
  expect power(2.0, each(1024, 10_000)).to_float() == F64.infinity()
}
