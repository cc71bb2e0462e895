import ./helpers { is_close }

// The exact values in these two tests were summed term by term, with 80 digits.
test "summed tails match exact values" {
  expect is_close(tail_given_one(2, 0.01), 4.991666680556e-3)
  expect is_close(tail_given_one(2, 1e-30), 5e-31)
  expect is_close(tail_given_one(5, 1.0), 5.789792431567e-3)
  expect is_close(tail_given_one(3, 3.0), 6.070322763156e-1)
  expect is_close(tail_given_one(10, 25.0), 9.997785233756e-1)
  expect is_close(tail_given_one(100, 3.5), 8.818567049807e-106)
  expect is_close(tail_given_one(1100, 1000.0), 9.626304058666e-4)
  expect is_close(tail_given_one(1_000_000, 995_000.0), 2.749580359270e-7, 1e-8)
  expect is_close(tail_given_one(1_000_000, 1_001_000.0), 8.413447863683e-1, 1e-8)
}

test "approximate tails are close to exact values" {
  expect is_close(tail_given_one(1_000_001, 995_000.0), 2.735322140587e-7, 1e-5)
  expect is_close(tail_given_one(2_000_000, 2_000_000.0), 5.000940315975e-1, 1e-8)
}

test "one copy is never a surprise" { expect tail_given_one(1, each(5e-324, 1.0, 1e300)) == 1.0 }

test "a tail is between 0 and 1, however extreme the numbers are" {
  count = each(2, 1000, 1_000_000, 1_000_001, Int.max_value())
  mean = each(5e-324, 1e-300, 1.0, 40.0, 1e6, 9.2e18, 1e300, F64.infinity())
  expect 0.0 <= tail_given_one(count, mean) <= 1.0
}

test "one more copy is always less likely" {
  mean = each(0.001, 1.0, 7.5, 20.0)
  for count in 1..50 {
    expect tail_given_one(count + 1, mean) < tail_given_one(count, mean)
  }
}

test "more expected copies never make a count less likely, by either method" {
  count = each(2, 30, 5000, 1_000_000, 1_000_001, 1 << 40)
  spread = F64(count).sqrt()
  var last = 0.0
  for step in -60..=60 {
    mean = F64(count) + spread * F64(step) / 10.0
    if mean <= 0.0 { continue }
    tail = tail_given_one(count, mean)
    expect last <= tail <= 1.0
    last = tail
  }

  expect last > 0.999
}

test "a sum isn't cut short where its terms fall most slowly" {
  for count in 2..200 {
    mean = F64(count)
    expect is_close(tail_given_one(count, mean.nextafter(0.0)), tail_given_one(count, mean))
  }
}
