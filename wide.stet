// Numbers that are as precise as an F64, but never get too small or too large for their type. The
// odds of a few hundred errors are far below any F64, and rounding them to 0 would say that those
// errors can't happen.

// A positive number is `fraction` times 2^(256 * `scale`). The fraction is at least 2^-128 and
// below 2^128, so each number has one form, and ordinary ones have a scale of 0. The scale is a
// whole number, which is kept in a float so that it can't overflow.
pub type Wide { pub readonly is_zero: Bool, fraction: F64, scale: F64 }
  claim if @is_zero { identical(@fraction, 0.0) and identical(@scale, 0.0) }

const bits_in_step = 256
const step = F64(2.0).powi(bits_in_step)
const fraction_limit = F64(2.0).powi(bits_in_step / 2)
const smallest_float = 5e-324

pub const zero = Wide { is_zero: true, fraction: 0.0, scale: 0.0 }
pub const one = Wide { is_zero: false, fraction: 1.0, scale: 0.0 }

// The number has to be finite, and can't be negative.
pub fn Wide.of(number: F64) -> Wide {
  claim result.is_zero == not number > 0.0

  if not number > 0.0 { return zero }
  if 1.0 / fraction_limit <= number < fraction_limit {
    return Wide { is_zero: false, fraction: number, scale: 0.0 }
  }

  scale = (number.frexp().1 - 1 + bits_in_step / 2).floor_div(bits_in_step)
  Wide { is_zero: false, fraction: number.ldexp(-scale * bits_in_step), scale: F64(scale) }
}

pub fn Wide.of_count(count: Int) -> Wide {
  claim result.is_zero == (count <= 0)

  if count <= 0 { zero } else { Wide { is_zero: false, fraction: F64(count), scale: 0.0 } }
}

// Returns the nearest F64, except that only zero becomes 0.
pub fn Wide.to_float(self) -> F64 {
  claim if @is_zero { result == 0.0 } else { result > 0.0 }

  if @is_zero { return 0.0 }
  nearest = if @scale == 0.0 {
    @fraction
  } else {
    @fraction.ldexp(@scale.to_int_clamped(-8, 8) * bits_in_step)
  }

  if nearest > 0.0 { nearest } else { smallest_float }
}

pub fn Wide.times(self, other: Wide) -> Wide {
  claim result.is_zero == (@is_zero or other.is_zero)

  if @is_zero or other.is_zero { return zero }
  positive(@fraction * other.fraction, @scale + other.scale)
}

// The divisor has to be between 2^-128 and 2^128, as a count or a chance near 1 is. For one that
// may not be, use `divided_by`.
pub fn Wide.divided_by_float(self, divisor: F64) -> Wide {
  claim result.is_zero == @is_zero

  if @is_zero { zero } else { positive(@fraction / divisor, @scale) }
}

// The divisor can be of any size, but can't be zero.
pub fn Wide.divided_by(self, divisor: Wide) -> Wide {
  proved require not divisor.is_zero
  claim result.is_zero == @is_zero

  if @is_zero {
    zero
  } else {
    positive(@fraction / divisor.fraction, @scale - divisor.scale)
  }
}

// The exponent has to be finite, and can't be negative.
pub fn Wide.pow(self, exponent: F64) -> Wide {
  claim result.is_zero == (@is_zero and exponent != 0.0)

  if exponent == 0.0 { return one }
  if exponent == 1.0 or @is_zero { return self }
  steps = exponent * (@scale + @fraction.log2() / F64(bits_in_step))
  scale = (steps + 0.5).floor()
  positive(((steps - scale) * F64(bits_in_step)).exp2(), scale)
}

pub fn Wide.plus(self, other: Wide) -> Wide {
  claim result.is_zero == (@is_zero and other.is_zero)

  if other.is_zero { return self }
  if @is_zero { return other }
  if @scale == other.scale { return positive(@fraction + other.fraction, @scale) }
  (large, small) = if @scale > other.scale { (self, other) } else { (other, self) }
  if large.scale > small.scale + 1.0 { return large }
  positive(large.fraction + small.fraction / step, large.scale)
}

pub fn Wide.is_below(self, other: Wide) -> Bool {
  if @is_zero or other.is_zero { return not other.is_zero }
  (@scale.ordered_bits(), @fraction.bits()) < (other.scale.ordered_bits(), other.fraction.bits())
}

// Brings a fraction back into its range, which it may have left by up to one step.
fn positive(fraction: F64, scale: F64) -> Wide {
  if fraction < 1.0 / fraction_limit {
    Wide { is_zero: false, fraction: fraction * step, scale: scale - 1.0 }
  } else if fraction >= fraction_limit {
    Wide { is_zero: false, fraction: fraction / step, scale: scale + 1.0 }
  } else {
    Wide { is_zero: false, fraction, scale }
  }
}
