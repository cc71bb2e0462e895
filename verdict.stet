// The rule for whether a variant stands alone, and for who absorbs it if it doesn't. It goes by a
// list of shares, which are the copies of the variant that each other variant explains. The known
// shares are the same list, with zero for each of those others that isn't a known value.

import ./options { Options }
import ./poisson
import ./readings { Count }
import ./wide { Wide, zero }

// Equal odds can round differently if they're added up in different orders. So a share ties with
// the largest if it's at least this much of it.
const enough_for_a_tie = Wide.of(1.0 - 1e-11)

// `parent` is a position in the list of shares.
pub data Verdict { expected: F64, p_value: F64, parent: Size? }

pub spec fn total_of(shares: [Wide]) -> Wide {
  claim result.is_zero == every share in shares { share.is_zero }

  if shares.size == 0 { return zero }
  total_of(shares[..shares.size - 1]).plus(shares[shares.size - 1])
}

pub fn ties_with(share: Wide, largest: Wide) -> Bool {
  claim if share.is_zero and not largest.is_zero { not result }

  not (share.is_below(largest) and share.is_below(largest.times(enough_for_a_tie)))
}

// Whether this is the first of the shares that tie for the largest.
pub spec fn is_likeliest(shares: [Wide], at: Int) -> Bool {
  0 <= at < shares.size and any largest in shares {
    (every share in shares { not largest.is_below(share) })
      and ties_with(shares[at], largest)
      and every earlier in 0..at { not ties_with(shares[earlier], largest) }
  }
}

// Whether the parent is the likeliest, or is none because all the shares are zero.
pub spec fn is_best_parent(shares: [Wide], parent: Size?) -> Bool {
  match parent {
    none => every share in shares { share.is_zero }
    some(at) => is_likeliest(shares, at) and not shares[at].is_zero
  }
}

// A variant stands alone if it's known, or if errors couldn't make it or hardly ever would.
// Otherwise it goes to whoever explains the most. But if errors are unlikely to make so many
// copies, only a known value can take it, and it stands alone if none of those explains any.
pub spec fn is_right(
  verdict: Verdict,
  count: Count,
  is_known: Bool,
  shares: [Wide],
  known_shares: [Wide],
  options: Options,
) -> Bool {
  if count == 0 or not identical(verdict.expected, total_of(shares).to_float()) { return false }
  if not verdict.expected > 0.0 { return verdict.p_value == 0.0 and verdict.parent is none }
  identical(verdict.p_value, poisson.tail_given_one(count, verdict.expected))
    and if is_known or verdict.expected < options.min_expected {
      verdict.parent is none
    } else if verdict.p_value < options.significance {
      is_best_parent(known_shares, verdict.parent)
    } else {
      is_best_parent(shares, verdict.parent)
    }
}

pub fn Verdict.new(
  count: Count,
  is_known: Bool,
  shares: [Wide],
  known_shares: [Wide],
  options: Options,
) -> Verdict {
  require count > 0
  claim is_right(result, count, is_known, shares, known_shares, options)

  var total = zero
  for done, share in shares {
    invariant identical(total, total_of(shares[..done]))

    total = total.plus(share)
  }

  expected = total.to_float()
  if total.is_zero { return Verdict { expected, p_value: 0.0, parent: none } }
  p_value = poisson.tail_given_one(count, expected)
  parent = if is_known or expected < options.min_expected {
    none
  } else if p_value < options.significance {
    best_parent(known_shares)
  } else {
    best_parent(shares)
  }

  Verdict { expected, p_value, parent }
}

fn best_parent(shares: [Wide]) -> Size? {
  claim is_best_parent(shares, result)

  var largest = zero
  for done, share in shares {
    invariant every earlier in shares[..done] { not largest.is_below(earlier) }
    invariant largest.is_zero or any at in 0..done { identical(shares[at], largest) }

    if largest.is_below(share) { largest = share }
  }

  if largest.is_zero { none } else { shares.find_where(share => ties_with(share, largest)) }
}

// Whether `few` are the shares at these positions of `all`, and all the others are zero.
pub spec fn are_picked_from(few: [Wide], positions: [Size], all: [Wide]) -> Bool {
  few.size == positions.size
    and (every j in 0..positions.size {
      every i in 0..j { positions[i] < positions[j] }
    })
    and (every i, at in positions { at < all.size and identical(few[i], all[at]) })
    and every at in 0..all.size {
      all[at].is_zero or any position in positions { position == at }
    }
}

// Leaving out shares that are zero only changes the parent's position.
pub proof fn zeros_can_be_left_out(
  few: [Wide],
  few_known: [Wide],
  positions: [Size],
  all: [Wide],
  all_known: [Wide],
  of_few: Verdict,
  of_all: Verdict,
  count: Count,
  is_known: Bool,
  options: Options,
) {
  require are_picked_from(few, positions, all), are_picked_from(few_known, positions, all_known)
  require is_right(of_few, count, is_known, few, few_known, options)
  require identical(of_few.expected, of_all.expected), identical(of_few.p_value, of_all.p_value)
  require match of_few.parent {
    none => of_all.parent is none
    some(i) => of_all.parent == positions[i]
  }

  claim is_right(of_all, count, is_known, all, all_known, options)

  zeros_add_nothing(few, positions, all)
  if of_few.parent is some(i) {
    // Whichever list the parent was chosen from, it's still the likeliest with the zeros put back.
    if of_few.p_value < options.significance {
      zeros_never_win(few_known, positions, all_known, i)
    } else {
      zeros_never_win(few, positions, all, i)
    }
  }
}

proof fn zeros_add_nothing(few: [Wide], positions: [Size], all: [Wide]) {
  require are_picked_from(few, positions, all)
  decreases all.size
  claim identical(total_of(few), total_of(all))

  if all.size > 0 {
    spec kept = if positions.size > 0 and positions[positions.size - 1] == all.size - 1 {
      positions.size - 1
    } else {
      positions.size
    }

    zeros_add_nothing(few[..kept], positions[..kept], all[..all.size - 1])
  }
}

proof fn zeros_never_win(few: [Wide], positions: [Size], all: [Wide], i: Int) {
  require are_picked_from(few, positions, all), is_likeliest(few, i), not few[i].is_zero
  claim is_likeliest(all, positions[i])
}
