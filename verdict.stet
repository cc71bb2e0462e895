// The rule for whether a variant stands alone, and for who absorbs it if it doesn't. It goes by a
// list of shares, one for each other variant that could explain it.

part proofs/verdict

import ./options { Options }
import ./poisson
import ./readings { Count, Tally }
import ./wide { Wide, zero }

// Equal odds can round differently if they're added up in different orders. So a share ties with
// the largest if it's at least this much of it.
const enough_for_a_tie = Wide.of(1.0 - 1e-11)

// The copies of a variant that another explains, and whether that other one is a known value.
pub data Share { copies: Wide, is_known: Bool }

// `parent` is a position in the list of shares.
pub data Verdict { expected: F64, p_value: F64, parent: Size? }

pub fn Verdict.new(tally: Tally, shares: [Share], options: Options) -> Verdict {
  require tally.count > 0
  claim is_right(result, tally.count, tally.is_known, shares, options)

  var total = zero
  for done, share in shares {
    invariant identical(total, total_of(all_copies(shares)[..done]))

    total = total.plus(share.copies)
  }

  expected = total.to_float()
  if total.is_zero { return Verdict { expected, p_value: 0.0, parent: none } }
  p_value = poisson.tail_given_one(tally.count, expected)
  parent = if tally.is_known or expected < options.min_expected {
    none
  } else if p_value < options.significance {
    best_parent(shares.map(share => if share.is_known { share.copies } else { zero }))
  } else {
    best_parent(shares.map(share => share.copies))
  }

  Verdict { expected, p_value, parent }
}

// Returns the same verdict, with the parent's position taken from a list of each share's.
pub fn Verdict.with_positions(self, positions: [Size]) -> Verdict {
  proved require if @parent is some(i) { i < positions.size }

  Verdict { ..self, parent: @parent.map(i => positions[i]) }
}

fn best_parent(shares: [Wide]) -> Size? {
  claim is_best_parent(shares, result)

  var largest = zero
  for done, share in shares {
    invariant every earlier in shares[..done] { not largest.is_below(earlier) }
    invariant largest.is_zero or any at in 0..done { identical(shares[at], largest) }

    if largest.is_below(share) { largest = share }
  }

  if largest.is_zero { none } else { shares.find_where(share => ties_with(share, largest)) }
}

pub fn ties_with(share: Wide, largest: Wide) -> Bool {
  claim if share.is_zero and not largest.is_zero { not result }

  not (share.is_below(largest) and share.is_below(largest.times(enough_for_a_tie)))
}

spec fn all_copies(shares: [Share]) -> [Wide] { shares.map(share => share.copies) }

spec fn known_copies(shares: [Share]) -> [Wide] {
  shares.map(share => if share.is_known { share.copies } else { zero })
}

pub spec fn total_of(shares: [Wide]) -> Wide {
  claim result.is_zero == every share in shares { share.is_zero }

  if shares.size == 0 { return zero }
  total_of(shares[..shares.size - 1]).plus(shares[shares.size - 1])
}

// Whether this is the first of the shares that tie for the largest.
pub spec fn is_likeliest(shares: [Wide], at: Int) -> Bool {
  0 <= at < shares.size and any largest in shares {
    (every share in shares { not largest.is_below(share) })
      and ties_with(shares[at], largest)
      and every earlier in 0..at { not ties_with(shares[earlier], largest) }
  }
}

// Whether the parent is the likeliest, or is none because all the shares are zero.
pub spec fn is_best_parent(shares: [Wide], parent: Size?) -> Bool {
  match parent {
    none => every share in shares { share.is_zero }
    some(at) => is_likeliest(shares, at) and not shares[at].is_zero
  }
}

// A variant stands alone if it's known, or if errors couldn't make it or hardly ever would.
// Otherwise it goes to whoever explains the most. But if errors are unlikely to make so many
// copies, only a known value can take it, and it stands alone if none of those explains any.
pub spec fn is_right(
  verdict: Verdict,
  count: Count,
  is_known: Bool,
  shares: [Share],
  options: Options,
) -> Bool {
  if count == 0 or not identical(verdict.expected, total_of(all_copies(shares)).to_float()) {
    return false
  }

  if not verdict.expected > 0.0 { return verdict.p_value == 0.0 and verdict.parent is none }
  identical(verdict.p_value, poisson.tail_given_one(count, verdict.expected))
    and if is_known or verdict.expected < options.min_expected {
      verdict.parent is none
    } else if verdict.p_value < options.significance {
      is_best_parent(known_copies(shares), verdict.parent)
    } else {
      is_best_parent(all_copies(shares), verdict.parent)
    }
}
