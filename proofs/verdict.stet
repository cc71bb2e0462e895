// Why a verdict can go by just the shares that aren't zero.

part of verdict

// Whether `few` are the shares at these positions of `all`, and all the others are zero.
pub spec fn are_picked_from(few: [Wide], positions: [Size], all: [Wide]) -> Bool {
  few.size == positions.size
    and (every j in 0..positions.size {
      every i in 0..j { positions[i] < positions[j] }
    })
    and (every i, at in positions { at < all.size and identical(few[i], all[at]) })
    and every at in 0..all.size {
      all[at].is_zero or any position in positions { position == at }
    }
}

// Leaving out shares that are zero only changes the parent's position.
pub proof fn zeros_can_be_left_out(
  verdict: Verdict,
  tally: Tally,
  few: [Share],
  positions: [Size],
  all: [Share],
  options: Options,
) {
  require positions.size <= Size.max_items()
  require are_picked_from(all_copies(few), positions, all_copies(all))
  require every i, at in positions { few[i].is_known == all[at].is_known }
  require is_right(verdict, tally.count, tally.is_known, few, options)
  claim is_right(verdict.with_positions(positions), tally.count, tally.is_known, all, options)

  zeros_add_nothing(all_copies(few), positions, all_copies(all))
  if verdict.parent is some(i) {
    // Whichever list the parent was chosen from, it's still the likeliest with the zeros put back.
    if verdict.p_value < options.significance {
      zeros_never_win(known_copies(few), positions, known_copies(all), i)
    } else {
      zeros_never_win(all_copies(few), positions, all_copies(all), i)
    }
  }
}

proof fn zeros_add_nothing(few: [Wide], positions: [Size], all: [Wide]) {
  require are_picked_from(few, positions, all)
  decreases all.size
  claim identical(total_of(few), total_of(all))

  if all.size > 0 {
    spec kept = if positions.size > 0 and positions[positions.size - 1] == all.size - 1 {
      positions.size - 1
    } else {
      positions.size
    }

    zeros_add_nothing(few[..kept], positions[..kept], all[..all.size - 1])
  }
}

proof fn zeros_never_win(few: [Wide], positions: [Size], all: [Wide], i: Int) {
  require are_picked_from(few, positions, all), is_likeliest(few, i), not few[i].is_zero
  claim is_likeliest(all, positions[i])
}
