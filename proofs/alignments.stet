// Why the layers of odds agree with their definition, and when they're zero.

part of alignments

// Only a sequence that's near the suspect can be misread as it.
pub proof fn only_near_ones_have_odds(original: [Char], suspect: Suspect, limit: Int) {
  claim if not odds_within(original, suspect, limit).is_zero {
    distance.is_near(original, suspect.symbols, limit, suspect.may_shift)
  }

  decreases max(limit + 1, 0)

  if limit >= 0 {
    only_near_ones_have_odds(original, suspect, limit - 1)
    needs_enough_errors(original, suspect, limit, original.size, suspect.symbols.size)
  }
}

// If any symbol can be changed, every sequence that's near has odds, however small they are.
pub proof fn all_near_ones_have_odds(original: [Char], suspect: Suspect, limit: Int) {
  require suspect.has_odds_of_every_change()
  require distance.is_near(original, suspect.symbols, limit, suspect.may_shift)
  claim not odds_within(original, suspect, limit).is_zero

  if suspect.may_shift {
    fewest_edits_have_odds(original, suspect, original.size, suspect.symbols.size)
  } else {
    changes_have_odds(original, suspect, original.size)
  }
}

// Unless symbols can shift, a sequence only has odds if each of its changes does.
pub proof fn each_change_has_odds(
  original: [Char],
  suspect: Suspect,
  options: Options,
  sequence: Str,
  limit: Int,
) {
  require suspect.is_for(sequence, options), not options.may_shift()
  claim if not odds_within(original, suspect, limit).is_zero {
    pairs.allow_changes(options, original, suspect.symbols)
  }

  decreases max(limit + 1, 0)

  if limit >= 0 {
    each_change_has_odds(original, suspect, options, sequence, limit - 1)
    needs_each_change(original, suspect, limit, original.size, suspect.symbols.size)
  }
}

// Whether a lane has the right odds from cell `first` on.
spec fn is_lane(
  lane: [Wide],
  original: [Char],
  suspect: Suspect,
  errors: Int,
  shift: Int,
  first: Int,
) -> Bool {
  lane.size <= original.size + 1 and every i in max(first, 0)..original.size + 1 {
    identical(
      if i < lane.size { lane[i] } else { zero },
      odds_of_start(original, suspect, errors, i, i + shift),
    )
  }
}

spec fn is_start_of_run(original: [Char], read: [Char], shift: Int, i: Int) -> Bool {
  0 <= i <= original.size
    and 0 <= i + shift <= read.size
    and (i == 0 or i + shift == 0 or original[i - 1] != read[i + shift - 1])
}

// The cell from which a lane has to be right, for the reasons that first_needed_cell gives.
spec fn needed_from(spare: Int, last_error: Int) -> Int {
  if spare <= 1 { last_error - spare } else { 0 }
}

// Whether a layer is right in all the cells from which the errors to spare could reach the end.
spec fn has_needed_cells(
  layer: Layer,
  original: [Char],
  suspect: Suspect,
  errors: Int,
  limit: Int,
  last_error: Int,
) -> Bool {
  spare = limit - errors
  final_shift = suspect.symbols.size - original.size
  every shift in final_shift - spare..final_shift + spare + 1 {
    is_lane(layer.lane(shift), original, suspect, errors, shift, needed_from(spare, last_error))
  }
}

// The lanes that a layer leaves out take more errors to reach than it has.
proof fn other_lanes_are_zero(
  layer: Layer,
  original: [Char],
  suspect: Suspect,
  errors: Int,
  limit: Int,
  last_error: Int,
) {
  spec spare = limit - errors
  spec final_shift = suspect.symbols.size - original.size
  spec reach = if suspect.may_shift { errors } else { 0 }

  require 0 <= errors <= limit <= original.size + suspect.symbols.size
  require layer.lowest_shift == max(-reach, final_shift - spare)
  require layer.lowest_shift + layer.lanes.size > min(reach, final_shift + spare)
  require every at, lane in layer.lanes {
    is_lane(
      lane,
      original,
      suspect,
      errors,
      layer.lowest_shift + at,
      needed_from(spare, last_error),
    )
  }

  claim has_needed_cells(layer, original, suspect, errors, limit, last_error)

  prove every shift in final_shift - spare..final_shift + spare + 1 {
    every i in 0..original.size + 1 {
      shift.abs() <= reach or odds_of_start(original, suspect, errors, i, i + shift).is_zero
    }
  } by {
    needs_enough_errors(original, suspect, errors, i, i + shift)
  }
}

proof fn needs_enough_errors(original: [Char], suspect: Suspect, errors: Int, i: Int, j: Int) {
  decreases max(i + j + 2, 0)
  claim if not odds_of_start(original, suspect, errors, i, j).is_zero {
    distance.edits(original, suspect.symbols, i, j) <= errors <= i + j
      and (suspect.may_shift or i == j and distance.changes(original, suspect.symbols, i) <= errors)
  }

  if i >= 0 and j >= 0 {
    needs_enough_errors(original, suspect, errors - 1, i - 1, j)
    needs_enough_errors(original, suspect, errors - 1, i, j - 1)
    needs_enough_errors(original, suspect, errors - 1, i - 1, j - 1)
    needs_enough_errors(original, suspect, errors, i - 1, j - 1)
  }
}

// Each error uses up a symbol of one sequence or both.
proof fn more_errors_add_nothing(original: [Char], suspect: Suspect, limit: Int) {
  spec most = original.size + suspect.symbols.size

  decreases max(limit, 0)

  claim identical(
    odds_within(original, suspect, limit),
    odds_within(original, suspect, min(limit, most)),
  )

  if limit > most {
    more_errors_add_nothing(original, suspect, limit - 1)
    needs_enough_errors(original, suspect, limit, original.size, suspect.symbols.size)
  }
}

proof fn fewest_edits_have_odds(original: [Char], suspect: Suspect, i: Int, j: Int) {
  require suspect.has_odds_of_every_change()
  require suspect.may_shift
  require 0 <= i <= original.size, 0 <= j <= suspect.symbols.size
  decreases i + j
  claim not odds_of_start(
    original,
    suspect,
    distance.edits(original, suspect.symbols, i, j),
    i,
    j,
  ).is_zero

  if i > 0 { fewest_edits_have_odds(original, suspect, i - 1, j) }
  if j > 0 { fewest_edits_have_odds(original, suspect, i, j - 1) }
  if i > 0 and j > 0 { fewest_edits_have_odds(original, suspect, i - 1, j - 1) }
}

proof fn changes_have_odds(original: [Char], suspect: Suspect, i: Int) {
  require suspect.has_odds_of_every_change()
  require 0 <= i <= min(original.size, suspect.symbols.size)
  claim not odds_of_start(
    original,
    suspect,
    distance.changes(original, suspect.symbols, i),
    i,
    i,
  ).is_zero

  if i > 0 { changes_have_odds(original, suspect, i - 1) }
}

proof fn needs_each_change(original: [Char], suspect: Suspect, errors: Int, i: Int, j: Int) {
  require not suspect.may_shift
  decreases max(i + j + 2, 0)
  claim if not odds_of_start(original, suspect, errors, i, j).is_zero {
    i == j and every at in 0..i {
      original[at] == suspect.symbols[at] or not suspect.odds_of_change(original[at], at).is_zero
    }
  }

  if i > 0 and j > 0 {
    needs_each_change(original, suspect, errors - 1, i - 1, j - 1)
    needs_each_change(original, suspect, errors, i - 1, j - 1)
  }
}
