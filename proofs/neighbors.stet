// Why the two searches together miss nothing. The proof walks back along a cheapest way from the
// key to the query. The search from the end keeps up until it has spent more than its share, and
// what's left of the way is then so cheap that the search from the start gets through it.

part of neighbors

// The errors between the first i symbols of the key and the first j of the query.
spec fn errors(key: [Char], query: [Char], may_shift: Bool, i: Int, j: Int) -> Int {
  if may_shift { distance.edits(key, query, i, j) } else { distance.changes(key, query, i) }
}

spec fn is_cell(key: [Char], query: [Char], may_shift: Bool, i: Int, j: Int) -> Bool {
  0 <= i <= key.size and 0 <= j <= query.size and (may_shift or i == j)
}

// Whether `cost` edits lead from one cell to the other in one step.
spec fn is_step(
  key: [Char],
  query: [Char],
  i: Int,
  j: Int,
  next_i: Int,
  next_j: Int,
  cost: Int,
) -> Bool {
  if not (0 <= i and next_i <= key.size and 0 <= j and next_j <= query.size) { return false }
  if next_i == i + 1 and next_j == j + 1 {
    return cost == if key[i] == query[j] { 0 } else { 1 }
  }

  cost == 1 and (next_i == i + 1 and next_j == j or next_i == i and next_j == j + 1)
}

spec data Cell { i: Int, j: Int }

// The cell before this one, on a cheapest way to it.
spec fn cell_before(key: [Char], query: [Char], may_shift: Bool, i: Int, j: Int) -> Cell {
  opaque

  claim if is_cell(key, query, may_shift, i, j) and i + j > 0 {
    is_cell(key, query, may_shift, result.i, result.j)
      and is_step(
        key,
        query,
        result.i,
        result.j,
        i,
        j,
        errors(key, query, may_shift, i, j) - errors(key, query, may_shift, result.i, result.j),
      )
  }

  here = distance.edits(key, query, i, j)
  if may_shift and i > 0 and here == distance.edits(key, query, i - 1, j) + 1 {
    return Cell { i: i - 1, j }
  }

  if may_shift and j > 0 and here == distance.edits(key, query, i, j - 1) + 1 {
    return Cell { i, j: j - 1 }
  }

  Cell { i: i - 1, j: j - 1 }
}

proof fn few_errors_are_allowed(
  key: [Char],
  query: [Char],
  budget: Budget,
  may_shift: Bool,
  i: Int,
  j: Int,
) {
  require is_cell(key, query, may_shift, i, j),
    errors(key, query, may_shift, i, j) <= budget.in_head <= budget.total
  require if may_shift { budget.max_shift == budget.total }
  decreases i + j
  claim band.fewest_edits(key, query, budget, i, j) <= errors(key, query, may_shift, i, j)

  if i + j > 0 {
    spec before = cell_before(key, query, may_shift, i, j)
    few_errors_are_allowed(key, query, budget, may_shift, before.i, before.j)
  }
}

spec fn share_the_errors(
  query: [Char],
  from_start: Budget,
  from_end: Budget,
  may_shift: Bool,
) -> Bool {
  from_end.total == from_start.total
    and from_start.in_head + from_end.in_head + 1 == from_start.total
    and from_start.head_size + from_end.head_size == query.size
    and if may_shift {
      from_start.max_shift == from_start.total and from_end.max_shift == from_start.total
    }
}

// The search from the end has come back to cell (i, j), and has `spent` edits.
proof fn walk_back(
  key: [Char],
  query: [Char],
  from_start: Budget,
  from_end: Budget,
  may_shift: Bool,
  i: Int,
  j: Int,
  spent: Int,
) {
  spec (back_i, back_j) = (key.size - i, query.size - j)
  spec here = errors(key, query, may_shift, i, j)

  require share_the_errors(query, from_start, from_end, may_shift),
    is_cell(key, query, may_shift, i, j)
  require (back_i - back_j).abs() <= spent,
    here + spent <= from_start.total,
    may_shift or key.size == query.size
  require band.fewest_edits(key.reversed(), query.reversed(), from_end, back_i, back_j) <= spent
  decreases i + j

  claim band.is_within(key.reversed(), query.reversed(), from_end)
    or j >= from_start.head_size and band.fewest_edits(key, query, from_start, i, j) <= here

  if i + j > 0 {
    spec before = cell_before(key, query, may_shift, i, j)
    spec cost = here - errors(key, query, may_shift, before.i, before.j)
    if spent + cost <= band.allowed(from_end, back_j + 1) {
      walk_back(key, query, from_start, from_end, may_shift, before.i, before.j, spent + cost)
    } else {
      few_errors_are_allowed(key, query, from_start, may_shift, before.i, before.j)
    }
  }
}

proof fn one_side_finds_each(query: [Char], from_start: Budget, from_end: Budget, may_shift: Bool) {
  require share_the_errors(query, from_start, from_end, may_shift)
  claim every key: List<Char> {
    if distance.is_near(key, query, from_start.total, may_shift) {
      band.is_within(key, query, from_start)
        or band.is_within(key.reversed(), query.reversed(), from_end)
    }
  } by {
    walk_back(key, query, from_start, from_end, may_shift, key.size, query.size, 0)
  }
}

// With no errors to share, the search from the start is enough.
proof fn exact_search_finds_each(query: [Char], budget: Budget, may_shift: Bool) {
  require budget.total == 0, budget.in_head == 0, budget.max_shift == 0
  claim every key: List<Char> {
    if distance.is_near(key, query, 0, may_shift) { band.is_within(key, query, budget) }
  } by {
    few_errors_are_allowed(key, query, budget, may_shift, key.size, query.size)
  }
}
