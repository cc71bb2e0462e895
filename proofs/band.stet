// Why a table never gives up on a key that's within the budget.

part of band

spec fn Table.edits_at(self, depth: Int, used: Int) -> Int {
  claim 0 <= result <= over_budget

  if depth < 0 or not 0 <= used <= @query.size or (depth - used).abs() > @budget.max_shift {
    return over_budget
  }

  at = depth * @width + used - depth + @budget.max_shift + 1
  if 0 <= at < @cells.size { @cells[at] } else { over_budget }
}

// Whether a cell has no more edits than each way to it that the budget allows.
spec fn Table.follows_from_neighbors(self, depth: Int, used: Int, symbol: Char) -> Bool {
  edits = @edits_at(depth, used)
  dropping = @edits_at(depth - 1, used) + 1
  adding = @edits_at(depth, used - 1) + 1
  changing = @edits_at(depth - 1, used - 1)
    + if 0 < used <= @query.size and @query[used - 1] == symbol { 0 } else { 1 }
  (dropping > allowed(@budget, used + 1) or edits <= dropping)
    and (adding > allowed(@budget, used) or edits <= adding)
    and (changing > allowed(@budget, used) or edits <= changing)
}

proof fn next_row_is_right(table: Table, key: [Char], depth: Int, end: Int) {
  require 0 < depth <= key.size, table.has_row_for(key, depth - 1), 0 <= end <= table.query.size + 1
  require every used in max(depth - table.budget.max_shift, 0)
      ..min(depth + table.budget.max_shift, table.query.size) + 1 {
    table.follows_from_neighbors(depth, used, key[depth - 1])
  }

  claim every used in 0..end {
    table.edits_at(depth, used) <= fewest_edits(key, table.query, table.budget, depth, used)
  }

  if end > 0 { next_row_is_right(table, key, depth, end - 1) }
}

// Whether the key's next symbol can follow this cell, by an edit or by being the query's next too.
spec fn can_go_on(key: [Char], query: [Char], budget: Budget, depth: Int, used: Int) -> Bool {
  edits = fewest_edits(key, query, budget, depth, used)
  edits < over_budget
    and (edits < allowed(budget, used + 1)
      or depth < key.size and used < query.size and key[depth] == query[used])
}

// A cell in the row above from which this one is reached.
spec fn way_in(key: [Char], query: [Char], budget: Budget, depth: Int, used: Int) -> Int {
  decreases max(used, 0)
  claim if depth > 0 and fewest_edits(key, query, budget, depth, used) < over_budget {
    can_go_on(key, query, budget, depth - 1, result)
  }

  if used <= 0 or can_go_on(key, query, budget, depth - 1, used) { return used }
  if can_go_on(key, query, budget, depth - 1, used - 1) { return used - 1 }
  way_in(key, query, budget, depth, used - 1)
}

// The cell at which a way to the end leaves each row.
spec fn crossing(key: [Char], query: [Char], budget: Budget, depth: Int) -> Int {
  decreases max(key.size - depth, 0)
  claim if is_within(key, query, budget) and 0 <= depth <= key.size {
    fewest_edits(key, query, budget, depth, result) < over_budget
      and (depth == key.size or can_go_on(key, query, budget, depth, result))
  }

  if depth >= key.size { return query.size }
  way_in(key, query, budget, depth + 1, crossing(key, query, budget, depth + 1))
}
