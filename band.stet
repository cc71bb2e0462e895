// The table of edits that a search of a trie fills in, one row for each symbol of a key.

part proofs/band

// The edits that a search allows: `total` in all, and `in_head` of them before the query's first
// `head_size` symbols are used up. No symbol can move by more than `max_shift`.
pub data Budget { total: Size, max_shift: Size, head_size: Size, in_head: Size }

// The most edits that there can be just after the query's first `used` symbols.
pub fn Budget.allowed_at(self, used: Int) -> Size {
  if used <= @head_size { @in_head } else { @total }
}

pub const over_budget = 1 << 60

type Edits = Int where 0 <= it <= over_budget

// The fewest edits that turn the key's first `depth` symbols into the query's first `used`, without
// leaving the budget on the way.
pub spec fn fewest_edits(key: [Char], query: [Char], budget: Budget, depth: Int, used: Int) -> Int {
  decreases max(depth + used + 2, 0)
  claim 0 <= result <= over_budget
  claim if result < over_budget {
    0 <= depth <= key.size and 0 <= used <= query.size and (depth - used).abs() <= budget.max_shift
  }

  if not (0 <= depth <= key.size and 0 <= used <= query.size) { return over_budget }
  if (depth - used).abs() > budget.max_shift { return over_budget }
  if depth == 0 and used == 0 { return 0 }
  dropping = fewest_edits(key, query, budget, depth - 1, used) + 1
  adding = fewest_edits(key, query, budget, depth, used - 1) + 1
  changing = fewest_edits(key, query, budget, depth - 1, used - 1)
    + if depth > 0 and used > 0 and key[depth - 1] == query[used - 1] { 0 } else { 1 }
  using = min(adding, changing)
  min(
    if dropping <= allowed(budget, used + 1) { dropping } else { over_budget },
    if using <= allowed(budget, used) { using } else { over_budget },
  )
}

pub spec fn allowed(budget: Budget, used: Int) -> Int {
  if used <= budget.head_size { budget.in_head } else { budget.total }
}

pub spec fn is_within(key: [Char], query: [Char], budget: Budget) -> Bool {
  fewest_edits(key, query, budget, key.size, query.size) < over_budget
}

// The band of the edit distance table around its main diagonal, with a row for each depth of the
// path that's being followed. A row has a spare cell at each end, which stays over budget.
pub type Table {
  pub readonly query: [Char],
  pub readonly budget: Budget,
  width: Size,
  cells: List<Edits>,
}
  where width == 2 * budget.max_shift + 3
    and cells.size == (query.size + budget.max_shift + 1) * width

// Whether the row at this depth has no more edits than the key needs. A search that goes on from
// such a row can't miss that key.
pub spec fn Table.has_row_for(self, key: [Char], depth: Int) -> Bool {
  opaque

  0 <= depth <= key.size and every used in 0..@query.size + 1 {
    @edits_at(depth, used) <= fewest_edits(key, @query, @budget, depth, used)
  }
}

pub spec fn Table.is_looking_for(self, key: [Char], depth: Int) -> Bool {
  is_within(key, @query, @budget) and @has_row_for(key, depth)
}

pub fn Table.new(query: [Char], budget: Budget) -> Table {
  claim result.query == query and result.budget == budget
  claim every key: List<Char> { result.has_row_for(key, 0) }

  width = Size.of(2 * budget.max_shift + 3) else out_of_memory()
  size = (query.size + budget.max_shift + 1).checked_mul(width) else out_of_memory()
  var cells = List<Edits>.filled(size, over_budget)
  var used: Size = 0
  while used <= min(budget.max_shift, query.size) and used <= budget.allowed_at(used) {
    cells[used + budget.max_shift + 1] = used
    used += 1
  }

  table = Table { query, budget, width, cells }

  table
}

// Where the cell is for `depth` symbols of the key and `used` symbols of the query.
fn Table.place(self, depth: Size, used: Int) -> Int {
  require 0 <= used <= @query.size and -@budget.max_shift <= depth - used <= @budget.max_shift
  claim result == depth * @width + used - depth + @budget.max_shift + 1
  claim 0 < result < @cells.size - 1 and (depth == 0 or result > @width)

  depth * @width + used - depth + @budget.max_shift + 1
}

// The numbers of the query's symbols that a row has a cell for are `first_used..end_used`.
fn Table.first_used(self, depth: Size) -> Int { max(depth - @budget.max_shift, 0) }
fn Table.end_used(self, depth: Size) -> Int { min(depth + @budget.max_shift, @query.size) + 1 }

// Works out a row from the one above it, and says whether any of it is within the budget.
pub inline fn Table.fill_row(edit self, depth: Size, symbol: Char) -> Bool {
  require depth > 0
  claim @query == old @query and @budget == old @budget
  claim every key: List<Char> {
    every above in 0..depth {
      if (old self).has_row_for(key, above) { @has_row_for(key, above) }
    }
  }

  claim every key: List<Char> {
    if (old self).is_looking_for(key, depth - 1) and key.get(depth - 1) == symbol {
      result and @has_row_for(key, depth)
    }
  }

  spec before = self
  var fewest = over_budget
  for used in @first_used(depth)..@end_used(depth) {
    invariant every done in @first_used(depth)..used {
      fewest <= @edits_at(depth, done) and @follows_from_neighbors(depth, done, symbol)
    }

    at = @place(depth, used)
    dropping = @cells[at - @width + 1] + 1
    var edits = if dropping <= @budget.allowed_at(used + 1) { dropping } else { over_budget }
    if used > 0 {
      using = min(@cells[at - @width] + Int(@query[used - 1] != symbol), @cells[at - 1] + 1)
      if using <= @budget.allowed_at(used) { edits = min(edits, using) }
    }

    @cells[at] = edits
    fewest = min(fewest, edits)
  }

  prove every key: List<Char> {
    every above in 0..depth {
      if before.has_row_for(key, above) { @has_row_for(key, above) }
    }
  }

  prove every key: List<Char> {
    if before.is_looking_for(key, depth - 1) and key.get(depth - 1) == symbol {
      fewest < over_budget and @has_row_for(key, depth)
    }
  } by {
    next_row_is_right(self, key, depth, @query.size + 1)
    prove @edits_at(depth, crossing(key, @query, @budget, depth)) < over_budget
  }

  fewest < over_budget
}

// Most rows have no edits to spare, and then only a few symbols can come next. This returns their
// bits, so that other edges can be skipped without working out a row for each.
pub inline fn Table.symbols_that_could_follow(self, depth: Size) -> u64 {
  claim every key: List<Char> {
    if @is_looking_for(key, depth) and depth < key.size { has_bit(result, key[depth]) }
  }

  var bits: u64 = 0
  for used in @first_used(depth)..@end_used(depth) {
    invariant every done in @first_used(depth)..used {
      @edits_at(depth, done) >= allowed(@budget, done + 1)
        and if @edits_at(depth, done) < over_budget and done < @query.size {
          has_bit(bits, @query[done])
        }
    }

    edits = @cells[@place(depth, used)]
    if edits < @budget.allowed_at(used + 1) { return all_bits() }
    if edits < over_budget and used < @query.size { bits = with_bit(bits, @query[used]) }
  }

  prove every key: List<Char> {
    if @is_looking_for(key, depth) and depth < key.size { has_bit(bits, key[depth]) }
  } by {
    spec used = crossing(key, @query, @budget, depth)
    prove @edits_at(depth, used) <= fewest_edits(key, @query, @budget, depth, used)
  }

  bits
}

// Two symbols may share a bit, which only costs a row.
fn bit_for(symbol: Char) -> u64 { u64(1) << (Int(symbol) % 64) }

pub fn has_bit(bits: u64, symbol: Char) -> Bool { bits & bit_for(symbol) != 0 }

fn all_bits() -> u64 {
  claim every symbol: Char { has_bit(result, symbol) }

  u64.max_value()
}

fn with_bit(bits: u64, symbol: Char) -> u64 {
  claim has_bit(result, symbol)
  claim every other: Char {
    if has_bit(bits, other) { has_bit(result, other) }
  }

  bits | bit_for(symbol)
}

pub fn Table.reaches_end(self, depth: Size) -> Bool {
  claim every key: List<Char> {
    if @is_looking_for(key, depth) and key.size == depth { result }
  }

  (@query.size - depth).abs() <= @budget.max_shift
    and @cells[@place(depth, @query.size)] < over_budget
}
