// Edit distance: the fewest symbols to change, drop or add to turn one sequence into another.

pub spec fn edit_distance(a: [Char], b: [Char]) -> Int { edits(a, b, a.size, b.size) }

// The textbook definition, for the first i symbols of `a` and the first j of `b`.
spec fn edits(a: [Char], b: [Char], i: Int, j: Int) -> Int {
  decreases max(i + j, 0)

  if not (0 < i <= a.size and 0 < j <= b.size) { return max(i, j) }
  changing = edits(a, b, i - 1, j - 1) + if a[i - 1] == b[j - 1] { 0 } else { 1 }
  min(changing, min(edits(a, b, i - 1, j), edits(a, b, i, j - 1)) + 1)
}

// Whether `used` edits are enough for row i of a diagonal, which is where j is i + diagonal.
spec fn is_reached(a: [Char], b: [Char], used: Int, diagonal: Int, i: Int) -> Bool {
  0 <= i <= a.size and 0 <= i + diagonal <= b.size and edits(a, b, i, i + diagonal) <= used
}

// A frontier has a slot for each diagonal from -used to used, with a row that has been reached.
spec fn is_frontier(a: [Char], b: [Char], used: Int, frontier: [Size?]) -> Bool {
  every slot, row in frontier {
    if row is some(i) { is_reached(a, b, used, slot - used, i) }
  }
}

// Says whether at most `limit` edits turn `a` into `b`. Like Landau and Vishkin's method, it keeps
// only the furthest row that has been reached on each diagonal of the textbook's table.
pub fn is_within(a: [Char], b: [Char], limit: Int) -> Bool {
  claim if result { edit_distance(a, b) <= limit }

  var frontier: List<Size?> = [past_matches(a, b, 0, 0, 0)]
  var used = 0
  while used <= limit {
    if row_at(frontier, b.size - a.size + used) == a.size { return true }
    if used == limit { break }
    frontier = after_one_more_edit(a, b, used, frontier)
    used += 1
  }

  false
}

fn after_one_more_edit(a: [Char], b: [Char], used: Size, frontier: [Size?]) -> List<Size?> {
  proved require is_frontier(a, b, used, frontier)
  claim is_frontier(a, b, used + 1, result)

  var next = List<Size?>()
  for slot in 0..frontier.size + 2 {
    diagonal = slot - used - 1
    var best: Size? = row_at(frontier, slot - 1)
    if best is some(i) and i < a.size and i + diagonal < b.size { best = i + 1 }
    if row_at(frontier, slot) is some(i) and i < a.size { best = further(best, i + 1) }
    if row_at(frontier, slot - 2) is some(i) and i + diagonal <= b.size { best = further(best, i) }
    next.push(if best is some(i) { past_matches(a, b, used + 1, diagonal, i) } else { none })
  }

  next
}

fn row_at(frontier: [Size?], slot: Int) -> Size? {
  if 0 <= slot < frontier.size { frontier[slot] } else { none }
}

fn further(best: Size?, row: Size) -> Size {
  if best is some(other) { max(other, row) } else { row }
}

// Follows a diagonal for as long as the symbols agree, which takes no edits.
fn past_matches(a: [Char], b: [Char], used: Int, diagonal: Int, start: Size) -> Size {
  proved require is_reached(a, b, used, diagonal, start)
  claim is_reached(a, b, used, diagonal, result)

  var i = start
  while i < a.size and i + diagonal < b.size and a[i] == b[i + diagonal] { i += 1 }
  i
}
