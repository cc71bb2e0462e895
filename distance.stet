// How alike two sequences are.

// The fewest symbols to change, drop or add to turn one sequence into the other.
pub spec fn edit_distance(a: [Char], b: [Char]) -> Int { edits(a, b, a.size, b.size) }

// The textbook definition, for the first i symbols of `a` and the first j of `b`.
pub spec fn edits(a: [Char], b: [Char], i: Int, j: Int) -> Int {
  decreases max(i + j, 0)
  claim if i >= 0 and j >= 0 { (i - j).abs() <= result <= max(i, j) }

  if not (0 < i <= a.size and 0 < j <= b.size) { return max(i, j) }
  changing = edits(a, b, i - 1, j - 1) + if a[i - 1] == b[j - 1] { 0 } else { 1 }
  min(changing, min(edits(a, b, i - 1, j), edits(a, b, i, j - 1)) + 1)
}

// How many of the first i symbols differ.
pub spec fn changes(a: [Char], b: [Char], i: Int) -> Int {
  claim 0 <= result <= max(i, 0)
  claim if 0 <= i <= min(a.size, b.size) { edits(a, b, i, i) <= result }

  if not 0 < i <= min(a.size, b.size) { return 0 }
  changes(a, b, i - 1) + if a[i - 1] == b[i - 1] { 0 } else { 1 }
}

// Whether at most `limit` errors turn `a` into `b`. Unless symbols may shift, by being dropped or
// added, they can only be changed.
pub spec fn is_near(a: [Char], b: [Char], limit: Int, may_shift: Bool) -> Bool {
  if may_shift {
    edit_distance(a, b) <= limit
  } else {
    a.size == b.size and changes(a, b, a.size) <= limit
  }
}

pub fn shared_start(a: [Char], b: [Char]) -> Size {
  claim result <= min(a.size, b.size) and a[..result] == b[..result]

  var size: Size = 0
  while size < min(a.size, b.size) and a[size] == b[size] { size += 1 }
  size
}

pub fn shared_end(a: [Char], b: [Char]) -> Size {
  claim result <= min(a.size, b.size) and a[a.size - result..] == b[b.size - result..]

  var size: Size = 0
  while size < min(a.size, b.size) and a[a.size - 1 - size] == b[b.size - 1 - size] { size += 1 }
  size
}
