// A compressed trie of sequences, each with an id, that can be searched with a few errors.

pub type Trie {
  // Every key, end to end.
  symbols: List<Char> = [],
  // The first node is the root.
  nodes: List<Node> = [Node { key_at: 0, depth: 0, id: none, oldest_id: none, edges: [] }],
}

// A node stands for the first `depth` symbols of the key at `key_at`. It has an id if those symbols
// are a whole key. Below the root, `oldest_id` is the first key's that started with them.
type Node { key_at: Size, depth: Size, id: Size?, oldest_id: Size?, edges: List<Edge> }
type Edge { symbol: Char, node: Size }

pub fn Trie.new() -> Trie { Trie {} }

// Adds a key that isn't there yet.
pub fn Trie.add(edit self, key: [Char], id: Size) {
  (at, shared) = @descend(key)
  if shared < @nodes[at].depth { @split(at, shared) }
  if shared == key.size {
    @nodes[at].id = id
    return
  }

  leaf = @nodes.size
  @nodes[at].edges.push(Edge { symbol: key[shared], node: leaf })
  @nodes.push(Node { key_at: @symbols.size, depth: key.size, id, oldest_id: id, edges: [] })
  @symbols.extend(key)
}

// Returns the id of the key that shares the longest start with the query, or of the first that was
// added if several do. It's none if no key shares even one symbol.
pub fn Trie.longest_match(self, query: [Char]) -> Size? { @nodes[@descend(query).0].oldest_id }

// Follows a key for as long as it's in the trie. Returns the node at or just below that point, and
// how many symbols were followed.
fn Trie.descend(self, key: [Char]) -> (Size, Size) {
  var at: Size = 0, shared: Size = 0
  while shared < key.size {
    node = @nodes[at]
    if shared == node.depth {
      edge = node.edges.first_where(edge => edge.symbol == key[shared]) else break
      at = edge.node
    } else if @symbols[node.key_at + shared] != key[shared] {
      break
    }

    shared += 1
  }

  (at, shared)
}

// Cuts a node short at `depth`, and moves what it had into a new child.
fn Trie.split(edit self, at: Size, depth: Size) {
  key_at = @nodes[at].key_at
  oldest_id = @nodes[at].oldest_id
  edge = Edge { symbol: @symbols[key_at + depth], node: @nodes.size }
  child = replace(edit @nodes[at], Node { key_at, depth, id: none, oldest_id, edges: [edge] })
  @nodes.push(child)
}

// The edits that a search allows: `total` in all, and `in_head` of them before the query's first
// `head_size` symbols are used up. No symbol can move by more than `max_shift`.
pub data Budget { total: Size, max_shift: Size, head_size: Size, in_head: Size }

// Adds the id of each key that's within the budget of the query to `found`.
pub fn Trie.search(self, query: [Char], budget: Budget, edit found: List<Size>) {
  var table = Table(query, budget)
  var waiting = List<(Edge, Size)>()
  var at: Size = 0
  loop {
    node = @nodes[at]
    if node.id is some(id) and table.reaches_end(node.depth) { found.push(id) }
    promising = table.symbols_that_could_follow(node.depth)
    for edge in node.edges {
      if promising & bit_for(edge.symbol) != 0 { waiting.push((edge, node.depth)) }
    }

    at = @next_in_reach(edit waiting, edit table) else return
  }
}

// Takes edges, each with the depth that it starts at, until one leads to a node that's within the
// budget. Newest first means that the table's rows above that depth are still the right ones.
inline fn Trie.next_in_reach(self, edit waiting: List<(Edge, Size)>, edit table: Table) -> Size? {
  while waiting.pop() is some((edge, start)) {
    if not table.fill_row(start + 1, edge.symbol) { continue }
    node = @nodes[edge.node]
    var depth = start + 1
    while depth < node.depth and table.fill_row(depth + 1, @symbols[node.key_at + depth]) {
      depth += 1
    }

    if depth == node.depth { return edge.node }
  }

  none
}

const over_budget = 1 << 60

// The band of the edit distance table around its main diagonal, with a row for each depth of the
// path that's being followed. A row has a spare cell at each end, which stays over budget.
type Table { query: [Char], budget: Budget, width: Size, cells: List<Int> }

fn Table.new(query: [Char], budget: Budget) -> Table {
  width = 2 * budget.max_shift + 3
  rows = query.size + budget.max_shift + 2
  var table = Table { query, budget, width, cells: List.filled(rows * width, over_budget) }
  for used in 0..=min(budget.max_shift, query.size) {
    if used > table.allowed_at(used) { break }
    table.cells[table.place(0, used)] = used
  }

  table
}

// Where the cell is for `depth` symbols of the key and `used` symbols of the query.
fn Table.place(self, depth: Size, used: Int) -> Int {
  depth * @width + used - depth + @budget.max_shift + 1
}

// The most edits that there can be just after the query's first `used` symbols.
fn Table.allowed_at(self, used: Int) -> Size {
  if used <= @budget.head_size { @budget.in_head } else { @budget.total }
}

// The numbers of the query's symbols that a row has a cell for are `first_used..end_used`.
fn Table.first_used(self, depth: Size) -> Int { max(depth - @budget.max_shift, 0) }
fn Table.end_used(self, depth: Size) -> Int { min(depth + @budget.max_shift, @query.size) + 1 }

// Works out a row from the one above it, and says whether any of it is within the budget.
inline fn Table.fill_row(edit self, depth: Size, symbol: Char) -> Bool {
  var fewest = over_budget
  for used in @first_used(depth)..@end_used(depth) {
    at = @place(depth, used)
    dropping = @cells[at - @width + 1] + 1
    var edits = if dropping <= @allowed_at(used + 1) { dropping } else { over_budget }
    if used > 0 {
      using = min(@cells[at - @width] + Int(@query[used - 1] != symbol), @cells[at - 1] + 1)
      if using <= @allowed_at(used) { edits = min(edits, using) }
    }

    @cells[at] = edits
    fewest = min(fewest, edits)
  }

  fewest < over_budget
}

// Most rows have no edits to spare, and then only a few symbols can come next. This returns their
// bits, so that other edges can be skipped without working out a row for each.
inline fn Table.symbols_that_could_follow(self, depth: Size) -> u64 {
  var bits: u64 = 0
  for used in @first_used(depth)..@end_used(depth) {
    edits = @cells[@place(depth, used)]
    if edits < @allowed_at(used + 1) { return u64.max_value() }
    if edits < over_budget and used < @query.size { bits |= bit_for(@query[used]) }
  }

  bits
}

// Two symbols may share a bit, which only costs a row.
fn bit_for(symbol: Char) -> u64 { u64(1) << (Int(symbol) % 64) }

fn Table.reaches_end(self, depth: Size) -> Bool {
  (@query.size - depth).abs() <= @budget.max_shift
    and @cells[@place(depth, @query.size)] < over_budget
}
