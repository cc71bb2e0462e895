// A compressed trie of sequences, each with an id, that can be searched with a few errors.

import ./band { Budget, Table, has_bit }

pub type Trie {
  // Every key, end to end.
  symbols: List<Char> = [],
  // The first node is the root.
  nodes: List<Node> = [Node { key_at: 0, depth: 0, id: none, oldest_id: none, edges: [] }],
}

// A node stands for the first `depth` symbols of the key at `key_at`. It has an id if those symbols
// are a whole key. Below the root, `oldest_id` is the first key's that started with them.
type Node { key_at: Size, depth: Size, id: Size?, oldest_id: Size?, edges: List<Edge> }
type Edge { symbol: Char, node: Size }

pub fn Trie.new() -> Trie { Trie {} }

// Adds a key that isn't there yet.
pub fn Trie.add(edit self, key: [Char], id: Size) {
  (at, shared) = @descend(key)
  if shared < @nodes[at].depth { @split(at, shared) }
  if shared == key.size {
    @nodes[at].id = id
    return
  }

  leaf = @nodes.size
  @nodes[at].edges.push(Edge { symbol: key[shared], node: leaf })
  @nodes.push(Node { key_at: @symbols.size, depth: key.size, id, oldest_id: id, edges: [] })
  @symbols.extend(key)
}

// Returns the id of the key that shares the longest start with the query, or of the first that was
// added if several do. It's none if no key shares even one symbol.
pub fn Trie.longest_match(self, query: [Char]) -> Size? { @nodes[@descend(query).0].oldest_id }

// Follows a key for as long as it's in the trie. Returns the node at or just below that point, and
// how many symbols were followed.
fn Trie.descend(self, key: [Char]) -> (Size, Size) {
  var at: Size = 0, shared: Size = 0
  while shared < key.size {
    node = @nodes[at]
    if shared == node.depth {
      edge = node.edges.first_where(edge => edge.symbol == key[shared]) else break
      at = edge.node
    } else if @symbols[node.key_at + shared] != key[shared] {
      break
    }

    shared += 1
  }

  (at, shared)
}

// Cuts a node short at `depth`, and moves what it had into a new child.
fn Trie.split(edit self, at: Size, depth: Size) {
  key_at = @nodes[at].key_at
  oldest_id = @nodes[at].oldest_id
  edge = Edge { symbol: @symbols[key_at + depth], node: @nodes.size }
  child = replace(edit @nodes[at], Node { key_at, depth, id: none, oldest_id, edges: [edge] })
  @nodes.push(child)
}

// Adds the id of each key that's within the budget of the query to `found`.
pub fn Trie.search(self, query: [Char], budget: Budget, edit found: List<Size>) {
  var table = Table(query, budget)
  var waiting = List<(Edge, Size)>()
  var at: Size = 0
  loop {
    node = @nodes[at]
    if node.id is some(id) and table.reaches_end(node.depth) { found.push(id) }
    promising = table.symbols_that_could_follow(node.depth)
    for edge in node.edges {
      if has_bit(promising, edge.symbol) { waiting.push((edge, node.depth)) }
    }

    at = @next_in_reach(edit waiting, edit table) else return
  }
}

// Takes edges, each with the depth that it starts at, until one leads to a node that's within the
// budget. Newest first means that the table's rows above that depth are still the right ones.
inline fn Trie.next_in_reach(self, edit waiting: List<(Edge, Size)>, edit table: Table) -> Size? {
  while waiting.pop() is some((edge, start)) {
    if not table.fill_row(start + 1, edge.symbol) { continue }
    node = @nodes[edge.node]
    var depth = start + 1
    while depth < node.depth and table.fill_row(depth + 1, @symbols[node.key_at + depth]) {
      depth += 1
    }

    if depth == node.depth { return edge.node }
  }

  none
}
