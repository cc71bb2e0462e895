// A compressed trie of sequences, each with an id, that can be searched with a few errors.

part proofs/trie

import ./band { Budget, Table, has_bit }

pub type Trie {
  // Every key, end to end.
  symbols: List<Char> = [],
  // The first node is the root.
  nodes: List<Node> = [
    Node {
      key_at: 0,
      depth: 0,
      parent_depth: proof_only(-1),
      id: none,
      oldest_id: none,
      edges: [],
    },
  ],
}
  claim is_well_formed(@symbols, @nodes)

// A node stands for the first `depth` symbols of the key at `key_at`. It has an id if those symbols
// are a whole key. Below the root, `oldest_id` is the first key's that started with them.
type Node {
  key_at: Size,
  depth: Size,
  parent_depth: ProofOnly<Int>,
  id: Size?,
  oldest_id: Size?,
  edges: List<Edge>,
}

type Edge { symbol: Char, node: Size }

// Whether the key was added, with this id.
pub spec fn Trie.has(self, key: [Char], id: Int) -> Bool {
  opaque

  node = @nodes[stop(@symbols, @nodes, 0, key)]
  starts_with_node(@symbols, key, node)
    and node.depth == key.size
    and node.id is some(own)
    and own == id
}

pub spec fn Trie.has_ids_below(self, end: Int) -> Bool {
  every node in @nodes {
    (if node.id is some(id) { id < end }) and if node.oldest_id is some(id) { id < end }
  }
}

pub fn Trie.new() -> Trie {
  claim result.has_ids_below(0)

  Trie {}
}

// Adds a key that isn't there yet.
pub fn Trie.add(edit self, key: [Char], id: Size) {
  claim @has(key, id)
  claim every other: List<Char>, other_id: Size {
    if other != key and (old self).has(other, other_id) { @has(other, other_id) }
  }

  claim every end: Size {
    if (old self).has_ids_below(end) and id < end { @has_ids_below(end) }
  }

  (at, shared) = @descend(key)
  if shared < @nodes[at].depth { @split(at, shared, key) }
  if shared == key.size { @name(at, key, id) } else { @add_leaf(at, key, id) }
}

// Returns the id of the key that shares the longest start with the query, or of the first that was
// added if several do. It's none if no key shares even one symbol.
pub fn Trie.longest_match(self, query: [Char]) -> Size? {
  claim every end: Size {
    if @has_ids_below(end) and result is some(id) { id < end }
  }

  @nodes[@descend(query).0].oldest_id
}

// Follows a key for as long as it's in the trie. Returns the node at or just below that point, and
// how many symbols were followed.
fn Trie.descend(self, key: [Char]) -> (Size, Size) {
  claim result.0 < @nodes.size and result.1 <= key.size
  claim @leaves_at(key, result.0, result.1)

  var at: Size = 0, shared: Size = 0
  while shared < key.size {
    invariant at < @nodes.size
      and @nodes[at].parent_depth < shared <= @nodes[at].depth
      and shared <= key.size
    invariant every depth in 0..shared { @symbols[@nodes[at].key_at + depth] == key[depth] }
    invariant stop(@symbols, @nodes, at, key) == stop(@symbols, @nodes, 0, key)

    node = @nodes[at]
    if shared == node.depth {
      edge = node.edges.first_where(edge => edge.symbol == key[shared]) else break
      at = edge.node
    } else if @symbols[node.key_at + shared] != key[shared] {
      break
    }

    shared += 1
  }

  (at, shared)
}

// Cuts a node short at `depth`, where the key leaves it, and moves what it had into a new child.
fn Trie.split(edit self, at: Size, depth: Size, key: [Char]) {
  proved require @leaves_at(key, at, depth) and depth < @nodes[at].depth
  claim @leaves_at(key, at, depth) and @nodes[at].depth == depth
  claim every other: List<Char>, id: Size {
    if (old self).has(other, id) { @has(other, id) }
  }

  claim every end: Size {
    if (old self).has_ids_below(end) { @has_ids_below(end) }
  }

  spec before = @nodes
  node = @nodes[at]
  edge = Edge { symbol: @symbols[node.key_at + depth], node: @nodes.size }
  upper = Node { ..node, depth, id: none, edges: [edge] }
  var child = replace(edit @nodes[at], upper)
  child.parent_depth = proof_only(depth)
  @nodes.push(child)

  prove is_split(@symbols, before, @nodes, at, depth)
  proof split_is_well_formed(@symbols, before, @nodes, at, depth)
  prove every other: List<Char>, id: Size {
    if (old self).has(other, id) { @has(other, id) }
  } by {
    stop_after_split(@symbols, before, @nodes, at, depth, 0, other)
  }

  proof stop_after_split(@symbols, before, @nodes, at, depth, 0, key)
}

// Gives an id to the node that stands for the whole key.
fn Trie.name(edit self, at: Size, key: [Char], id: Size) {
  proved require @leaves_at(key, at, key.size) and @nodes[at].depth == key.size
  claim @has(key, id)
  claim every other: List<Char>, other_id: Size {
    if other != key and (old self).has(other, other_id) { @has(other, other_id) }
  }

  claim every end: Size {
    if (old self).has_ids_below(end) and id < end { @has_ids_below(end) }
  }

  spec before = @nodes
  @nodes[at].id = id
  prove every other: List<Char> {
    stop(@symbols, @nodes, 0, other) == stop(@symbols, before, 0, other)
  } by {
    stop_ignores_ids(@symbols, before, @nodes, 0, other)
  }

  proof stop_ignores_ids(@symbols, before, @nodes, 0, key)
}

// Adds a node for the key below the one that it leaves at.
fn Trie.add_leaf(edit self, at: Size, key: [Char], id: Size) {
  proved require at < @nodes.size
    and @leaves_at(key, at, @nodes[at].depth)
    and @nodes[at].depth < key.size
  claim @has(key, id)
  claim every other: List<Char>, other_id: Size {
    if (old self).has(other, other_id) { @has(other, other_id) }
  }

  claim every end: Size {
    if (old self).has_ids_below(end) and id < end { @has_ids_below(end) }
  }

  spec before = self
  depth = @nodes[at].depth
  leaf = @nodes.size
  @nodes[at].edges.push(Edge { symbol: key[depth], node: leaf })
  @nodes.push(Node {
    key_at: @symbols.size,
    depth: key.size,
    parent_depth: proof_only(depth),
    id,
    oldest_id: id,
    edges: [],
  })

  @symbols.extend(key)

  prove has_new_leaf(before, @symbols, @nodes, at, key)
  proof leaf_is_well_formed(before, @symbols, @nodes, at, key)
  prove every other: List<Char>, other_id: Size {
    if before.has(other, other_id) { @has(other, other_id) }
  } by {
    stop_after_leaf(before, @symbols, @nodes, at, key, 0, other)
  }

  proof stop_after_leaf(before, @symbols, @nodes, at, key, 0, key)
}

// Adds the id of each key that's within the budget of the query to `found`.
pub fn Trie.search(self, query: [Char], budget: Budget, edit found: List<Size>) {
  var table = Table(query, budget)
  var waiting = List<(Edge, Size)>()
  var at: Size = 0
  loop {
    node = @nodes[at]
    if node.id is some(id) and table.reaches_end(node.depth) { found.push(id) }
    promising = table.symbols_that_could_follow(node.depth)
    for edge in node.edges {
      if has_bit(promising, edge.symbol) { waiting.push((edge, node.depth)) }
    }

    at = @next_in_reach(edit waiting, edit table) else return
  }
}

// Takes edges, each with the depth that it starts at, until one leads to a node that's within the
// budget. Newest first means that the table's rows above that depth are still the right ones.
inline fn Trie.next_in_reach(self, edit waiting: List<(Edge, Size)>, edit table: Table) -> Size? {
  while waiting.pop() is some((edge, start)) {
    if not table.fill_row(start + 1, edge.symbol) { continue }
    node = @nodes[edge.node]
    var depth = start + 1
    while depth < node.depth and table.fill_row(depth + 1, @symbols[node.key_at + depth]) {
      depth += 1
    }

    if depth == node.depth { return edge.node }
  }

  none
}
