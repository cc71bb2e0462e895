// A compressed trie of sequences, each with an id, that can be searched with a few errors.

part proofs/trie

import ./band { Budget, Table, has_bit }
import ./sketch { Sieve }

pub type Trie {
  // Every key, end to end.
  symbols: List<Char> = [],
  // Where each key is among those symbols, in the order that they were added.
  keys: List<Span> = [],
  // The first node is the root.
  nodes: List<Node> = [
    Node {
      key_at: 0,
      depth: 0,
      parent_depth: proof_only(-1),
      id: none,
      oldest_id: none,
      edges: [],
    },
  ],
}
  claim is_well_formed(@symbols, @nodes) and is_tree(@nodes)
  claim every key in @keys { key.start + key.size <= @symbols.size }

type Span { start: Size, size: Size }

// A node stands for the first `depth` symbols of the key at `key_at`. It has an id if those symbols
// are a whole key. Below the root, `oldest_id` is the first key's that started with them.
type Node {
  key_at: Size,
  depth: Size,
  parent_depth: ProofOnly<Int>,
  id: Size?,
  oldest_id: Size?,
  edges: List<Edge>,
}

type Edge { symbol: Char, node: Size }

// Whether the key was added, with this id.
pub spec fn Trie.has(self, key: [Char], id: Int) -> Bool {
  opaque

  node = @nodes[stop(@symbols, @nodes, 0, key)]
  starts_with_node(@symbols, key, node)
    and node.depth == key.size
    and node.id is some(own)
    and own == id
}

pub spec fn Trie.has_ids_below(self, end: Int) -> Bool {
  every node in @nodes {
    (if node.id is some(id) { id < end }) and if node.oldest_id is some(id) { id < end }
  }
}

pub fn Trie.new() -> Trie {
  claim result.has_ids_below(0)

  Trie {}
}

// Adds a key that isn't there yet.
pub fn Trie.add(edit self, key: [Char], id: Size) {
  claim @has(key, id)
  claim every other: List<Char>, other_id: Size {
    if other != key and (old self).has(other, other_id) { @has(other, other_id) }
  }

  claim every end: Size {
    if (old self).has_ids_below(end) and id < end { @has_ids_below(end) }
  }

  (at, shared) = @descend(key)
  if shared < @nodes[at].depth { @split(at, shared, key) }
  if shared == key.size { @name(at, key, id) } else { @add_leaf(at, key, id) }
}

pub fn Trie.size(self) -> Size { @keys.size }

// Returns the key that was added after n others.
pub fn Trie.nth_key(self, n: Size) -> [Char] {
  proved require n < @size()

  @symbols[@keys[n].start..@keys[n].start + @keys[n].size]
}

// Returns the id of the key that shares the longest start with the query, or of the first that was
// added if several do. It's none if no key shares even one symbol.
pub fn Trie.longest_match(self, query: [Char]) -> Size? {
  claim every end: Size {
    if @has_ids_below(end) and result is some(id) { id < end }
  }

  @nodes[@descend(query).0].oldest_id
}

// Follows a key for as long as it's in the trie. Returns the node at or just below that point, and
// how many symbols were followed.
fn Trie.descend(self, key: [Char]) -> (Size, Size) {
  claim result.0 < @nodes.size and result.1 <= key.size
  claim @leaves_at(key, result.0, result.1)

  var at: Size = 0, shared: Size = 0
  while shared < key.size {
    invariant at < @nodes.size
      and @nodes[at].parent_depth < shared <= @nodes[at].depth
      and shared <= key.size
    invariant every depth in 0..shared { @symbols[@nodes[at].key_at + depth] == key[depth] }
    invariant stop(@symbols, @nodes, at, key) == stop(@symbols, @nodes, 0, key)

    node = @nodes[at]
    if shared == node.depth {
      edge = node.edges.first_where(edge => edge.symbol == key[shared]) else break
      at = edge.node
    } else if @symbols[node.key_at + shared] != key[shared] {
      break
    }

    shared += 1
  }

  (at, shared)
}

// Cuts a node short at `depth`, where the key leaves it, and moves what it had into a new child.
fn Trie.split(edit self, at: Size, depth: Size, key: [Char]) {
  proved require @leaves_at(key, at, depth) and depth < @nodes[at].depth
  claim @leaves_at(key, at, depth) and @nodes[at].depth == depth
  claim every other: List<Char>, id: Size {
    if (old self).has(other, id) { @has(other, id) }
  }

  claim every end: Size {
    if (old self).has_ids_below(end) { @has_ids_below(end) }
  }

  spec before = @nodes
  node = @nodes[at]
  edge = Edge { symbol: @symbols[node.key_at + depth], node: @nodes.size }
  upper = Node { ..node, depth, id: none, edges: [edge] }
  var child = replace(edit @nodes[at], upper)
  child.parent_depth = proof_only(depth)
  @nodes.push(child)

  prove every other: List<Char>, id: Size {
    if (old self).has(other, id) { @has(other, id) }
  } by {
    stop_after_split(@symbols, before, @nodes, at, depth, 0, other)
  }

  proof stop_after_split(@symbols, before, @nodes, at, depth, 0, key)
}

// Gives an id to the node that stands for the whole key.
fn Trie.name(edit self, at: Size, key: [Char], id: Size) {
  proved require @leaves_at(key, at, key.size) and @nodes[at].depth == key.size
  claim @has(key, id)
  claim every other: List<Char>, other_id: Size {
    if other != key and (old self).has(other, other_id) { @has(other, other_id) }
  }

  claim every end: Size {
    if (old self).has_ids_below(end) and id < end { @has_ids_below(end) }
  }

  @nodes[at].id = id
  @keys.push(Span { start: @nodes[at].key_at, size: key.size })
}

// Adds a node for the key below the one that it leaves at.
fn Trie.add_leaf(edit self, at: Size, key: [Char], id: Size) {
  proved require at < @nodes.size
    and @leaves_at(key, at, @nodes[at].depth)
    and @nodes[at].depth < key.size
  claim @has(key, id)
  claim every other: List<Char>, other_id: Size {
    if (old self).has(other, other_id) { @has(other, other_id) }
  }

  claim every end: Size {
    if (old self).has_ids_below(end) and id < end { @has_ids_below(end) }
  }

  spec before = self
  depth = @nodes[at].depth
  leaf = @nodes.size
  @nodes[at].edges.push(Edge { symbol: key[depth], node: leaf })
  @nodes.push(Node {
    key_at: @symbols.size,
    depth: key.size,
    parent_depth: proof_only(depth),
    id,
    oldest_id: id,
    edges: [],
  })

  @symbols.extend(key)
  @keys.push(Span { start: @nodes[leaf].key_at, size: key.size })

  proof leaf_is_well_formed(before, @symbols, @nodes, at, key)
  prove every other: List<Char>, other_id: Size {
    if before.has(other, other_id) { @has(other, other_id) }
  } by {
    stop_after_leaf(before, @symbols, @nodes, at, key, 0, other)
  }

  proof stop_after_leaf(before, @symbols, @nodes, at, key, 0, key)
}

// An edge that a search has yet to follow, and the depth that it starts at.
type Branch { edge: Edge, start: Size }

// Adds the id of each key that's within the budget of the query to `found`. Those that the sieve
// doesn't pass can be left out.
pub fn Trie.search(self, query: [Char], budget: Budget, sieve: Sieve, edit found: List<Size>) {
  claim every key: List<Char>, id: Size {
    if @has(key, id) and band.is_within(key, query, budget) and sieve.passes(id) { found.has(id) }
  }

  claim every id in old found { found.has(id) }
  claim every end: Size {
    if @has_ids_below(end) and (old found).all(id => id < end) { found.all(id => id < end) }
  }

  var table = Table(query, budget)
  var waiting = List<Branch>()
  var at: Size = 0
  prove every key: List<Char> {
    @is_at(table, 0, key) or not band.is_within(key, query, budget)
  }

  // No node is visited twice, so the search always returns from inside this loop.
  spec var seen = range_list(0, @nodes.size).map(_ => false)
  for visits in 0..@nodes.size {
    invariant seen.count(is_seen => is_seen) == visits
    invariant @is_frontier(seen, nodes_of(waiting) + [at])
    invariant at < @nodes.size and table.query == query and table.budget == budget
    invariant @are_in_order(waiting, @nodes[at].depth)
    invariant every key: List<Char>, id: Size {
      if @has(key, id) and band.is_within(key, query, budget) and sieve.passes(id) {
        found.has(id) or @is_at(table, at, key) or @is_waiting(table, waiting, key)
      }
    }

    invariant every id in old found { found.has(id) }
    invariant every end: Size {
      if @has_ids_below(end) and (old found).all(id => id < end) { found.all(id => id < end) }
    }

    node = @nodes[at]
    if node.id is some(id) and table.reaches_end(node.depth) { found.push(id) }
    prove every key: List<Char>, id: Size {
      if @has(key, id) and @is_at(table, at, key) and key.size == node.depth { found.has(id) }
    }

    spec before = waiting
    @add_branches(at, table, sieve, edit waiting)
    proof frontier_moves_on(self, seen, nodes_of(before), at, nodes_of(waiting))
    spec seen = seen.with_item_at(at, true)
    at = @next_in_reach(edit waiting, edit table) else return
  }
}

// Adds the edges out of a node that could lead to a key within the budget.
inline fn Trie.add_branches(
  self,
  at: Size,
  table: Table,
  sieve: Sieve,
  edit waiting: List<Branch>,
) {
  proved require at < @nodes.size and @are_in_order(waiting, @nodes[at].depth)
  claim @are_in_order(waiting, @symbols.size)
  claim adds_children(nodes_of(old waiting), nodes_of(waiting), @nodes[at].edges)
  claim every key: List<Char> {
    if @is_waiting(table, old waiting, key) { @is_waiting(table, waiting, key) }
  }

  claim every key: List<Char>, id: Size {
    if @has(key, id)
        and @is_at(table, at, key)
        and key.size != @nodes[at].depth
        and sieve.passes(id) {
      @is_waiting(table, waiting, key)
    }
  }

  node = @nodes[at]
  promising = table.symbols_that_could_follow(node.depth)
  for done, edge in node.edges {
    invariant @are_in_order(waiting, node.depth) and (old waiting).is_prefix_of(waiting)
    invariant adds_children(nodes_of(old waiting), nodes_of(waiting), node.edges[..done])
    invariant every earlier in node.edges[..done] {
      if has_bit(promising, earlier.symbol) and not @is_dead_end(earlier, node.depth, sieve) {
        waiting.has(Branch { edge: earlier, start: node.depth })
      }
    }

    if has_bit(promising, edge.symbol) and not @is_dead_end(edge, node.depth, sieve) {
      waiting.push(Branch { edge, start: node.depth })
    }
  }

  prove every key: List<Char>, id: Size {
    if @has(key, id) and @is_at(table, at, key) and key.size != node.depth and sieve.passes(id) {
      @is_waiting(table, waiting, key)
    }
  } by {
    takes_an_edge(self, table, at, key, id)
    if edge_taken(@symbols, node, key) is some(edge) {
      prove waiting.has(Branch { edge, start: node.depth })
    }
  }
}

// A shorter edge is quick to follow, so short tags never pay for the test.
const long_edge = 32

// Whether a long edge leads to just one key, which isn't near. Each close relative of a long query
// has such an edge, and following it could take hundreds of rows to come to one edit too many.
inline fn Trie.is_dead_end(self, edge: Edge, start: Size, sieve: Sieve) -> Bool {
  proved require edge.node < @nodes.size

  node = @nodes[edge.node]
  node.depth - start >= long_edge
    and node.edges.is_empty()
    and node.id is some(id)
    and not sieve.passes(id)
}

// Takes branches until one leads to a node that's within the budget. Newest first means that the
// table's rows above its start are still the right ones.
inline fn Trie.next_in_reach(self, edit waiting: List<Branch>, edit table: Table) -> Size? {
  proved require @are_in_order(waiting, @symbols.size)
  claim table.query == old table.query and table.budget == old table.budget
  claim if result is some(at) {
    at < @nodes.size
      and @are_in_order(waiting, @nodes[at].depth)
      and (nodes_of(waiting) + [at]).is_prefix_of(nodes_of(old waiting))
  }

  claim every key: List<Char> {
    if @is_waiting(old table, old waiting, key) {
      result is some(at) and (@is_at(table, at, key) or @is_waiting(table, waiting, key))
    }
  }

  while waiting.pop() is some(branch) {
    // Following the newest branch only overwrites rows that are below the start of every other.
    invariant @are_in_order(waiting, @symbols.size) and waiting.is_prefix_of(old waiting)
    invariant every key: List<Char> {
      if @is_waiting(old table, old waiting, key) { @is_waiting(table, waiting, key) }
    }

    is_in_reach = @follow(branch, edit table)

    if is_in_reach { return branch.edge.node }
  }

  none
}

// Fills in the rows along a branch, and says whether they stay within the budget.
inline fn Trie.follow(self, branch: Branch, edit table: Table) -> Bool {
  proved require @is_branch(branch)
  claim table.query == old table.query and table.budget == old table.budget
  claim every key: List<Char> {
    every depth in 0..branch.start + 1 {
      if (old table).has_row_for(key, depth) { table.has_row_for(key, depth) }
    }
  }

  claim every key: List<Char> {
    if @is_behind(old table, branch, key) { result and @is_at(table, branch.edge.node, key) }
  }

  if not table.fill_row(branch.start + 1, branch.edge.symbol) { return false }
  node = @nodes[branch.edge.node]
  for depth in branch.start + 1..node.depth {
    invariant every key: List<Char> {
      if @is_behind(old table, branch, key) { table.is_looking_for(key, depth) }
    }

    if not table.fill_row(depth + 1, @symbols[node.key_at + depth]) { return false }
  }

  true
}
