// What a trie's nodes mean, and why no key is lost as it grows.

part of trie

// Each edge leads to a node that stands for its parent's symbols, then the edge's, and maybe more.
spec fn is_well_formed(symbols: [Char], nodes: [Node]) -> Bool {
  nodes.size > 0
    and nodes[0].depth == 0
    and nodes[0].parent_depth < 0
    and (every node in nodes {
      node.key_at + node.depth <= symbols.size and node.parent_depth < node.depth
    })
    and every node in nodes {
      every edge in node.edges {
        edge.node < nodes.size and extends(symbols, node, edge.symbol, nodes[edge.node])
      }
    }
}

// No two edges lead to the same node.
spec fn is_tree(nodes: [Node]) -> Bool {
  every a, first in nodes {
    every b, second in nodes {
      every i, one in first.edges {
        every j, other in second.edges { one.node != other.node or a == b and i == j }
      }
    }
  }
}

spec fn extends(symbols: [Char], parent: Node, symbol: Char, child: Node) -> Bool {
  child.parent_depth == parent.depth
    and parent.depth < child.depth
    and max(parent.key_at + parent.depth, child.key_at + child.depth) <= symbols.size
    and symbols[child.key_at + parent.depth] == symbol
    and every depth in 0..parent.depth {
      symbols[child.key_at + depth] == symbols[parent.key_at + depth]
    }
}

// Whether the key starts with the `size` symbols at `key_at`.
spec fn starts_with(symbols: [Char], key: [Char], key_at: Int, size: Int) -> Bool {
  0 <= key_at
    and size <= key.size
    and key_at + size <= symbols.size
    and every depth in 0..size { symbols[key_at + depth] == key[depth] }
}

spec fn starts_with_node(symbols: [Char], key: [Char], node: Node) -> Bool {
  starts_with(symbols, key, node.key_at, node.depth)
}

// The edge that a key takes out of a node, if it gets through that node.
spec fn edge_taken(symbols: [Char], node: Node, key: [Char]) -> Edge? {
  if not (starts_with_node(symbols, key, node) and node.depth < key.size) { return none }
  node.edges.first_where(edge => edge.symbol == key[node.depth])
}

// The last node that a key comes to, if it's followed from this one.
spec fn stop(symbols: [Char], nodes: [Node], at: Int, key: [Char]) -> Int {
  decreases if 0 <= at < nodes.size { max(key.size - nodes[at].depth, 0) } else { 0 }
  claim if 0 <= at < nodes.size { 0 <= result < nodes.size }

  if not 0 <= at < nodes.size { return at }
  edge = edge_taken(symbols, nodes[at], key) else return at
  if edge.node >= nodes.size or nodes[edge.node].depth <= nodes[at].depth { return at }
  stop(symbols, nodes, edge.node, key)
}

// Whether a key stops at this node, and shares exactly `shared` symbols with it.
spec fn Trie.leaves_at(self, key: [Char], at: Int, shared: Int) -> Bool {
  if at != stop(@symbols, @nodes, 0, key) or not 0 <= at < @nodes.size { return false }
  node = @nodes[at]
  0 <= shared <= node.depth
    and node.parent_depth < shared
    and starts_with(@symbols, key, node.key_at, shared)
    and (shared == key.size
      or if shared < node.depth {
        @symbols[node.key_at + shared] != key[shared]
      } else {
        every edge in node.edges { edge.symbol != key[shared] }
      })
}

spec fn have_same_shape(a: Node, b: Node) -> Bool {
  a.key_at == b.key_at and a.depth == b.depth and a.edges == b.edges
}

spec fn is_split(symbols: [Char], before: [Node], after: [Node], at: Int, depth: Int) -> Bool {
  if not (0 <= at < before.size and after.size == before.size + 1) { return false }
  (whole, upper, lower) = (before[at], after[at], after[before.size])
  is_well_formed(symbols, before)
    and 0 <= depth < whole.depth
    and whole.parent_depth < depth
    and (every other in 0..before.size { other == at or identical(after[other], before[other]) })
    and have_same_shape(lower, whole)
    and lower.parent_depth == depth
    and upper.key_at == whole.key_at
    and upper.depth == depth
    and upper.parent_depth == whole.parent_depth
    and upper.edges.size == 1
    and upper.edges[0].node == before.size
    and upper.edges[0].symbol == symbols[whole.key_at + depth]
}

proof fn stop_after_split(
  symbols: [Char],
  before: [Node],
  after: [Node],
  at: Int,
  depth: Int,
  from: Int,
  key: [Char],
) {
  require is_split(symbols, before, after, at, depth), 0 <= from < before.size
  decreases symbols.size - before[from].depth

  spec was = stop(symbols, before, from, key)
  claim stop(symbols, after, from, key)
    == if was == at and starts_with(symbols, key, before[at].key_at, depth + 1) {
      before.size
    } else {
      was
    }

  if edge_taken(symbols, before[from], key) is some(edge) {
    stop_after_split(symbols, before, after, at, depth, edge.node, key)
  }
}

spec fn has_new_leaf(before: Trie, symbols: [Char], nodes: [Node], at: Int, key: [Char]) -> Bool {
  size = before.nodes.size
  if not (0 <= at < size and nodes.size == size + 1) { return false }
  (was, parent, leaf) = (before.nodes[at], nodes[at], nodes[size])
  symbols == before.symbols + key
    and was.depth < key.size
    and before.leaves_at(key, at, was.depth)
    and (every other in 0..size { other == at or identical(nodes[other], before.nodes[other]) })
    and parent.key_at == was.key_at
    and parent.depth == was.depth
    and parent.parent_depth == was.parent_depth
    and parent.edges.size == was.edges.size + 1
    and parent.edges[..was.edges.size] == was.edges
    and parent.edges[was.edges.size].node == size
    and parent.edges[was.edges.size].symbol == key[was.depth]
    and leaf.key_at == before.symbols.size
    and leaf.depth == key.size
    and leaf.parent_depth == was.depth
    and leaf.edges.size == 0
}

proof fn leaf_is_well_formed(before: Trie, symbols: [Char], nodes: [Node], at: Int, key: [Char]) {
  require has_new_leaf(before, symbols, nodes, at, key)
  claim is_well_formed(symbols, nodes) and is_tree(nodes)
}

proof fn stop_after_leaf(
  before: Trie,
  symbols: [Char],
  nodes: [Node],
  at: Int,
  key: [Char],
  from: Int,
  other: [Char],
) {
  require has_new_leaf(before, symbols, nodes, at, key), 0 <= from < before.nodes.size
  decreases before.symbols.size - before.nodes[from].depth

  spec was = stop(before.symbols, before.nodes, from, other)
  spec parent = before.nodes[at]
  spec takes_new_edge = starts_with_node(before.symbols, other, parent)
    and parent.depth < other.size
    and other[parent.depth] == key[parent.depth]
  claim stop(symbols, nodes, from, other)
    == if was == at and takes_new_edge { before.nodes.size } else { was }

  if edge_taken(before.symbols, before.nodes[from], other) is some(edge) {
    stop_after_leaf(before, symbols, nodes, at, key, edge.node, other)
  }
}

// Why a search misses no key that's within its budget, and why it ends.

spec fn Trie.leads_to(self, at: Int, key: [Char]) -> Bool {
  0 <= at < @nodes.size
    and starts_with_node(@symbols, key, @nodes[at])
    and stop(@symbols, @nodes, at, key) == stop(@symbols, @nodes, 0, key)
}

// Whether a search that's at this node is on its way to the key.
spec fn Trie.is_at(self, table: Table, at: Int, key: [Char]) -> Bool {
  @leads_to(at, key) and table.is_looking_for(key, @nodes[at].depth)
}

spec fn Trie.is_behind(self, table: Table, branch: Branch, key: [Char]) -> Bool {
  @leads_to(branch.edge.node, key) and table.is_looking_for(key, branch.start)
}

spec fn Trie.is_waiting(self, table: Table, waiting: [Branch], key: [Char]) -> Bool {
  any branch in waiting { @is_behind(table, branch, key) }
}

spec fn Trie.is_branch(self, branch: Branch) -> Bool {
  branch.edge.node < @nodes.size
    and branch.start < @nodes[branch.edge.node].depth
    and @symbols.get(@nodes[branch.edge.node].key_at + branch.start) == branch.edge.symbol
}

// Whether the branches start deeper and deeper, and none starts below this depth.
spec fn Trie.are_in_order(self, waiting: [Branch], depth: Int) -> Bool {
  (every branch in waiting { @is_branch(branch) and branch.start <= depth })
    and every j in 0..waiting.size {
      every i in 0..j { waiting[i].start <= waiting[j].start }
    }
}

proof fn takes_an_edge(trie: Trie, table: Table, at: Int, key: [Char], id: Int) {
  require trie.has(key, id), trie.is_at(table, at, key), key.size != trie.nodes[at].depth
  claim edge_taken(trie.symbols, trie.nodes[at], key) is some(edge)
    and trie.nodes[at].edges.has(edge)
    and edge.symbol == key[trie.nodes[at].depth]
    and trie.leads_to(edge.node, key)
}

spec fn nodes_of(branches: [Branch]) -> [Int] { branches.map(branch => Int(branch.edge.node)) }

spec fn has_no_repeats(items: [Int], from: Int) -> Bool {
  every j in 0..items.size {
    every i in 0..j { i < from or items[i] != items[j] }
  }
}

// Whether the nodes that are `pending` haven't been seen, and were each reached once, from one that
// has.
spec fn Trie.is_frontier(self, seen: [Bool], pending: [Int]) -> Bool {
  seen.size == @nodes.size
    and has_no_repeats(pending, 0)
    and (every at in pending { 0 <= at < seen.size and not seen[at] })
    and every at, node in @nodes {
      every edge in node.edges { seen[at] or not (seen[edge.node] or pending.has(edge.node)) }
    }
}

spec fn adds_children(before: [Int], after: [Int], edges: [Edge]) -> Bool {
  before.is_prefix_of(after)
    and has_no_repeats(after, before.size)
    and every i in before.size..after.size {
      any edge in edges { edge.node == after[i] }
    }
}

proof fn frontier_moves_on(trie: Trie, seen: [Bool], before: [Int], at: Int, after: [Int]) {
  require trie.is_frontier(seen, before + [at]), 0 <= at < trie.nodes.size
  require adds_children(before, after, trie.nodes[at].edges)
  claim not seen[at] and trie.is_frontier(seen.with_item_at(at, true), after)
}
