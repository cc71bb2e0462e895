// An index that finds the sequences near a given one, without comparing it with them all.

import ./band { Budget }
import ./options { Options }
import ./trie { Trie }

pub type Index { forward: Trie, backward: Trie, longest: Size, pub readonly size: Size }

pub fn Index.new() -> Index {
  Index { forward: Trie(), backward: Trie(), longest: 0, size: 0 }
}

// Adds a sequence that isn't there yet.
pub fn Index.add(edit self, symbols: [Char], id: Size) {
  @forward.add(symbols, id)
  @backward.add(symbols.reversed(), id)
  @longest = max(@longest, symbols.size)
  @size += 1
}

// These return the id of the sequence that shares the most of the query's start, or of its end. Of
// those that tie, it's the one that was added first.
pub fn Index.most_alike_at_start(self, query: [Char]) -> Size? { @forward.longest_match(query) }

pub fn Index.most_alike_at_end(self, query: [Char]) -> Size? {
  @backward.longest_match(query.reversed())
}

// Returns the ids of the sequences that could be misread as this one, in ascending order.
//
// Errors near a trie's root are what makes a search slow, since every branch is open there. So the
// query is cut in two. Either its start has at most half of the errors, or its end has fewer than
// half, and each case is searched for from that side.
pub fn Index.near(self, query: [Char], options: Options) -> List<Size> {
  total = min(options.max_distance, max(query.size, @longest))
  max_shift = min(options.max_shift(), total)
  in_start = total / 2
  start_size = query.size * (in_start + 1) / (total + 1)

  var found = List<Size>()
  @forward.search(
    query,
    Budget { total, max_shift, head_size: start_size, in_head: in_start },
    edit found,
  )
  if total > 0 {
    budget = Budget {
      total,
      max_shift,
      head_size: query.size - start_size,
      in_head: total - in_start - 1,
    }

    @backward.search(query.reversed(), budget, edit found)
  }

  found.sort()
  found.dedup()
  found
}
