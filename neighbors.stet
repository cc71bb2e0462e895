// An index that finds the sequences near a given one, without comparing it with them all.

part proofs/neighbors

import ./band { Budget }
import ./distance
import ./options { Options }
import ./sketch { Sieve, Sketch }
import ./trie { Trie }

// The samples are the first sequences that were added, and show what the rest start and end with.
pub type Index {
  forward: Trie,
  backward: Trie,
  longest: Size,
  samples: List<List<Char>>,
  sketches: Map<Size, Sketch>,
}

// This is enough for a few kinds of tag and a few strays, and costs little beside a search.
const max_samples = 16

// Whether the sequence was added, with this id.
pub spec fn Index.has(self, symbols: [Char], id: Int) -> Bool {
  opaque

  @forward.has(symbols, id)
    and @backward.has(symbols.reversed(), id)
    and symbols.size <= @longest
    and @sketches.get(id) is some(sketch)
    and sketch.is_of(symbols)
}

pub spec fn Index.has_ids_below(self, end: Int) -> Bool {
  @forward.has_ids_below(end) and @backward.has_ids_below(end)
}

pub fn Index.new() -> Index {
  claim result.has_ids_below(0)

  Index { forward: Trie(), backward: Trie(), longest: 0, samples: [], sketches: Map() }
}

// Adds a sequence that isn't there yet, with an id that isn't either.
pub fn Index.add(edit self, symbols: [Char], id: Size) {
  claim @has(symbols, id)
  claim every other: List<Char>, other_id: Size {
    if other != symbols and other_id != id and (old self).has(other, other_id) {
      @has(other, other_id)
    }
  }

  claim every end: Size {
    if (old self).has_ids_below(end) and id < end { @has_ids_below(end) }
  }

  @forward.add(symbols, id)
  @backward.add(symbols.reversed(), id)
  @sketches[id] = Sketch(symbols)
  @longest = max(@longest, symbols.size)
  if @samples.size < max_samples { @samples.push(symbols) }
}

pub fn Index.size(self) -> Size { @forward.size() }

// Returns the sequence that was added after n others.
pub fn Index.nth_sequence(self, n: Size) -> [Char] {
  proved require n < @size()

  @forward.nth_key(n)
}

// These return the id of the sequence that shares the most of the query's start, or of its end. Of
// those that tie, it's the one that was added first.
pub fn Index.most_alike_at_start(self, query: [Char]) -> Size? {
  claim every end: Size {
    if @has_ids_below(end) and result is some(id) { id < end }
  }

  @forward.longest_match(query)
}

pub fn Index.most_alike_at_end(self, query: [Char]) -> Size? {
  claim every end: Size {
    if @has_ids_below(end) and result is some(id) { id < end }
  }

  @backward.longest_match(query.reversed())
}

// Returns the ids of the sequences that could be misread as this one, in ascending order.
//
// Errors near a trie's root are what makes a search slow, since every branch is open there. So the
// query is cut in two. Either its start has at most half of the errors, or its end has fewer than
// half, and each case is searched for from that side. Any cut finds them all. But a trie hardly
// branches along a fixed start or end, so it's only fast if the cut is among the symbols that vary.
pub fn Index.near(self, query: [Char], options: Options) -> List<Size> {
  claim every key: List<Char>, id: Size {
    if @has(key, id) and distance.is_near(key, query, options.max_distance, options.may_shift()) {
      result.has(id)
    }
  }

  claim every j in 0..result.size {
    every i in 0..j { result[i] < result[j] }
  }

  claim every end: Size {
    if @has_ids_below(end) {
      every id in result { id < end }
    }
  }

  total = min(options.max_distance, max(query.size, @longest))
  max_shift = min(options.max_shift(), total)
  in_start = total / 2
  (first, size) = @varying_part(query)
  start_size = first + Size(i128(size) * i128(in_start + 1) / i128(total + 1))
  from_start = Budget { total, max_shift, head_size: start_size, in_head: in_start }

  sieve = Sieve { sketches: @sketches, query: Sketch(query), limit: total }
  var found = List<Size>()
  @forward.search(query, from_start, sieve, edit found)
  if total > 0 {
    from_end = Budget {
      ..from_start,
      head_size: query.size - start_size,
      in_head: total - in_start - 1,
    }

    @backward.search(query.reversed(), from_end, sieve, edit found)
    proof one_side_finds_each(query, from_start, from_end, options.may_shift())
  } else {
    proof exact_search_finds_each(query, from_start, options.may_shift())
  }

  found.sort()
  found.dedup()
  found
}

// Returns the position and size of what's left of the query, without the longest start and the
// longest end that it shares with a sample.
fn Index.varying_part(self, query: [Char]) -> (Size, Size) {
  claim result.0 + result.1 <= query.size

  first = @samples.map(sample => distance.shared_start(query, sample)).max() else 0
  rest = query[first..]
  last = @samples.map(sample => distance.shared_end(rest, sample)).max() else 0
  (first, rest.size - last)
}
