// How many of the commoner originals have each symbol in each place.

import ./neighbors { Index }

// Where places count from.
pub type Side = start | end

// Returns where a place is in a sequence of this size. It's out of range if that's too short.
pub fn Side.position_of(self, place: Size, size: Size) -> Int {
  match self {
    :start => place
    :end => size - 1 - place
  }
}

// A place is only counted when it's asked about, since a few of them usually decide a splice,
// however long its sources are.
pub type Places { columns: Map<(Side, Size), Column> }

// The symbols that the first `counted` originals have in one place.
type Column { counted: Size, counts: Map<Char, Int> }

pub fn Places.new() -> Places { Places { columns: Map() } }

// It has to be the same index each time, which can have grown since.
pub fn Places.count(edit self, originals: Index, side: Side, place: Size, symbol: Char) -> Int {
  edit column = @columns.get_or_insert((side, place), Column { counted: 0, counts: Map() })
  for n in column.counted..originals.size() {
    symbols = originals.nth_sequence(n)
    if symbols.get(side.position_of(place, symbols.size)) is some(own) {
      column.counts.increment(own)
    }
  }

  column.counted = originals.size()
  column.counts.get(symbol) else 0
}
