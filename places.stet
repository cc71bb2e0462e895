// How many originals have each symbol in each place.

import ./variants { Variant }

// Where places count from.
pub type Side = start | end

fn Side.symbol_at(self, symbols: [Char], place: Size) -> Char? {
  match self {
    :start => symbols.get(place)
    :end => symbols.get(symbols.size - 1 - place)
  }
}

// The originals among the first `passed` variants. A place is only counted when it's asked about,
// since a few of them usually decide a splice, however long its sources are.
pub type Places { passed: Size, originals: List<List<Char>>, columns: Map<(Side, Size), Column> }

// The symbols that the first `counted` originals have in one place.
type Column { counted: Size, counts: Map<Char, Int> }

pub fn Places.new() -> Places { Places { passed: 0, originals: [], columns: Map() } }

// The variants have to start with those that were given before.
pub fn Places.add_originals(edit self, variants: [Variant]) {
  for at in @passed..variants.size {
    if variants[at].is_original() { @originals.push(variants[at].sequence.char_list()) }
  }

  @passed = variants.size
}

pub fn Places.size(self) -> Size { @originals.size }

pub fn Places.count(edit self, side: Side, place: Size, symbol: Char) -> Int {
  edit column = @columns.get_or_insert((side, place), Column { counted: 0, counts: Map() })
  for at in column.counted..@originals.size {
    if side.symbol_at(@originals[at], place) is some(own) { column.counts.increment(own) }
  }

  column.counted = @originals.size
  column.counts.get(symbol) else 0
}
