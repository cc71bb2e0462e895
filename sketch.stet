// A few bits that sum up a sequence, and show at once that most others aren't near it.

part proofs/sketch

import ./distance

// A window is the last few symbols, packed into a u64.
const symbols_in_window = 8
const bits_per_symbol = 64 / symbols_in_window

// An edit only takes away the windows that its symbol was in, and makes as many new ones.
const bits_per_edit = 2 * symbols_in_window

// A window's hash has this many bits, and chooses one of a sketch's.
const bits_in_hash = 9
const bits_in_sketch = 1 << bits_in_hash
const words_in_sketch = bits_in_sketch / 64

// Each window of a sequence flips one bit, wherever it is. So sequences that are near each other
// differ in few bits, at any length.
pub type Sketch { words: [u64; words_in_sketch] }

pub fn Sketch.new(symbols: [Char]) -> Sketch {
  claim result.is_of(symbols)

  var sketch = Sketch { words: [0; words_in_sketch] }, window: u64 = 0
  for done, symbol in symbols {
    invariant window == last_window(symbols, done) and sketch == sketch_of_start(symbols, done)

    window = slid(window, symbol)
    sketch = sketch.flipped(bit_for(window))
  }

  sketch
}

pub spec fn Sketch.is_of(self, symbols: [Char]) -> Bool {
  self == sketch_of_start(symbols, symbols.size)
}

// Returns false only if the two sequences are more than `limit` edits apart.
pub fn Sketch.may_be_near(self, other: Sketch, limit: Size) -> Bool {
  claim every a: List<Char>, b: List<Char> {
    if @is_of(a) and other.is_of(b) and distance.edit_distance(a, b) <= limit { result }
  } by {
    edits_flip_few_bits(a, b, a.size, b.size)
  }

  @bits_apart(other) <= bits_per_edit * limit
}

// A quick test of which sequences, by their ids, may be within `limit` edits of a query.
pub data Sieve { sketches: read Map<Size, Sketch>, query: Sketch, limit: Size }

pub fn Sieve.passes(self, id: Size) -> Bool {
  @sketches.get(id) is some(sketch) and sketch.may_be_near(@query, @limit)
}

// A window only has each symbol's low bits. Two symbols may share those, which only costs some
// speed.
fn slid(window: u64, symbol: Char) -> u64 {
  (window <<% bits_per_symbol) | u64(Int(symbol) % (1 << bits_per_symbol))
}

type Bit = Int where 0 <= it < bits_in_sketch

// The top bits of this product depend on all of the window.
fn bit_for(window: u64) -> Bit {
  Int((window *% 0x9e37_79b9_7f4a_7c15) >> (64 - bits_in_hash))
}

fn Sketch.flipped(self, bit: Bit) -> Sketch {
  var words = @words
  words[bit / 64] ^= u64(1) << (bit % 64)
  Sketch { words }
}

fn Sketch.bits_apart(self, other: Sketch) -> Int {
  claim result == bits_apart_in(self, other, words_in_sketch)

  var bits = 0
  for at in 0..words_in_sketch { bits += (@words[at] ^ other.words[at]).count_ones() }
  bits
}
