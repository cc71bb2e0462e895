// Why an edit changes few of a sketch's bits.

part of sketch

// The window that ends with the first i symbols.
spec fn last_window(symbols: [Char], i: Int) -> u64 {
  if not 0 < i <= symbols.size { return 0 }
  slid(last_window(symbols, i - 1), symbols[i - 1])
}

spec fn sketch_of_start(symbols: [Char], i: Int) -> Sketch {
  if not 0 < i <= symbols.size { return Sketch { words: [0; words_in_sketch] } }
  sketch_of_start(symbols, i - 1).flipped(bit_for(last_window(symbols, i)))
}

// How many of the windows after these two still differ, if the same symbols follow both.
spec fn still_to_differ(a: u64, b: u64) -> Int {
  claim 0 <= result < symbols_in_window

  max(symbols_in_window - 1 - (a ^ b).trailing_zeros() / bits_per_symbol, 0)
}

proof fn differences_slide_out(a: u64, b: u64, symbol: Char) {
  claim if slid(a, symbol) == slid(b, symbol) {
    still_to_differ(slid(a, symbol), slid(b, symbol)) == 0
  } else {
    still_to_differ(slid(a, symbol), slid(b, symbol)) < still_to_differ(a, b)
  }
}

// How many bits differ in the first `size` words.
spec fn bits_apart_in(a: Sketch, b: Sketch, size: Int) -> Int {
  claim 0 <= result <= 64 * max(size, 0)

  if not 0 < size <= words_in_sketch { return 0 }
  bits_apart_in(a, b, size - 1) + (a.words[size - 1] ^ b.words[size - 1]).count_ones()
}

proof fn a_flip_in_a_word(a: u64, b: u64, at: Int) {
  require 0 <= at < 64

  spec bit = u64(1) << at

  claim ((a ^ bit) ^ b).count_ones() <= (a ^ b).count_ones() + 1 by bits
  claim (a ^ (b ^ bit)).count_ones() <= (a ^ b).count_ones() + 1 by bits
  claim (a ^ bit) ^ (b ^ bit) == a ^ b by bits
}

proof fn a_flip_is_one_bit(a: Sketch, b: Sketch, bit: Bit, size: Int) {
  require 0 <= size <= words_in_sketch

  spec before = bits_apart_in(a, b, size)

  claim bits_apart_in(a.flipped(bit), b, size) <= before + Int(bit / 64 < size)
  claim bits_apart_in(a, b.flipped(bit), size) <= before + Int(bit / 64 < size)
  claim bits_apart_in(a.flipped(bit), b.flipped(bit), size) == before

  if size > 0 {
    a_flip_is_one_bit(a, b, bit, size - 1)
    a_flip_in_a_word(a.words[size - 1], b.words[size - 1], bit % 64)
  }
}

// Each edit pays for the bits that it flips at once, and for those of the windows that it's still
// to be in.
proof fn edits_flip_few_bits(a: [Char], b: [Char], i: Int, j: Int) {
  require 0 <= i <= a.size, 0 <= j <= b.size
  decreases i + j
  claim bits_apart_in(sketch_of_start(a, i), sketch_of_start(b, j), words_in_sketch)
      + 2 * still_to_differ(last_window(a, i), last_window(b, j))
    <= bits_per_edit * distance.edits(a, b, i, j)

  spec (from_a, from_b) = (bit_for(last_window(a, i)), bit_for(last_window(b, j)))
  if i > 0 {
    edits_flip_few_bits(a, b, i - 1, j)
    a_flip_is_one_bit(sketch_of_start(a, i - 1), sketch_of_start(b, j), from_a, words_in_sketch)
  }

  if j > 0 {
    edits_flip_few_bits(a, b, i, j - 1)
    a_flip_is_one_bit(sketch_of_start(a, i), sketch_of_start(b, j - 1), from_b, words_in_sketch)
  }

  if i > 0 and j > 0 {
    edits_flip_few_bits(a, b, i - 1, j - 1)
    a_flip_is_one_bit(sketch_of_start(a, i - 1), sketch_of_start(b, j - 1), from_a, words_in_sketch)
    differences_slide_out(last_window(a, i - 1), last_window(b, j - 1), a[i - 1])
  }
}
