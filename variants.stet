// What's known about each sequence that was read.

import ./neighbors { Index }
import ./readings { Count }

pub data Variant {
  sequence: Text,
  // How many times it was read.
  count: Count,
  // An original's own count plus those of the variants that it absorbed, and 0 for the others.
  corrected: Count,
  // The position of the original that absorbed it, or none if it's an original itself.
  parent: Size?,
  // How many copies misreadings of commoner originals would explain. It's only 0 if they couldn't
  // make any, and an amount that's too small for an F64 is given as the smallest one.
  expected: F64,
  // The chance that errors which made one copy would make at least `count`. It's 0 if they
  // couldn't make any.
  p_value: F64,
}

pub fn Variant.is_original(self) -> Bool { @parent is none }

pub spec fn are_distinct(variants: [Variant]) -> Bool {
  every j in 0..variants.size {
    every i in 0..j { variants[i].sequence != variants[j].sequence }
  }
}

// Whether the commonest come first, and those that tie are in the order of their text.
pub spec fn are_in_order(variants: [Variant]) -> Bool {
  every j in 0..variants.size {
    every i in 0..j {
      variants[i].count > variants[j].count
        or variants[i].count == variants[j].count and variants[i].sequence < variants[j].sequence
    }
  }
}

// An index of the originals among the first `passed` variants, by their positions.
pub type CommonerOriginals { pub readonly index: Index, pub readonly passed: Size }
  claim @index.has_ids_below(@passed)

// Whether no original that has been passed is missing from the index.
pub spec fn CommonerOriginals.is_complete(self, variants: [Variant]) -> Bool {
  @passed <= variants.size and every at in 0..@passed {
    if variants[at].parent is none { @index.has(variants[at].sequence.char_list(), at) }
  }
}

pub fn CommonerOriginals.new() -> CommonerOriginals {
  claim result.passed == 0

  CommonerOriginals { index: Index(), passed: 0 }
}

// Originals wait until something rarer comes along, so the many that were read once are never
// added.
pub fn CommonerOriginals.add_those_above(edit self, count: Count, variants: [Variant]) {
  proved require are_distinct(variants) and @is_complete(variants)
  claim @is_complete(variants) and (@passed == variants.size or variants[@passed].count <= count)

  while variants.get(@passed) is some(variant) and variant.count > count {
    if variant.is_original() {
      prove every at in 0..@passed {
        variants[at].sequence.char_list() != variant.sequence.char_list()
      } by {
        symbols_tell_apart(variants[at].sequence, variant.sequence)
      }

      @index.add(variant.sequence.char_list(), @passed)
    }

    @passed += 1
  }
}

proof fn symbols_tell_apart(a: Str, b: Str) {
  require a != b, max(a.size, b.size) <= Size.max_items()
  claim a.char_list() != b.char_list()

  utf8_back(a, b)
}
