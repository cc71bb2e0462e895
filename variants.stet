// What's known about each sequence that was read.

import ./neighbors { Index }
import ./readings { Count }

pub data Variant {
  sequence: Text,
  // How many times it was read.
  count: Count,
  // An original's own count plus those of the variants that it absorbed, and 0 for the others.
  corrected: Count,
  // The position of the original that absorbed it, or none if it's an original itself.
  parent: Size?,
  // How many copies misreadings of commoner originals would explain. It's only 0 if they couldn't
  // make any, and an amount that's too small for an F64 is given as the smallest one.
  expected: F64,
  // The chance that errors which made one copy would make at least `count`. It's 0 if they
  // couldn't make any.
  p_value: F64,
}

pub fn Variant.is_original(self) -> Bool { @parent is none }

// An index of the originals among the first `passed` variants, by their positions.
pub type CommonerOriginals { pub readonly index: Index, passed: Size }

pub fn CommonerOriginals.new() -> CommonerOriginals {
  CommonerOriginals { index: Index(), passed: 0 }
}

// Originals wait until something rarer comes along, so the many that were read once are never
// added.
pub fn CommonerOriginals.add_those_above(edit self, count: Count, variants: [Variant]) {
  while variants.get(@passed) is some(variant) and variant.count > count {
    if variant.is_original() { @index.add(variant.sequence.char_list(), @passed) }
    @passed += 1
  }
}
