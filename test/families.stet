// Checks that the close relatives of a long gene don't take much longer to fold than unrelated
// sequences do.

import denoise { Options, Reading }
import random
import ../bench/reader { random_sequence }
import ../bench/timing { is_about_as_fast }

const bases = "ACGT"
const amino_acids = "ACDEFGHIKLMNPQRSTVWY"
const gene_size = 1000

// A relative has several originals to be weighed against, and an unrelated sequence has none.
const allowed_slowdown = 25

// The symbols that sequences are made of, and whether they can be dropped and added.
data Kind { alphabet: Str, may_shift: Bool }

fn Kind.edited(self, sequence: Str, edit rng: random.Rng) -> Text {
  (dropped, added) = if @may_shift { [(1, 1), (1, 0), (0, 1)][rng.below(3)] } else { (1, 1) }
  loop {
    at = rng.below(sequence.size)
    edited =
      "{sequence[..at]}{random_sequence(@alphabet, added, edit rng)}{sequence[at + dropped..]}"
    if edited != sequence { return edited }
  }
}

fn single_changes(gene: Str) -> List<Text> {
  var changes = List<Text>()
  for at in 0..gene.size {
    for base in bases.bytes {
      if base != gene[at] { changes.push("{gene[..at]}{Char(base)}{gene[at + 1..]}") }
    }
  }

  changes
}

// Returns the gene, its relatives, and a few misreadings of each of those.
fn Kind.family(self, gene: Str, relatives: [Text], edit rng: random.Rng) -> List<Reading> {
  var readings: List<Reading> = [Reading { sequence: gene, count: 1000 }]
  for relative in relatives {
    readings.push(Reading { sequence: relative, count: 100 })
    for _ in 0..3 {
      readings.push(Reading { sequence: @edited(relative, edit rng) })
    }
  }

  readings
}

fn Kind.is_folded_quickly(self, readings: [Reading], edit rng: random.Rng) -> Bool {
  indel_rate = if @may_shift { 0.0001 } else { 0.0 }
  options = Options { error_rate: 0.001, alphabet_size: @alphabet.size, indel_rate }
  real = Set.of(readings.filter(row => row.count > 1).map(row => row.sequence))
  unrelated = readings.map(row => Reading {
    ..row,
    sequence: random_sequence(@alphabet, gene_size, edit rng),
  })

  is_about_as_fast(readings, unrelated, options, allowed_slowdown, outcome => {
    Set.of(outcome.corrected_counts().keys()) == real
  })
}

fn main() -> u8 {
  var rng = random.new(1), code: u8 = 0
  for may_shift in [false, true] {
    dna = Kind { alphabet: bases, may_shift }
    gene = random_sequence(dna.alphabet, gene_size, edit rng)
    if not dna.is_folded_quickly(dna.family(gene, single_changes(gene), edit rng), edit rng) {
      Log.line("too slow: every single change of a gene, with shifts: {may_shift}")
      code = 1
    }

    protein = Kind { alphabet: amino_acids, may_shift }
    var readings = List<Reading>()
    for _ in 0..2 {
      ancestor = random_sequence(protein.alphabet, gene_size, edit rng)
      relatives = Set.of(List.filled_by(2500, _ => protein.edited(ancestor, edit rng))).keys()
      readings.append(protein.family(ancestor, relatives, edit rng))
    }

    if not protein.is_folded_quickly(readings, edit rng) {
      Log.line("too slow: random relatives of two proteins, with shifts: {may_shift}")
      code = 1
    }
  }

  code
}
