import random

const alphabet = ['A', 'C', 'G', 'Ж']

fn random_symbols(size: Int, edit rng: random.Rng) -> List<Char> {
  List.filled_by(size, _ => alphabet[rng.below(alphabet.size)])
}

test "a sequence may be near whatever a few edits make of it" (seed: u64) {
  var rng = random.new(seed)
  original = random_symbols(rng.between(5, 200), edit rng)
  var edited = copy original
  for edits in 0..5 {
    expect Sketch(original).may_be_near(Sketch(edited), edits)
    at = rng.below(edited.size)
    if rng.chance(0.7) { _ = edited.remove(at) }
    if rng.chance(0.7) { edited.insert(at, alphabet[rng.below(alphabet.size)]) }
  }
}

test "a gene's relatives are told apart when they're just one edit too far" {
  var rng = random.new(1)
  gene = random_symbols(1000, edit rng)
  var query = copy gene
  query[300] = 'N'
  _ = query.remove(700)
  sketch = Sketch(query)

  var passed = 0
  for at in 0..gene.size {
    var relative = copy gene
    relative[at] = 'T'
    passed += Int(Sketch(relative).may_be_near(sketch, 2))
  }

  // Edits that share a window flip fewer bits, so a few do get through.
  expect 0 < passed < 30
}
