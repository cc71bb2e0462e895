// What several modules' tests share. Nothing here calls the package's code.

// Returns every sequence of up to `longest` symbols from the alphabet.
pub fn all_sequences(alphabet: Str, longest: Size) -> List<Text> {
  if longest == 0 { return [""] }
  var all: List<Text> = [""]
  for rest in all_sequences(alphabet, longest - 1) {
    for symbol in alphabet.chars { all.push("{symbol}{rest}") }
  }

  all
}

// Edit distance by the textbook's whole table.
pub fn plain_distance(a: [Char], b: [Char]) -> Int {
  var above = List.filled_by(b.size + 1, j => Int(j))
  for i, from_a in a {
    var row: List<Int> = [i + 1]
    for j, from_b in b {
      row.push(min(above[j] + Int(from_a != from_b), min(above[j + 1], row[j]) + 1))
    }

    above = row
  }

  above[b.size]
}
