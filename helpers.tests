// What several modules' tests share. Nothing here calls the package's code.

// Returns every sequence of up to `longest` symbols from the alphabet.
pub fn all_sequences(alphabet: Str, longest: Size) -> List<Text> {
  if longest == 0 { return [""] }
  var all: List<Text> = [""]
  for rest in all_sequences(alphabet, longest - 1) {
    for symbol in alphabet.chars { all.push("{symbol}{rest}") }
  }

  all
}

// Edit distance by the textbook's whole table.
pub fn plain_distance(a: [Char], b: [Char]) -> Int {
  var above = List.filled_by(b.size + 1, j => Int(j))
  for i, from_a in a {
    var row: List<Int> = [i + 1]
    for j, from_b in b {
      row.push(min(above[j] + Int(from_a != from_b), min(above[j + 1], row[j]) + 1))
    }

    above = row
  }

  above[b.size]
}

// The odds of each kind of error. For each symbol that was read, `change` has the odds from each
// true symbol.
pub data PlainOdds { change: List<Map<Char, F64>>, drop: F64, add: F64 }

// Adds up the odds of every way to read `original` as `read` with at most `errors` errors, by
// trying each thing that could have happened to the last symbol.
pub fn plain_odds(original: [Char], read: [Char], errors: Int, odds: PlainOdds) -> F64 {
  if errors < 0 { return 0.0 }
  if original.is_empty() and read.is_empty() { return 1.0 }
  i = original.size - 1
  j = read.size - 1
  var sum = 0.0
  if i >= 0 {
    sum += odds.drop * plain_odds(original[..i], read, errors - 1, odds)
  }

  if j >= 0 {
    sum += odds.add * plain_odds(original, read[..j], errors - 1, odds)
  }

  if i >= 0 and j >= 0 {
    sum += if original[i] == read[j] {
      plain_odds(original[..i], read[..j], errors, odds)
    } else {
      odds.change[j][original[i]] * plain_odds(original[..i], read[..j], errors - 1, odds)
    }
  }

  sum
}

pub fn is_close(found: F64, exact: F64, share: F64 = 1e-11) -> Bool {
  found.is_near(exact, exact * share)
}
