// Cases of which originals are reported as splices, with which sources and cut.

import denoise { Options, Reading, fold }
import ./cases { digits, dna, folded, knowing, rows, spliced }

test "a splice is reported, and keeps its count" {
  counts = [("AAAAAAAA", 900), ("TTTTTTTT", 700), ("AAAAATTT", 20)]
  expect spliced(counts) == "AAAAA|TTT=AAAAAAAA+TTTTTTTT"
  expect folded(counts) == "AAAAAAAA=900 TTTTTTTT=700 AAAAATTT=20"
}

test "a splice's sources can differ in size, and agree around the join" {
  expect spliced([("AAACGCAAAAA", 90), ("TTTTTCGCTTT", 70), ("AAACGCTTT", 1)])
    == "AAA|CGCTTT=AAACGCAAAAA+TTTTTCGCTTT"
}

test "both of a splice's sources have to be commoner" {
  expect spliced([("AAAAAAAA", 900), ("TTTTTTTT", 20), ("AAAATTTT", 20)]) == ""
  expect spliced([("AAAAAAAA", 20), ("TTTTTTTT", 900), ("AAAATTTT", 20)]) == ""
}

test "a splice's source may itself be a splice" {
  sources = [("AAAAAAAAAAAA", 100), ("CCCCCCCCCCCC", 90), ("GGGGGGGGGGGG", 80)]
  expect spliced(sources + [("AAAACCCCCCCC", 30), ("AAAACCCCGGGG", 20)], dna(0.003))
    == "AAAA|CCCCCCCC=AAAAAAAAAAAA+CCCCCCCCCCCC AAAACCCC|GGGG=AAAACCCCCCCC+GGGGGGGGGGGG"
}

test "one original with a piece missing isn't a splice" {
  expect spliced([("ACGTAAAAAATGCA", 900), ("ACGTTGCA", 9)]) == ""
  expect spliced([("ACGTTGCAAAAA", 900), ("GGGGTGCA", 800), ("ACGTTGCA", 9)]) == ""
}

test "a variant that was absorbed is neither a splice nor a source" {
  expect spliced([("AAAAAAAA", 900), ("GGGGGAAT", 700), ("AAAAAAAT", 2)]) == ""
  expect spliced([("AAAAAAAA", 900), ("TTTTTTTT", 900), ("TTTTTTTG", 3), ("AAAATTTG", 2)]) == ""
}

test "a variant that min_expected keeps can be a splice" {
  counts = [("AAAA", 6), ("CCCC", 6), ("AACC", 1)]
  options = Options { ..dna(0.002), min_splice_part: 2 }
  expect folded(counts, options) == "AAAA=7 CCCC=6 AACC>AAAA" and spliced(counts, options) == ""

  keeping = Options { ..options, min_expected: 0.0001 }
  expect folded(counts, keeping) == "AAAA=6 CCCC=6 AACC=1"
  expect spliced(counts, keeping) == "AA|CC=AAAA+CCCC"
}

test "a variant that min_expected keeps can be the source of a splice" {
  counts = [("AAAAAA", 6), ("CCCCCC", 6), ("GGAAAA", 2), ("GGACCC", 1)]
  options = Options { ..dna(0.002), min_splice_part: 3 }
  expect spliced(counts, options) == ""
  expect spliced(counts, Options { ..options, min_expected: 0.0001 }) == "GGA|CCC=GGAAAA+CCCCCC"
}

test "a known value can be the source of a splice, but is never reported as one" {
  counts = [("11111111", 100), ("22222222", 90), ("11112222", 5)]
  sources = knowing(["11111111", "22222222"], digits(0.009))
  expect folded(counts, sources) == "11111111=100 22222222=90 11112222=5"
  expect spliced(counts, sources) == "1111|2222=11111111+22222222"
  expect spliced(counts, knowing(["11111111", "22222222", "11112222"], digits(0.009))) == ""
}

test "a part that chance could match is too short, unless the caller says otherwise" {
  counts = [("AAAAAAAA", 900), ("TTTTTTTT", 700), ("AAAAAATT", 20)]
  expect spliced(counts) == ""
  expect spliced(counts, Options { ..dna(0.01), min_splice_part: 2 })
    == "AAAAAA|TT=AAAAAAAA+TTTTTTTT"
  expect spliced(counts, Options { ..dna(0.01), min_splice_part: Int.max_value() }) == ""
}

test "a part whose chance is exactly 1 in 20 is enough" {
  sources = [("1111", 100), ("2222", 100), ("3333", 100), ("4444", 100), ("5555", 100)]
  expect spliced(sources + [("1122", 50)], digits(0.001)) == "11|22=1111+2222"
}

test "a start and an end that every tag has don't make a splice" {
  // The rarest tag has one symbol in common with the first, and two with the second.
  expect spliced([("AAA", 900), ("CTT", 700), ("ATT", 500)]) == ""
  expect spliced([("GATCAAACAGG", 900), ("GATCCTTCAGG", 700), ("GATCATTCAGG", 500)]) == ""
}

test "a splice between fixed ends is found, and a size that the caller sets counts them" {
  counts = [("GCAAAAAAAACG", 900), ("GCTTTTTTTTCG", 700), ("GCAAAAATTTCG", 20)]
  expect spliced(counts) == "GCAAAAA|TTTCG=GCAAAAAAAACG+GCTTTTTTTTCG"
  expect spliced(counts, Options { ..dna(0.01), min_splice_part: 5 }) == spliced(counts)
  expect spliced(counts, Options { ..dna(0.01), min_splice_part: 6 }) == ""
}

test "a fixed middle doesn't make a splice, or hide one" {
  counts = [("1-2026-3", 100), ("4-2026-7", 90), ("1-2026-7", 80)]
  expect spliced(counts, digits(0.001)) == ""
  expect spliced(counts, Options { ..digits(0.001), min_splice_part: 1 })
    == "1|-2026-7=1-2026-3+4-2026-7"
  expect spliced([("12-2026-34", 100), ("56-2026-78", 90), ("12-2026-78", 80)], digits(0.001))
    == "12|-2026-78=12-2026-34+56-2026-78"
}

test "the units of ten lots aren't splices, wherever the year is written" {
  (before, between) = each(("", "-2026-"), ("2026-", "-"))
  var readings = List<Reading>()
  for lot in 1..=10 {
    for unit in 1..=100 {
      sequence = "{before}{lot.zero_pad(2)}{between}{unit.zero_pad(4)}"
      readings.push(Reading { sequence, count: 20 + (37 * lot + 11 * unit) % 181 })
    }
  }

  expect fold(readings, digits(0.001)).splices.size == 0
}

test "unrelated numbers aren't splices if the reader knows letters too, and a real one is found" {
  options = Options { error_rate: 0.001, alphabet_size: 36 }
  numbers: List<Text> = List.filled_by(2000, i => "SN{((1001 + i).pow(5) % 999_983).zero_pad(6)}")
  counts = List.filled_by(2000, i => (numbers[i][..], 20 + 37 * (1001 + i) % 181))
  expect fold(rows(counts), options).splices.size == 0

  longer = [("SN123456789012", 500), ("SN987654321098", 400), ("SN123456321098", 10)]
  expect spliced(counts + longer, options) == "SN123456|321098=SN123456789012+SN987654321098"
}

test "the cut is later if another original has some of the left part's symbols" {
  counts = [("AAACGCAAAAA", 90), ("TTTTTCGCTTT", 70), ("AAACGCTTT", 1)]
  options = dna(0.001)
  expect spliced(counts, options) == "AAA|CGCTTT=AAACGCAAAAA+TTTTTCGCTTT"
  expect spliced(counts + [("CAAGGGGGGGG", 80)], options) == "AAAC|GCTTT=AAACGCAAAAA+TTTTTCGCTTT"
}

test "another original only moves a splice's cut if it's commoner, whether or not it's known" {
  counts = [("AAACGCAAAAA", 90), ("TTTTTCGCTTT", 70), ("AAACGCTTT", 2)]
  (count, parts) = each((2, "AAA|CGCTTT"), (3, "AAAC|GCTTT"))
  options = each(dna(0.003), knowing(["CAAGGGGGGGG"], dna(0.003)))
  expect spliced(counts + [("CAAGGGGGGGG", count)], options) == "{parts}=AAACGCAAAAA+TTTTTCGCTTT"
}

test "a commoner variant only makes a part's symbols less rare if it stands alone" {
  counts = [("AAACGCAAAAA", 90), ("TTTTTCGCTTT", 70), ("AAACGCAAAAC", 3), ("AAACGCTTT", 2)]
  options = dna(0.03)
  expect folded(counts, options)
    == "AAACGCAAAAA=93 TTTTTCGCTTT=70 AAACGCAAAAC>AAACGCAAAAA AAACGCTTT=2"
  expect spliced(counts, options) == "AAA|CGCTTT=AAACGCAAAAA+TTTTTCGCTTT"

  keeping = knowing(["AAACGCAAAAC"], options)
  expect folded(counts, keeping) == "AAACGCAAAAA=90 TTTTTCGCTTT=70 AAACGCAAAAC=3 AAACGCTTT=2"
  expect spliced(counts, keeping) == ""
}
