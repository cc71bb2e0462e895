import ./helpers { PlainOdds, all_sequences, is_close, plain_odds }
import ./pairs { Rates }
import ./readings { Reading, Tally }

test "the odds of a misreading agree with trying every way to misread" {
  max_distance = each(0, 1, 2, 3, Int.max_value())
  indel_rate = each(0.0, 0.2)
  options = Options { error_rate: 0.1, alphabet_size: 2, indel_rate, max_distance }
  rates = Rates(options)
  for original in all_sequences("AB", 4) {
    for read in all_sequences("AB", 4) {
      change = List.filled_by(read.size, at => 0.1 + 0.1 * F64(at))
      from_either = change.map(odds => Map.of_pairs([('A', odds), ('B', odds)]))
      kinds = PlainOdds {
        change: from_either,
        drop: indel_rate / (0.8 * 0.9),
        add: indel_rate / 2.0,
      }

      rows = [Reading { sequence: read }]
      unscored = Suspect(Tally { sequence: read, count: 1, rows }, rates, options)
      suspect = Suspect { ..unscored, change_odds: change.map(odds => Wide.of(odds)) }
      expected = plain_odds(original.char_list(), read.char_list(), max_distance, kinds)
      expect is_close(odds(original.char_list(), suspect, max_distance).to_float(), expected)
    }
  }
}
