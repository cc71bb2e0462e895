# Notes

## What must always hold
1. No reading is lost or made up: the corrected counts add up exactly to the input counts. A variant's readings all stay with it, or all go to its parent.
2. A variant is absorbed only by an original that was read more often than it was, and is within the distance limit. So a chain of small errors can't join distant values.
3. The order of the readings, of `pair_rates` and of `known_values` never changes an outcome or a learned list. Nor do repeats in `known_values`.
4. A variant stands alone if it's a known value, if no error could have made it, or if its `expected` is below `min_expected`. Any other is folded if errors can explain its count. If they can't, it goes to a commoner known value that errors could turn into it within the distance limit, and stands alone if there's none.
5. A suspected splice really is the start of one commoner original and the end of another, and is never a known value.
6. A true symbol with no listed pair is treated as if there were no list. For any other, whatever the scores, a change whose rate is 0 never happens. If its total is 0, no change does, even to a symbol that isn't listed for it.
7. Folding accepts every learned list. If learning settled, measuring the outcome that the list gives yields the same list.
8. No input makes the package panic or run forever.

## Other rules
### Input
- A symbol is a Unicode code point. Case and accents count, and nothing is normalized.
- A sequence whose counts add up to 0 is left out of the outcome. The empty sequence is one like any other.
- `alphabet_size` only sets the odds of errors and of chance matches. Input that has more symbols than that isn't refused.
- If there are several problems, the same one is reported for every order of the input. A problem with the readings comes first, then one with `pair_rates`, and then for learning an `error_rate` of 0, and too many symbols.

### Odds
- A variant's confidence in a symbol is the mean of its rows' scores, weighted by their counts. A row with no scores counts as having the score of the true symbol's chance of an error, so if that's 0, the symbol can't have been changed. That chance is `error_rate`, or for a symbol with listed pairs, its total capped at 0.5.
- A mean score that's worse than a guess counts as a guess, which is wrong all but 1 time in `alphabet_size`.
- A true symbol with n listed pairs has a total: their rates, plus max(0, `alphabet_size` − 1 − n) usual rates. The odds that it's changed to another are e × (the pair's rate / the total) / (1 − e), but at most 1, where e is the chance of an error at the variant's mean score.
- The odds of dropped and added symbols go by `indel_rate` and `error_rate`, and never by `pair_rates`.
- Odds never round to 0. Expected copies that are too few for an F64 are reported as the smallest F64, and too many as infinity. The parent is still chosen by the true amounts, but `min_expected` is compared with the figure that's reported.
- When only a known value can take a variant, ties are judged among the known values alone.

### Splices
- Only an original can be a splice, or the source of one.
- A splice's sources are the commoner originals that share its longest start and its longest end, or the first listed of those that tie. It isn't a splice if they're the same one, or if either has the whole of it. Its cut is the earliest that leaves both parts long enough.
- Unless the caller sets `min_splice_part`, a part has to be long enough by both of these measures. N is the number of commoner originals. Places count from the start for the left part and from the end for the right, and the start or end that both sources share is skipped.
  - By the alphabet: `alphabet_size` to the power of the number of its places is at least 20 × N.
  - By places: N times the product of its places' chances is at most 1/20, allowing 1 part in 10^11 for rounding. If m commoner originals besides the part's source have its symbol in a place, that place's chance is m / (N − 1). If none does, it's 1 over the larger of N and `alphabet_size`.

### Learning
- In each round, a pair's new rate is (wrong(a, b) + 1) / (seen(a) + 1 / guess):
  - wrong(a, b) adds up the counts of the absorbed variants that differ from their parent only in one a that was read as b.
  - seen(a) is the number of a's in each original times its input count, added up, plus wrong(a, b) for every b.
  - The guess is the pair's rate in the caller's own options, in every round. One above 0 is never learned as 0, however small it is.
- Learning takes at least two rounds, and can still settle in its 20th and last.
