# Notes

## What must always hold
1. No reading is lost or made up: the corrected counts add up exactly to the input counts.
2. A variant's readings go to its parent and nowhere else.
3. A variant is absorbed only by an original that was read more often than it was.
4. A variant is never further from its parent than the distance limit, so a chain of small errors can't join distant values.
5. The order of the readings, of `pair_rates` and of `known_values` never changes an outcome or a learned list. Nor do repeats in `known_values`.
6. A variant that errors can explain is folded, unless rule 7 or 12 keeps it. One that they can't explain stands alone, unless rule 13 folds it.
7. No variant is absorbed whose `expected` is below `min_expected`. At the default of 0, that keeps none.
8. A suspected splice really is the start of one commoner original and the end of another.
9. No input makes the package panic or run forever.
10. A true symbol with no listed pair is treated as if there were no list. For any other, a change whose rate is 0 never happens, whatever the scores.
11. Folding accepts every learned list. If learning settled, measuring the outcome that the list gives yields the same list.
12. A known value that was read is an original, keeps all of its readings, and is never reported as a splice.
13. Any other variant that would stand alone goes to a commoner known value instead, whatever its p-value, if errors could turn that value into it within the distance limit, unless rule 7 keeps it.
14. A true symbol that has listed pairs and a total of 0 is never changed, whatever the scores, even to a symbol that isn't listed for it.

## Other rules
- A symbol is a Unicode code point. Case and accents count, and nothing is normalized.
- A sequence whose counts add up to 0 is left out of the outcome. The empty sequence is one like any other.
- `alphabet_size` only sets the odds of errors and of chance matches. Input that has more symbols than that isn't refused.
- "More abundant" and "commoner" go by input counts everywhere, and never by corrected ones.
- Variants that are equally common never absorb each other, and are listed in the order of their text.
- A parent ties with the best if it falls short by no more than 1 part in 10^11, since equal odds can round differently. Of parents that tie, the one that's listed first wins.
- Only the variant's own scores count, and only for changed symbols.
- A variant's confidence in a symbol is the mean of its rows' scores, weighted by their counts. A row with no scores counts as having the score of the true symbol's chance of an error, so if that's 0, the symbol can't have been changed. That chance is `error_rate`, or for a symbol with listed pairs, its total capped at 0.5.
- A mean score that's worse than a guess counts as a guess, which is wrong all but 1 time in `alphabet_size`.
- A pair that isn't in `pair_rates` has the usual rate, `error_rate` / (`alphabet_size` − 1). A true symbol with n listed pairs has a total: their rates, plus max(0, `alphabet_size` − 1 − n) usual rates.
- The odds that such a symbol is changed to another are e × (the pair's rate / the total) / (1 − e), but at most 1, where e is the chance of an error at the variant's mean score.
- The odds of dropped and added symbols go by `indel_rate` and `error_rate`, and never by `pair_rates`.
- A variant that no error could have made stands alone, even if `significance` is 0.
- `min_expected` is compared with the `expected` that the outcome reports, which adds up every commoner original's share. If the two are equal, it isn't below.
- A variant that `min_expected` keeps is an original like any other, and its `expected` and `p_value` are worked out in the same way.
- Known values match exactly. One that wasn't read plays no part, and stays out of the outcome.
- If several known values could take a variant by rule 13, it goes to the one with the highest count times odds. Ties are judged among those alone.
- A variant that isn't known, and whose p-value isn't below `significance`, gets its parent from all the commoner originals, with no preference for known ones.
- `expected` and `p_value` are worked out in the same way for every variant, known or not. A known value can be the source of a splice.
- Odds never round to 0. Expected copies that are too few for an F64 are reported as the smallest F64, and too many as infinity. The parent is still chosen by the true amounts.
- A promoted variant keeps all of its readings, including the few that errors would explain.
- A splice's sources are the commoner originals that share its longest start and its longest end, or the first listed of those that tie. It isn't a splice if they're the same one, or if either has the whole of it. Both parts have to match exactly. Its cut is the earliest that leaves both parts long enough.
- Unless the caller sets `min_splice_part`, a part is long enough if chance would match it at most 1 time in 20, by both of these measures. N is the number of commoner originals. Places count from the start for the left part and from the end for the right, and the start or end that both sources share is skipped.
  - `alphabet_size` to the power of the number of its places is at least 20 × N.
  - N times the product of its places' chances is at most 1/20, allowing 1 part in 10^11 for rounding. If m commoner originals besides the part's source have its symbol in a place, that place's chance is m / (N − 1). If none does, it's 1 over the larger of N and `alphabet_size`.
- A suspected splice is only reported. It stays an original, and keeps its count.
- A variant that was absorbed is never reported as a splice, or as the source of one.
- Each round of learning folds the readings with the known values and the latest list, at first the caller's, and measures a new one. A pair's new rate is (wrong(a, b) + 1) / (seen(a) + 1 / guess):
  - wrong(a, b) adds up the counts of the absorbed variants that differ from their parent only in one a that was read as b.
  - seen(a) is the number of a's in each original times its input count, added up, plus wrong(a, b) for every b.
  - The guess is the pair's rate in the caller's own options, in every round. A guess of 0 stays 0, and no other is learned as 0, however small it is.
- Learning settles when a round gives every variant the same parent, or none, as the round before. So it takes at least two rounds, and can still settle in its 20th and last.
- If there are several problems, the same one is reported for every order of the input. A problem with the readings comes first, then one with `pair_rates`, and then for learning an `error_rate` of 0, and too many symbols.
