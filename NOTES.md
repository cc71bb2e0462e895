# Notes

## Open questions
None.

## What must always hold
1. No reading is lost or made up: the corrected counts add up exactly to the input counts.
2. A variant's readings go to its parent and nowhere else.
3. A variant is absorbed only by an original that was read more often than it was.
4. A variant is never further from its parent than the distance limit, so a chain of small errors can't join distant values.
5. The order of the input never changes the outcome.
6. A variant that errors can't explain stands alone, and one that they can explain is folded, unless rule 7 keeps it.
7. No variant is absorbed whose `expected` is below `min_expected`. At the default of 0, that keeps none.
8. A suspected splice really is the start of one commoner original and the end of another.
9. No input makes the package panic or run forever.

## Other rules
- A symbol is a Unicode code point. Case and accents count, and nothing is normalized.
- A sequence whose counts add up to 0 is left out of the outcome. The empty sequence is one like any other.
- `alphabet_size` only sets the odds. Input that has more symbols than that isn't refused.
- "More abundant" and "commoner" go by input counts everywhere, and never by corrected ones.
- Variants that are equally common never absorb each other, and are listed in the order of their text.
- A parent ties with the best if it falls short by no more than 1 part in 10^11, since equal odds can round differently. Of parents that tie, the one that's listed first wins.
- Only the variant's own scores count, and only for changed symbols.
- A variant's confidence in a symbol is the mean of its rows' scores, weighted by their counts. A row with no scores counts as having the score of `error_rate`, so if that's 0, none of the variant's symbols can have been changed.
- A mean score that's worse than a guess counts as a guess.
- A variant that no error could have made stands alone, even if `significance` is 0.
- `min_expected` is compared with the `expected` that the outcome reports, which adds up every commoner original's share. If the two are equal, it isn't below.
- A variant that `min_expected` keeps is an original like any other, and its `expected` and `p_value` are worked out in the same way.
- Odds never round to 0. Expected copies that are too few for an F64 are reported as the smallest F64, and too many as infinity. The parent is still chosen by the true amounts.
- A promoted variant keeps all of its readings, including the few that errors would explain.
- A splice's sources are the commoner originals that share its longest start and its longest end, or the first listed of those that tie. It isn't a splice if they're the same one, or if either has the whole of it. Both parts have to match exactly. Its cut is the earliest that leaves both parts long enough.
- A splice with a part that chance could have matched isn't reported, unless the caller sets `min_splice_part`.
- A suspected splice is only reported. It stays an original, and keeps its count.
- A variant that was absorbed is never reported as a splice, or as the source of one.
- If several rows have a problem, the same one is reported for every order of the input.
