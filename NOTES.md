# Notes

## Open questions
- **Can a variant that was read only once be promoted?** Here it can't. Some misreading always turns up once, however unlikely that very one was, so a variant is judged by how often it was repeated. A single reading stands alone only if no commoner original could have been misread as it. That loses real values where most are read once: of 10,000 four-digit serial numbers, one that was read twice absorbs 522 others, even at an `error_rate` of 1e-6. The alternative is an option that promotes a single reading whose `expected` is tiny, which would also keep some stray misreadings.
- **Whose scores should count?** Here only the variant's own, and only for changed symbols. Errors mostly have poor scores, so where scores vary widely, `expected` is far too high for a misreading, and too low for a real variant. A real variant with about as many copies as errors add to it can be folded, though it would be kept with no scores and the right `error_rate`. And a misreading can be promoted if only its original has the poor scores, or if its poor score is on an added symbol. The alternative is to go by the original's scores. That's exact if each reading has its own row, but promotes misreadings if a row has the mean scores of many.
- **Should a splice with a short part be reported?** Here it isn't, unless the caller sets `min_splice_part`, since chance could have matched that part. So short tags may get no suspects at all: none of 12 DNA symbols does, once it has more than 204 commoner originals. The alternative is to report more, along with false ones.
- **Should a suspected splice lose its count?** Here it's only reported. It stays an original, since taking it out would break the total, and it has two parents to choose from.
- **Does "more abundant" go by input counts or corrected ones?** Here by input counts, everywhere.
- **How close do two parents have to be to tie?** Equal odds can round differently, so here a parent ties with the best if it falls short by no more than 1 part in 10^11.

## What must always hold
1. No reading is lost or made up: the corrected counts add up exactly to the input counts.
2. A variant's readings go to its parent and nowhere else.
3. A variant is absorbed only by an original that was read more often than it was.
4. A variant is never further from its parent than the distance limit, so a chain of small errors can't join distant values.
5. The order of the input never changes the outcome.
6. A variant that errors can't explain stands alone, and one that they can explain is folded.
7. A suspected splice really is the start of one commoner original and the end of another.
8. No input makes the package panic or run forever.

## Other rules
- A symbol is a Unicode code point. Case and accents count, and nothing is normalized.
- A sequence whose counts add up to 0 is left out of the outcome. The empty sequence is one like any other.
- `alphabet_size` only sets the odds. Input that has more symbols than that isn't refused.
- Variants that are equally common never absorb each other, and are listed in the order of their text.
- Of parents that explain equally many copies, the one that's listed first wins.
- A variant's confidence in a symbol is the mean of its rows' scores, weighted by their counts. A row with no scores counts as having the score of `error_rate`, so if that's 0, none of the variant's symbols can have been changed.
- A mean score that's worse than a guess counts as a guess.
- A variant that no error could have made stands alone, even if `significance` is 0.
- Odds never round to 0. Expected copies that are too few for an F64 are reported as the smallest F64, and too many as infinity. The parent is still chosen by the true amounts.
- A promoted variant keeps all of its readings, including the few that errors would explain.
- A splice's sources are the commoner originals that share its longest start and its longest end, or the first listed of those that tie. It isn't a splice if they're the same one, or if either has the whole of it. Both parts have to match exactly. Its cut is the earliest that leaves both parts long enough.
- A variant that was absorbed is never reported as a splice, or as the source of one.
- If several rows have a problem, the same one is reported for every order of the input.
