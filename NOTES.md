# Notes

## Open questions
- **Can a variant that was read only once be promoted?** Here it can't. Some misreading always turns up once, however unlikely that very one was, so a variant is judged by how often it was repeated. A single reading stands alone only if no commoner original could have been misread as it.
- **Should a suspected splice lose its count?** Here it's only reported. It stays an original, since taking it out would break the total, and it has two parents to choose from.
- **Does "more abundant" go by input counts or corrected ones?** Here by input counts, everywhere.

## What must always hold
1. No reading is lost or made up: the corrected counts add up exactly to the input counts.
2. A variant's readings go to its parent and nowhere else.
3. A variant is absorbed only by an original that was read more often than it was.
4. A variant is never further from its parent than the distance limit, so a chain of small errors can't join distant values.
5. The order of the input never changes the outcome.
6. A variant that errors can't explain stands alone, and one that they can explain is folded.
7. A suspected splice really is the start of one commoner original and the end of another.
