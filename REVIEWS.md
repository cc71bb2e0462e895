# Reviews

## 2027-01-09, of commit 3f5628c
**What was tried,** all through a built caller that isn't committed:
- 10,000 random inputs, against a separate model that follows NOTES.md in 30-digit arithmetic. They mixed known values, pair rates, scores, dropped and added symbols, ties, odd Unicode and extreme options. Every outcome, splice and learned list agreed.
- Simulated readers with known answers: DNA tags, UUIDs, plates and consecutive serial numbers, with fixed starts, middles and ends, and up to 880,000 variants.
- A million variants that tie, a million rows of one sequence, a sequence of a million symbols, and counts near the largest Int.
- The gaps that README.md and NOTES.md name in how variants are judged, and a first guess that's too low or too high.

No count or parent broke a rule, and nothing panicked.

### Bug: a fixed middle makes unrelated serial numbers into splices
The options are `error_rate` 0.001 and `alphabet_size` 10, and the rest are defaults.
- **Input:** `1-2026-3` read 100 times, `4-2026-7` 90 times and `1-2026-7` 80 times.
- **Right answer:** no splice. NOTES.md says that "a splice with a part that chance could have matched isn't reported", and README.md puts that chance at 1 in 20. Every value has `-2026-`, so each part rests on one digit, which matches one of two originals 1 time in 5. Written as `2026-1-3`, `2026-4-7` and `2026-1-7`, the same values give no splice.
- **What it did:** it reported `1-2026-7` as a splice of the other two, cut after 2 symbols.

It's the same at a real size. These have 1,000 serial numbers each, with no misreadings and no splices:

| Serial numbers | Reported with `-2026-` in the middle | With `2026-` at the start |
|-|-|-|
| Lots 01 to 10 and units 0001 to 0100, as in `03-2026-0042`, each read 20 + (37 × lot + 11 × unit) mod 181 times | 900 | 12 |
| Two random parts of 3 digits, as in `481-2026-907`, each read 20 to 200 times | 164 | 0 |

Counts aren't changed. But README.md tells callers to take splices out themselves if they don't want them, and one who did would lose those real values.

### For the owner to decide
These follow the written rules, but could hurt a user. `error_rate` is 0.009 and `alphabet_size` is 10, unless it says otherwise.
1. **A known value doesn't take a variant that was read as often.** This is the open question in NOTES.md. With 8000 known and read 40 times, 3000 goes to it at 39 readings, but stands alone at 40. So a value that was never issued can be in `corrected_counts()`.
2. **A value that's missing from `known_values` is folded, however strong the evidence.** With 8000 known and read 1,000 times, 8033 read 999 times goes to it, with `expected` 0.001. Only the variant's `p_value` shows it, and neither map does.
3. **A pair's rate of 0 doesn't protect a value if there's any `indel_rate`.** With 8000 known and read 100 times, and 8→3 at 0, 3000 read 40 times stands alone. At an `indel_rate` of 0.000001 it's absorbed, as a drop and an addition, with `expected` 2e-11.
4. **By default, a single reading is folded however unlikely the error.** At an `error_rate` of 1e-9, 8033 read once goes to 8000 read twice, with `expected` 2e-20. Of 297,000 random tags of 12 DNA symbols, read 1 to 8 times each at 0.003, 90,000 were lost.
5. **Giving scores can lose a real variant, or keep a misreading.** These have an `error_rate` of 0.001, 4 symbols, and scores of 40 except as given.
   - ACGTACGT is read 10,000 times, and ACGTACGA 150 times with a last score of 10. It's absorbed, but stands alone with no scores.
   - ACGTACGT is read 1,000 times with a last score of 10, and ACGTACGA 30 times. It's promoted.
   - ACGTACGT is read 1,000 times, and ACGTACGTA 30 times with a last score of 2. At an `indel_rate` of 0.001, it's promoted.
6. **Learning can settle on a rate that's far too low.** With 8000 read 10,000 times and 3000 400 times, it learns 8→3 as 0.00009, where the readings suggest 0.04, and `has_settled` is true.
7. **Short tags never show splices in a large run.** Among 4 symbols, AAAAAATTTTTT is reported as a splice of AAAAAACCCCCC and GGGGGGTTTTTT with 204 commoner originals, and not with 205.
8. **Some inputs take minutes.** With an `indel_rate` and a `max_distance` of a million, one pair of 1,600 symbols took 80 s. README.md warns of that, but not of large alphabets: 300,000 variants of 6 symbols took 10 s with 36 different symbols, 47 s with 500, and 137 s with 5,000.
