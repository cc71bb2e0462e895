# Reviews

## 2027-01-09, of commit 3f5628c
**What was tried,** all through a built caller that isn't committed:
- 10,000 random inputs, against a separate model that follows NOTES.md in 30-digit arithmetic. They mixed known values, pair rates, scores, dropped and added symbols, ties, odd Unicode and extreme options. Every outcome, splice and learned list agreed.
- Simulated readers with known answers: DNA tags, UUIDs, plates and consecutive serial numbers, with fixed starts, middles and ends, and up to 880,000 variants.
- A million variants that tie, a million rows of one sequence, a sequence of a million symbols, and counts near the largest Int.
- The gaps that README.md and NOTES.md name in how variants are judged, and a first guess that's too low or too high.

No count or parent broke a rule, and nothing panicked.

### Bug: a fixed middle makes unrelated serial numbers into splices
The options are `error_rate` 0.001 and `alphabet_size` 10, and the rest are defaults.
- **Input:** `1-2026-3` read 100 times, `4-2026-7` 90 times and `1-2026-7` 80 times.
- **Right answer:** no splice. NOTES.md says that "a splice with a part that chance could have matched isn't reported", and README.md puts that chance at 1 in 20. Every value has `-2026-`, so each part rests on one digit, which matches one of two originals 1 time in 5. Written as `2026-1-3`, `2026-4-7` and `2026-1-7`, the same values give no splice.
- **What it did:** it reported `1-2026-7` as a splice of the other two, cut after 2 symbols.

It's the same at a real size. These have 1,000 serial numbers each, with no misreadings and no splices:

| Serial numbers | Reported with `-2026-` in the middle | With `2026-` at the start |
|-|-|-|
| Lots 01 to 10 and units 0001 to 0100, as in `03-2026-0042`, each read 20 + (37 × lot + 11 × unit) mod 181 times | 900 | 12 |
| Two random parts of 3 digits, as in `481-2026-907`, each read 20 to 200 times | 164 | 0 |

Counts aren't changed. But README.md tells callers to take splices out themselves if they don't want them, and one who did would lose those real values.

### For the owner to decide
These follow the written rules, but could hurt a user. `error_rate` is 0.009 and `alphabet_size` is 10, unless it says otherwise.
1. **A known value doesn't take a variant that was read as often.** This is the open question in NOTES.md. With 8000 known and read 40 times, 3000 goes to it at 39 readings, but stands alone at 40. So a value that was never issued can be in `corrected_counts()`.
2. **A value that's missing from `known_values` is folded, however strong the evidence.** With 8000 known and read 1,000 times, 8033 read 999 times goes to it, with `expected` 0.001. Only the variant's `p_value` shows it, and neither map does.
3. **A pair's rate of 0 doesn't protect a value if there's any `indel_rate`.** With 8000 known and read 100 times, and 8→3 at 0, 3000 read 40 times stands alone. At an `indel_rate` of 0.000001 it's absorbed, as a drop and an addition, with `expected` 2e-11.
4. **By default, a single reading is folded however unlikely the error.** At an `error_rate` of 1e-9, 8033 read once goes to 8000 read twice, with `expected` 2e-20. Of 297,000 random tags of 12 DNA symbols, read 1 to 8 times each at 0.003, 90,000 were lost.
5. **Giving scores can lose a real variant, or keep a misreading.** These have an `error_rate` of 0.001, 4 symbols, and scores of 40 except as given.
   - ACGTACGT is read 10,000 times, and ACGTACGA 150 times with a last score of 10. It's absorbed, but stands alone with no scores.
   - ACGTACGT is read 1,000 times with a last score of 10, and ACGTACGA 30 times. It's promoted.
   - ACGTACGT is read 1,000 times, and ACGTACGTA 30 times with a last score of 2. At an `indel_rate` of 0.001, it's promoted.
6. **Learning can settle on a rate that's far too low.** With 8000 read 10,000 times and 3000 400 times, it learns 8→3 as 0.00009, where the readings suggest 0.04, and `has_settled` is true.
7. **Short tags never show splices in a large run.** Among 4 symbols, AAAAAATTTTTT is reported as a splice of AAAAAACCCCCC and GGGGGGTTTTTT with 204 commoner originals, and not with 205.
8. **Some inputs take minutes.** With an `indel_rate` and a `max_distance` of a million, one pair of 1,600 symbols took 80 s. README.md warns of that, but not of large alphabets: 300,000 variants of 6 symbols took 10 s with 36 different symbols, 47 s with 500, and 137 s with 5,000.

## 2027-01-09, second review, of commit 76b4bb3
**What was tried,** where the review above didn't look, through built callers that aren't committed:
- Related sequences: every single change of one gene, short repeats, sequences that are cut short, a long fixed middle, and sequences of 10,000 symbols.
- Learning together with scores, and an `alphabet_size` that's larger than the values use.
- About 7,000 planted splices, of unrelated and of related sources. Of those that stood alone, 99% were reported, and nothing else was.
- The same readings put differently: a row for each copy, each sequence reversed, and the usual rate given as scores or as listed pairs. Each gave the same originals, and folding the corrected counts again changed nothing.
- Use from another program: catching a `Problem`, NaN for a rate, four folds at once, and editing an `Outcome`.

No count or parent was seen to break a rule, and nothing panicked. The bug above is still open, since no code has changed.

### Bug 1: numeric serial numbers become splices if the reader also knows letters
The options are `error_rate` 0.001 and `alphabet_size` 36, for a reader of letters and digits. The rest are defaults.
- **Input:** for each n from 1,001 to 3,000, `SN` and then n^5 mod 999,983 as 6 digits, read 20 + (37 × n) mod 181 times. That's 2,000 unrelated values, with no misreadings, no splices and no fixed middle.
- **Right answer:** few splices or none. NOTES.md says that "a splice with a part that chance could have matched isn't reported", which README.md puts at 1 in 20, and that "`alphabet_size` only sets the odds". And 36 is what README.md asks for: "how many symbols the reader can give".
- **What it did:** it reported 576 splices, and none with an `alphabet_size` of 10 or 12. One is `SN008189`, from `SN008301` and `SN174189`. Each part is 3 digits, which some other value among 2,000 usually has.

Random digits do the same. Of 20,000 values of `SN` and 8 digits, about 6,150 were reported at 36, and at most 4 at 12. Counts aren't changed, but a caller who drops splices would lose 3 real values in 10.

### Bug 2: the single changes of one gene take minutes to fold
The options are `error_rate` 0.001 and `alphabet_size` 4. Labs make and read such sets to learn what each change does.
- **Input:** a random DNA sequence read 1,000 times, and each sequence that differs from it in one symbol, read 100 times. Each of those has 20 single readings with one more random change.
- **Right answer:** the same outcome, in seconds. README.md warns that "crowded values are slower", but its example takes 0.1 ms a variant, and the last row here takes 1 to 3 ms. For that row with no `indel_rate`, a plain C loop that compares each variant with every commoner original got the same parents and `expected` in 12 s.
- **What it did:** it took 7 times as long, or so, each time that the length doubled. The times in brackets are for as many unrelated sequences, with the same length and counts.

| Symbols | Variants | No `indel_rate` | `indel_rate` 0.0001 |
|-|-|-|-|
| 250 | 15,000 | 1.4 s (0.1) | 3.9 s (0.2) |
| 500 | 31,000 | 8.7 s (0.4) | 28 s (0.8) |
| 1,000 | 63,000 | 63 s (1.5) | 215 s (2.8) |

### For the owner to decide
These follow the written rules, but could hurt a user.
1. **With scores, "guess high" can make learning undo a right answer.** AAAA is read 10,000 times, and each of its 12 single changes to C, G or T 30 times, all with scores of 20. `error_rate` is 0.27, and `alphabet_size` is 5, for a reader that can also give N.
   - Folding alone absorbs all 12. But learning settles on A→C 0.000024, where the readings show 0.003, and folding with that list absorbs none.
   - It learns 0.003 and absorbs all 12 if there are no scores, if `error_rate` is 0.01, or if one reading of NNNN is added.
   - The formulas are the ticket's: a symbol that's never read keeps its high guess, and so takes most of each score's chance. README.md only warns of a high guess absorbing too much.
2. **One certain score outweighs many doubtful ones.** 8000 is read 1,000 times, and 3000 nine times with scores of 10, at an `error_rate` of 0.009 with 10 symbols. With a tenth reading at `confidence_from_chance(0.99)`, 3000 is absorbed. At 1.0, which scores 255, it's promoted with a `p_value` of 6e-20. A reader that rounds its confidence gives 1.0 often.
3. **Counts have to be of independent readings, and README.md doesn't say so.** With 2,000 tags of 10 DNA symbols at the true `error_rate` of 0.01, 28 misreadings were kept. With every count times 5, as when a reader repeats a scan's result, 2,657 were.
4. **A splice's source is often another splice.** AAAAAAAACCCCCCCC (20 readings) is put down to AAAAAAAACGGGGGGG (30), itself a reported splice, and not to AAAAAAAAAAAAAAAA (1,000). With 3,000 splices of 300 tags of 24 DNA symbols, a third named another splice.
5. **Sorting an outcome's `variants` silently changes the parents.** With 8000 read 100 times, 1234 50 times and 8001 once, sort them by `sequence`, and `corrections()` says that 8001 was 1234. README.md only warns of a position that's out of range.
