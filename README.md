# denoise
This package separates real sequence variants from misreadings of commoner ones. When tags or serial numbers are read many times, each common value gathers a halo of rare misreadings. `fold` works out how many copies of each variant errors alone would explain. A variant with far more than that stands alone as an *original*, and each of the others is *absorbed* by its *parent*, the original that it most likely came from.

## Folding
Make a program, and add the package to it:
```sh
stet new tags tool empty
cd tags
stet add PATH/TO/THIS/FOLDER local/denoise
```
Put this in src/main.stet, and run it with `stet run src/main.stet`:
```stet
import local/denoise { Options, Reading }

fn main() {
  readings = [
    Reading { sequence: "GATTACA", count: 3000 },
    Reading { sequence: "GATTACT", count: 12 },  // Errors explain about 10 of these,
    Reading { sequence: "CATTACA", count: 90 },  // and about 10 of these.
  ]

  outcome = denoise.fold(readings, Options { error_rate: 0.01, alphabet_size: 4, indel_rate: 0.001 })
  for sequence, count in outcome.corrected_counts() { Console.print("{sequence} {count}") }
  for sequence, parent in outcome.corrections() { Console.print("{sequence} was {parent}") }
}
```
```text
GATTACA 3012
CATTACA 90
GATTACT was GATTACA
```
demo/main.stet is a longer example, with scores and a splice.

## What comes out
`fold` returns an `Outcome`.
- `corrected_counts()` maps each original to its own count plus those of the variants that it absorbed.
- `corrections()` maps each absorbed sequence to its parent.
- `variants` has each sequence that was read, commonest first and then in the order of their text. Each has its `count`, its `corrected` count (0 if it was absorbed), the position of its `parent` (none for an original), the copies that errors are `expected` to make, and a `p_value`.
- `splices` has, in the same order, the originals that look like the start of one commoner original (`left`) and the end of another (`right`), joined after `cut` symbols. They keep their counts, so take them out yourself if you don't want them.

### How a variant is judged
A *nearby original* is one that was read more often than the variant, and is within `max_distance` edits of it. Each explains its count times the odds of being misread as the variant, over every way that could happen, and `expected` is their sum. `p_value` is the Poisson chance of at least the variant's count, given that it was seen at all. The first of these rules that fits decides:
1. A variant stands alone if it's in `known_values`, or its `expected` is 0 or below `min_expected`.
2. If its `p_value` is below `significance`, it goes to the nearby known value that explains the most of it, and stands alone if none explains any.
3. Otherwise it goes to the nearby original that explains the most, known or not.

Parents within 1 part in 10^11 tie, since equal odds can round differently, and the first in `variants` wins. NOTES.md has the formulas.

## Readings and options
A `Reading` has a `sequence`, a `count` (1 if it's left out) and, optionally, a `confidence` score for each symbol. Rows with the same sequence are added up. Scores are Phred scores, where 10 means wrong 1 time in 10, and 20 means 1 in 100. `confidence_from_fastq(line)` reads a FASTQ quality line, and refuses one that has anything but `!` to `~`. `confidence_from_chance(0.99)` makes a score from a chance of being right. That score is at most 40, so that a chance which was rounded to 1.0 doesn't outweigh many doubtful ones. Other scores are used as they are.

| Option | Default | What it is |
|-|-|-|
| `error_rate` | required | The chance that a symbol is read as another, from 0 to 0.5. A reading's own scores take its place. |
| `alphabet_size` | required | How many symbols the reader can give, such as 4 for DNA or 10 for digits. |
| `indel_rate` | 0 | The chance that a symbol is dropped, and that one is added in any one place, from 0 to 0.5. At 0, only changed symbols count as edits. |
| `max_distance` | 2 | The most edits between a variant and its parent. A misreading with more stands alone. |
| `significance` | 1e-6 | The p-value below which a variant can stand alone. Lower it to fold more. |
| `min_expected` | 0 | The `expected` below which a variant stands alone, from 0 to 1. |
| `known_values` | empty | The sequences that were issued. They match exactly, and one that wasn't read plays no part. |
| `pair_rates` | empty | Rates from 0 to 0.5 for particular errors, such as `PairRate { true_symbol: '8', read_as: '3', rate: 0.04 }`. Direction matters. Any other pair has the usual rate, `error_rate` / (`alphabet_size` − 1). |
| `min_splice_part` | automatic | The fewest symbols that a splice takes from each source. By default, it's enough that an unrelated sequence would match at most 1 time in 20, not counting a start or an end that both sources have. |

**If you're unsure of a rate, guess high.** Where real errors are commoner than your rates say, the misreadings of very common values stand alone. If you learn rates from readings with scores, first see [the limits of learning](#learning).

`fold` fails with a `Problem` if a reading has the wrong number of scores, the counts add up to more than an Int holds, a pair is listed twice, or a symbol is paired with itself. A count or an option that's out of its range panics where it's made, so check outside input with `Count.of(n)`, `Rate.of(x)` and the like.

### Keeping rare values
By default, a sequence that was read once is absorbed by a nearby original, however unlikely that error is. Its p-value is 1, so no `significance` keeps it. Set `min_expected` if real values may be read only once or twice, and are crowded enough to be near each other, as serial numbers and short tags are. Otherwise leave it at 0.

To choose a value, divide the number of real values that you expect to be read just once by the number of sequences that they could have been. For 500 such tags of 10 DNA symbols, that's 500 / 4^10, or about 0.0005. A rough guess will do. Go higher if losing a real value is worse than keeping a false one, and lower if it's the other way around.

Some stray misreadings then become originals too, and can absorb others, be suspected as splices or be their sources. In one simulation with 3,000 tags of that size, 0.0005 cut the real tags lost from 546 to 71, and raised the misreadings kept from 14 to 37. At 0.1, all 352 were kept.

### Listing the values that were issued
Counts alone can't tell a rare real value from a misreading, or a common misreading from a real value. If you know which values exist, list them:
```stet
import local/denoise { Options, Reading }

fn main() {
  readings = [
    Reading { sequence: "8000", count: 1000 },
    Reading { sequence: "3000", count: 40 },  // Without the list, this would stand alone,
    Reading { sequence: "8001", count: 3 },   // and this would be absorbed.
  ]

  options = Options { error_rate: 0.009, alphabet_size: 10, known_values: ["8000", "8001", "8002"] }
  outcome = denoise.fold(readings, options)
  for sequence, count in outcome.corrected_counts() { Console.print("{sequence} {count}") }
}
```
```text
8000 1040
8001 3
```
**The list has to be complete.** A real value that's missing from it can be absorbed by a commoner known value, however often it was read. Leaving out the last 300 of 3,000 consecutive serial numbers lost all 300.

A known value keeps all of its readings, even those that are really misreadings of another. A misreading still stands alone if no commoner known value is near it, so a value that's usually misread doesn't get those readings back. If you only want issued values, check the originals against your list.

### Learning a rate for each pair of symbols
Real readers mistake 8 for 3 far more often than for 5. One `error_rate` then either keeps the look-alikes or absorbs real neighbors. `learn_pair_rates` works out `pair_rates` from the readings themselves:
```stet
import local/denoise { Options, Reading }

fn main() {
  readings = [
    Reading { sequence: "AAAA", count: 1000 },
    Reading { sequence: "AAAG", count: 6 },
    Reading { sequence: "AAGA", count: 8 },
    Reading { sequence: "AGAA", count: 14 },  // This reader often takes an A for a G,
    Reading { sequence: "CAAA", count: 14 },  // but not for a C.
  ]

  options = Options { error_rate: 0.003, alphabet_size: 4 }
  learned = denoise.learn_pair_rates(readings, options)
  if not learned.has_settled { Log.line("the rates were still changing, so check them") }

  outcome = denoise.fold(readings, Options { ..options, pair_rates: learned.pair_rates })
  for sequence, count in outcome.corrected_counts() { Console.print("{sequence} {count}") }
}
```
```text
AAAA 1028
CAAA 14
```
Your options' rates are the first guesses. Each round folds with the latest list and your `known_values`, and measures a new list. It has settled when a round changes no variant's parent, and otherwise stops after 20 rounds. The list has every ordered pair of different symbols that were read, and your other entries unchanged, sorted by true symbol and then by read symbol.

Learning fails where `fold` does, and also if `error_rate` is 0, or more than 256 different symbols were read.

## Limits
### Counts and scores
- **Counts have to be of independent readings.** If a reader repeats a scan's result, its misreadings stand alone. At an `error_rate` of 0.003, AAAA read 1,000 times absorbs AAAC read 5 times, but not if both counts are five times as large.
- **"Commoner" goes by input counts,** and never by corrected ones. Variants that were read equally often never absorb each other.
- **Only a variant's own scores count,** by their mean, and only for changed symbols. Where scores vary widely, `expected` is far too high for a misreading, and too low for a real variant. A real variant with about as many copies as errors add to it can be absorbed, though it would be kept with no scores. A misreading can stand alone if only its original has the poor scores, or if its poor score is on an added symbol.
- **`parent` is a position,** so reordering an outcome's `variants` silently changes the parents. An edit that leaves one out of range panics.

### Splices
- **A short part isn't reported** unless you set `min_splice_part`, so an empty `splices` doesn't show that there are none. A tag of 12 DNA symbols is never suspected once it has more than 204 commoner originals. A smaller size reports more splices, along with false ones.
- **A reported splice may be a real value.** The automatic size takes a value's places to vary independently, so one that joins one of a few long product codes to one of a few long site codes usually looks like a splice.
- **Most splices of very close relatives are missed,** as among the alleles of one gene, unless you set `min_splice_part`. A symbol that most originals have counts for little.
- **A splice's source may itself be a splice.** A known value can be a source too.

### Learning
Learning takes whatever was absorbed for errors, and whatever stood alone for real, so settling doesn't show that the rates are right. Look at the highest ones, and ask whether your reader would make those mistakes.
- **A low guess can hide a look-alike.** If the first round absorbs none of a pair's misreadings, its rate is learned as lower still. So if values are read thousands of times, start with an `error_rate` of about `alphabet_size` − 1 times the worst rate that you suspect, or list that pair with a high guess.
- **With scores, a high guess can spoil learning.** A symbol that's never read keeps that guess, and takes most of each score's chance of an error. Rates can then settle over 100 times too low, and keep misreadings. So have `alphabet_size` count only the symbols that occur, which is 4 and not 5 for DNA in which no N was read.
- **Real neighbors that get absorbed raise their pair's rate,** which can keep them absorbed, and draw in others. That's likeliest with a high guess, with few different values, or where many real values differ by the same pair, as consecutive serial numbers do.
- **With few readings, a rate mostly repeats your guess.** A guess of 0 stays 0.
- **Only single changes that were absorbed count.** Rates come out too low if many readings have several errors, if `min_expected` or a `max_distance` of 0 keeps misreadings, or if misreadings often land on other known values.
- **A list describes one reader, on average.** It can't show errors that depend on the position or on nearby symbols, and may not suit another reader or font. Where a variant has scores, the list only says how their chance of an error is shared among the wrong symbols.

### Speed
On one core, with the default distance, bench/main.stet folded 1.5 million variants of 100,000 tags of 24 symbols in 18 seconds, and 160,000 variants of 250 symbols in 3. A list of 10 million known values added about 3 seconds. Learning takes about 2 to 20 times as long as folding. These are slower:
- **Crowded values.** 820,000 variants of consecutive serial numbers took 86 seconds.
- **Large alphabets.** For 300,000 variants of 6 symbols, 5,000 different symbols took over ten times as long as 36.
- **Many different fixed starts or ends.** One costs little, but 16 took 5 times as long.
- **Close families.** A gene of 1,000 symbols, its 3,000 single changes and 60,000 misreadings took 9 seconds, or 16 with an `indel_rate`. It took about a minute when the changes' counts varied, or each had real relatives. A gene that's one short repeat is slow too.
- **A large `max_distance`,** so don't use a huge one to mean no limit. With an `indel_rate`, that takes 6 seconds for one pair of 800 symbols.
- **A high `min_expected`.** At 1, the 250-symbol variants took 11 times as long, though 0.001 made no difference.

## What's proved, and what's only tested
These are **proved,** for all readings and options:
- No call panics or runs forever, short of running out of memory. That doesn't carry over to your program's own `must not panic`, which refuses a call of `fold`.
- `fold` and `learn_pair_rates` fail for the reasons above, and only for those.
- Every order of the same readings, `pair_rates` and `known_values` gives an identical outcome and learned list, and so do repeats in `known_values`.
- The corrected counts add up exactly to the input counts. `variants` and the two maps have just the sequences, counts and parents that are described above, and `variants` is in that order.
- A parent is always a nearby original, so a chain of small errors can't join distant values.
- `expected` misses no nearby original, and no way to misread it within the limit. Each variant is judged by the three rules above.
- If `error_rate` and all the listed rates are above 0, every nearby original explains some of a variant. So unless it's known or `min_expected` keeps it, a single reading with a nearby original is absorbed, and so is any variant with a nearby known value.
- If `indel_rate` is 0, no variant is put down to a change that `pair_rates` rules out, whatever the scores. For a true symbol with a listed pair, that's any change whose rate is 0, and every change if its rates add up to 0. With an `indel_rate`, the variant can still be absorbed, as a drop and an addition.
- A reported splice is exactly the start of one commoner original and the end of another. It's never a known value, neither part is shorter than a `min_splice_part` that you set, and splices are in their variants' order.
- A learned list has just the entries above, in order, and `fold` accepts it. If learning settled, one more round would give the same list.
- `confidence_from_fastq` gives each character's score and refuses only the lines above, and `confidence_from_chance` never gives more than 40.

These are **only tested,** against slow models, a simulated reader and particular cases:
- The numbers, which the proofs take as given: the odds of a single error, the arithmetic on odds, how close a tie has to be, and the formula for `p_value`. So it isn't proved that a count far above `expected` stands alone.
- That no splice is missed, which sources and cut it gets, and the automatic `min_splice_part`.
- The rates that learning measures, that every round uses the known values, and the round in which it stops.
- That a known value which wasn't read changes nothing.
- Which `Problem` a failure reports, which score a chance gets, and the advice on `min_expected` and first guesses.
