# denoise
Separates real sequence variants from misreadings of commoner ones. When tags or serial numbers are read many times, each common value gathers a halo of rare misreadings. This package works out how many copies of each variant errors alone would explain. A variant with far more than that is promoted to an original, and the rest are folded into the originals that they most likely came from.

Add it to a program with `stet add PATH/TO/THIS/FOLDER local/denoise`, and then:

```stet
import local/denoise { Options, Reading }

fn main() {
  readings = [
    Reading { sequence: "GATTACA", count: 3000 },
    Reading { sequence: "GATTACT", count: 12 },  // Errors explain about 10 of these,
    Reading { sequence: "CATTACA", count: 90 },  // and about 10 of these.
  ]

  outcome = denoise.fold(readings, Options { error_rate: 0.01, alphabet_size: 4, indel_rate: 0.001 })
  for sequence, count in outcome.corrected_counts() { Console.print("{sequence} {count}") }
  for sequence, parent in outcome.corrections() { Console.print("{sequence} was {parent}") }
}
```
```text
GATTACA 3012
CATTACA 90
GATTACT was GATTACA
```
demo/main.stet is a longer example, with confidence scores and a splice. Build it with `stet build demo/main.stet -o tmp/demo`.

## What goes in
A `Reading` has a `sequence`, a `count` (1 if it's left out) and, optionally, a `confidence` for each symbol. Rows with the same sequence are added up. A confidence is a Phred score, where 10 means wrong 1 time in 10, and 20 means 1 in 100. `confidence_from_chance(0.99)` makes one from a chance of being right, and `confidence_from_fastq(line)` reads a FASTQ quality line. A score that's made from a chance is at most 40, so that a confidence which was rounded to 1.0 doesn't outweigh many doubtful ones. Scores that are given directly or come from FASTQ are used as they are.

| Option | Default | What it is |
|-|-|-|
| `error_rate` | required | The chance that a symbol is read as another, from 0 to 0.5. A reading's own scores take its place. |
| `alphabet_size` | required | How many symbols the reader can give, such as 4 for DNA or 10 for digits. |
| `indel_rate` | 0 | The chance that a symbol is dropped, and that one is added in any one place, from 0 to 0.5. At 0, only changed symbols are folded. |
| `max_distance` | 2 | The most symbols that can be changed, dropped or added between a variant and its parent. A misreading with more errors than this stands alone. |
| `significance` | 1e-6 | A variant is promoted if its p-value is below this. Lower it to fold more. |
| `min_expected` | 0 | A variant is also promoted if its `expected` is below this, from 0 to 1, whatever its count or its p-value. Raise it to keep real values that were read once or twice. |
| `pair_rates` | empty | Rates for particular errors, each a `PairRate { true_symbol: '8', read_as: '3', rate: 0.04 }`, from 0 to 0.5. Direction matters. A pair that isn't listed has the usual rate, `error_rate` / (`alphabet_size` − 1). |
| `known_values` | empty | The sequences that were issued. They're never absorbed, and take the rarer variants near them that a p-value would promote. **The list has to be complete,** as explained below. |
| `min_splice_part` | automatic | The fewest symbols that a splice takes from each source. By default, it's enough that an unrelated sequence would match at most 1 time in 20, going both by `alphabet_size` and by the symbols that the commoner originals have in each place. A start or an end that both sources have doesn't count. |

**If you're unsure of a rate, guess high.** Where real errors are commoner than the model expects, the misreadings of very common values get promoted. Without `pair_rates`, it takes all wrong symbols to be equally likely, so if some look alike, learn their rates as shown below.

That advice has a limit: a high guess can spoil learning from readings with scores. A symbol that's never read keeps its high guess, and takes most of each score's chance of an error. Learning can then settle on rates that are over 100 times too low, and keep misreadings that folding alone would absorb. So **when you learn from readings with scores, `alphabet_size` should count only the symbols that occur in them.** For DNA in which no N was read, that's 4 and not 5.

**By default, real values have to be read more than once.** Unless you set `min_expected` or list it in `known_values`, a sequence that was read once is folded into a commoner original within the limit, however unlikely that error is.

`fold` fails with a `Problem` if a reading has the wrong number of scores, the counts add up to more than an Int holds, a pair is listed twice, or a symbol is paired with itself. A count or an option that's out of its range panics where it's made, so check outside input with `Count.of(n)`, `Rate.of(x)` and the like.

## When you know which values were issued
Counts alone can't tell a rare real value from a misreading, or a common misreading from a real value. If you know which tags or serial numbers exist, list them in `known_values`:

```stet
import local/denoise { Options, Reading }

fn main() {
  readings = [
    Reading { sequence: "8000", count: 1000 },
    Reading { sequence: "3000", count: 40 },  // Without the list, this would stand alone,
    Reading { sequence: "8001", count: 3 },   // and this would be absorbed.
  ]

  options = Options { error_rate: 0.009, alphabet_size: 10, known_values: ["8000", "8001", "8002"] }
  outcome = denoise.fold(readings, options)
  for sequence, count in outcome.corrected_counts() { Console.print("{sequence} {count}") }
}
```
```text
8000 1040
8001 3
```
Values match exactly, and their order and any repeats make no difference. One that wasn't read plays no part, and stays out of the outcome.
- **A known value is never absorbed,** and keeps all of its readings, even those that are really misreadings of another. It's never reported as a splice, but can be the source of one.
- **Any other variant that would stand alone goes to a commoner known value instead,** whatever its p-value, if errors could turn that value into it within `max_distance`. Of several, it goes to the one that explains the most. `min_expected` still keeps the variants that are below it.
- **A variant that would be absorbed anyway** goes to the original that explains the most, known or not. `expected` and `p_value` are worked out as usual for every variant.

**The list has to be complete.** A real value that's missing from it can be folded into a commoner known value nearby, however often it was read. One simulation had 3,000 consecutive serial numbers, read 20 to 200 times each with four look-alike pairs:

| `known_values` | Real numbers lost | Misreadings kept |
|-|-|-|
| Empty | 1 | 754 |
| All 3,000 | 0 | 18 |
| All but the last 300 | 300 | 80 |

**An original isn't always a known value.** A misreading still stands alone if it's too far from every known value that was read more often than it was. So a value that's usually misread doesn't get those readings back. If you only want issued values, check the originals against your list.

## Learning a rate for each pair of symbols
Real readers mistake 8 for 3 far more often than for 5. One `error_rate` then either promotes the look-alikes or absorbs real neighbors. `learn_pair_rates` works out a list for `pair_rates` from the readings themselves, and you fold with that:

```stet
import local/denoise { Options, Reading }

fn main() {
  readings = [
    Reading { sequence: "AAAA", count: 1000 },
    Reading { sequence: "AAAG", count: 6 },
    Reading { sequence: "AAGA", count: 8 },
    Reading { sequence: "AGAA", count: 14 },  // This reader often takes an A for a G,
    Reading { sequence: "CAAA", count: 14 },  // but not for a C.
  ]

  options = Options { error_rate: 0.003, alphabet_size: 4 }
  learned = denoise.learn_pair_rates(readings, options)
  if not learned.has_settled { Log.line("the rates were still changing, so check them") }

  outcome = denoise.fold(readings, Options { ..options, pair_rates: learned.pair_rates })
  for sequence, count in outcome.corrected_counts() { Console.print("{sequence} {count}") }
}
```
```text
AAAA 1028
CAAA 14
```
Each round folds the readings with the latest list and your `known_values`, and measures a new one from the absorbed variants that differ from their parent in one changed symbol. Your options' own rates are the guesses that it starts from. It has settled when a round gives every variant the same parent as the round before, and otherwise stops after 20 rounds. The list has every ordered pair of different symbols that were read, and your other entries as they were, sorted by true symbol and then by read symbol. NOTES.md has the formulas.

It fails where `fold` does, and also if `error_rate` is 0, or more than 256 different symbols were read.

One simulation had 500 serial numbers of 8 digits, read 100 to 600 times each with four look-alike pairs, and 48 real neighbors that were read 10 times each:

| Options | Real neighbors lost | Misreadings kept |
|-|-|-|
| The true `error_rate`, 0.01 | 0 | 679 |
| A high one, 0.27 | 48 | 6 |
| Rates learned from that high one | 0 | 6 |

**When learned rates mislead.** Learning takes whatever was absorbed for errors, and whatever stood alone for real. So settling doesn't show that the rates are right. Look at the highest ones, and ask whether your reader would make those mistakes.
- **A guess that's too low can hide a look-alike.** If the first round absorbs none of a pair's misreadings, its rate is learned as lower still, and they all stay originals. That's likeliest when values are read thousands of times. If they are, start with an `error_rate` of about `alphabet_size` − 1 times the worst rate that you suspect, or list that pair with a high guess. If the readings have scores, count only the symbols that occur in them in `alphabet_size`, as explained above.
- **Real neighbors that get absorbed are counted as errors.** They raise their pair's rate, which can keep them absorbed, and draw in others. That's likeliest with a high guess, with few different values, or where many real values differ by the same pair, as consecutive serial numbers do.
- **With few readings, a rate mostly repeats your guess,** which counts for as much as 1 / guess readings of the true symbol. A guess of 0 stays 0.
- **Only single changes that were absorbed count.** So rates come out too low if many readings have several errors, or if `min_expected` or a `max_distance` of 0 keeps misreadings as originals. They do too if misreadings often land on other known values, as with consecutive serial numbers.
- **A list describes one reader, on average.** It can't show errors that depend on the position or on nearby symbols, and may not suit another reader or font. Where a variant has scores, they say how likely a change is, and the list only says how that's shared among the wrong symbols.

## Keeping rare values
Set `min_expected` if real values may be read only once or twice, and are crowded enough to fall within `max_distance` of each other, as serial numbers and short tags do. No `significance` keeps a single reading, since its p-value is 1. If your values are far apart, or each is read many times, leave it at 0.

**To choose a value,** divide the number of real values that you expect to be read just once by the number of sequences that they could have been. Where `expected` is below that, a single reading is likelier to be real than a misreading. For 500 such tags of 10 DNA symbols, it's 500 / 4^10, or about 0.0005. A rough guess will do. Go higher if losing a real value is worse than keeping a false one, and lower if it's the other way around.

**Some stray misreadings are then kept as originals too.** Errors make each of them rarely, but there are many that they could make. A stray takes its readings away from its true original, and like any other original it can absorb rarer variants, be a suspected splice, or be the source of one. One simulation had 3,000 tags of 10 symbols, read 6 times each on average at an `error_rate` of 0.002, which made 352 different misreadings:

| `min_expected` | Real tags lost | Misreadings kept |
|-|-|-|
| 0 | 546 | 14 |
| 0.0005 | 71 | 37 |
| 0.01 | 9 | 262 |
| 0.1 | 0 | 352 |

A value near 1 can keep nearly every misreading. It's slower too, since there are more originals to compare with: at 1, the benchmark's 250-symbol variants took 11 times as long. At 0.001, its times were about the same as at 0.

## What comes out
- `variants` has one for each sequence, commonest first. Each has its `count`, its `corrected` count (0 if it was absorbed), the position of its `parent` (none for an original), the copies that errors are `expected` to make, and a `p_value`.
- `splices` has the originals that look like the start of one commoner original (`left`) and the end of another (`right`), joined after `cut` symbols.
- `corrected_counts()` maps each original to its count, and `corrections()` maps each absorbed sequence to its parent.

## How it decides
Variants are judged from the commonest down. Each commoner original within the limit explains its count times the odds of being misread as the variant, summed over every way that could happen. The p-value is the Poisson chance of at least the variant's count, given that it was seen at all. A variant that isn't promoted goes to the original that explains the most of it. `known_values` makes the exceptions above. NOTES.md has the finer rules. These ones have limits that you may meet:
- **Only the variant's own scores count,** by their mean, and only for changed symbols. Errors mostly have poor scores, so where scores vary widely, `expected` is far too high for a misreading, and too low for a real variant. A real variant with about as many copies as errors add to it can be folded, though it would be kept with no scores and the right `error_rate`. And a misreading can be promoted if only its original has the poor scores, or if its poor score is on an added symbol.
- **A splice with a short part isn't reported** unless you set `min_splice_part`, since chance could have matched that part. So an empty `splices` doesn't show that there are none: a tag of 12 DNA symbols is never suspected once it has more than 204 commoner originals. A smaller size reports more splices, along with false ones.
- **The automatic size is still a guess.** It takes the places of a value to vary independently, so fields that vary together can still make false splices. A value that joins one of a few long product codes to one of a few long site codes usually looks like one. And a symbol that most originals have counts for little, so most splices of very close relatives, such as the alleles of one gene, are missed unless you set `min_splice_part`.
- **A suspected splice keeps its count,** and stays an original. If you don't want it in `corrected_counts()`, take it out yourself.
- **"Commoner" goes by input counts,** and never by corrected ones. Two variants that were read equally often never absorb each other, however many others one of them absorbs.
- **Parents within 1 part in 10^11 tie,** since equal odds can round differently. The first listed then wins, even if the other explains very slightly more.

On one core, with the default distance, bench/main.stet folded 1.5 million variants of 100,000 tags of 24 symbols in 18 seconds, and 160,000 variants of 250 symbols in 3. Crowded values are slower: 820,000 variants of consecutive serial numbers took 86 seconds. A fixed start or end on the tags costs little, unless there are many different ones: 16 took 5 times as long. A larger `max_distance` is slower too, so don't use a huge one to mean no limit. With an `indel_rate`, that takes 6 seconds for one pair of 800 symbols.

A gene of 1,000 symbols, its 3,000 single changes read 100 times each, and 60,000 misreadings of those took 9 seconds, or 16 with an `indel_rate`. Other close families are slower. It took about a minute when the changes' counts varied, since each is then weighed against all the commoner ones, or when each change had real relatives of its own. A gene that's one short repeat is slow too.

Learning folds once in each round, so it takes about 2 to 20 times as long as folding. For a million variants of 16 look-alike digits, it took 30 seconds, and folding took 8, with the list or without it. Known values cost little: a list of 10 million added about 3 seconds to a fold.

## What's proved, and what's tested
These are **proved,** for all readings and options.

Calls:
- No call panics or runs forever, short of running out of memory. Nothing is proved about how long it takes.
- `fold` and `learn_pair_rates` fail for the reasons above, and only for those.
- Every order of the same readings, `pair_rates` and `known_values` gives an identical outcome, and an identical learned list. Repeats in `known_values` change neither.
- `confidence_from_fastq` gives each character's score, and refuses just the lines that have something other than `!` to `~`.
- `confidence_from_chance` never gives more than 40.

Counts:
- The corrected counts add up exactly to the input counts, both in `variants` and in `corrected_counts()`.
- `variants` has just the sequences that were read, each once and with the sum of its rows. They come commonest first, and then in the order of their text.
- An original's corrected count is its own count plus those of the variants that it absorbed. An absorbed variant's is 0.
- `corrected_counts()` has just the originals, with their corrected counts, and `corrections()` has just the others, with their parents.

Which variants are absorbed:
- A parent is a *nearby original*: one that was read more often than the variant, and is within `max_distance` edits of it. So chains can't form. If `indel_rate` is 0, only changed symbols count as edits.
- `expected` adds up what every nearby original explains, over every way to misread it within the limit. None is missed.
- A known value stands alone, and keeps all of its readings. So does a variant whose `expected` is 0, or below `min_expected`.
- Of the rest, one whose `p_value` is below `significance` goes to the nearby known value that explains the most of it. It stands alone if none explains any.
- Every other variant goes to the nearby original that explains the most of it. In both cases, the first listed wins a tie.
- If `error_rate` and all the listed rates are above 0, every nearby original explains some of a variant. So a single reading with a nearby original is absorbed, and so is any variant with a nearby known value, unless it's known itself or `min_expected` keeps it.
- If `indel_rate` is 0, no variant is put down to a change that `pair_rates` rules out, whatever the scores. For a true symbol that has a listed pair, that's any change whose rate is 0, and every change if its rates add up to 0. With an `indel_rate`, the variant can still be absorbed, as a drop and an addition.

Splices:
- A reported splice is exactly the start of one commoner original and the end of a different one. It may still be a real value that matches them by chance.
- It's never a known value, and neither part is shorter than a `min_splice_part` that you set. Splices are listed in their variants' order.

Learning:
- A learned list is sorted, and has each ordered pair of different symbols that were read, your other entries unchanged, and nothing else. `fold` accepts it.
- If learning settled, one more round would give an identical list.

The proofs about which variants are absorbed take the numbers as given. The numbers themselves are **only tested:**
- The odds of a single error, which come from the rates, the listed pairs and the mean of a variant's scores. A symbol with no listed pair should get the same odds as with no list.
- The Poisson formula that turns a count and `expected` into `p_value`. So it isn't proved that a count far above `expected` is promoted.
- The arithmetic on odds, how they're compared, and how close two parents have to be to tie.

These are **only tested** too:
- That no splice is missed, which sources and cut it gets, and the automatic `min_splice_part`.
- The rates that learning measures, that every round uses the known values, and the round in which it stops.
- That a known value which wasn't read changes nothing.
- Which `Problem` a failure reports, which score a chance gets, and the advice on choosing `min_expected` and a first guess.

The tests compare folding, learning and splices with a slow model, and with the truth behind a simulated reader.

**Checked at run time:** a count or an option is checked against its range where you make it. If you build or edit an `Outcome` yourself, each `parent` has to stay a position in its `variants`, or that panics. The package's proof that it never panics doesn't carry over to your program's own `must not panic`, which refuses a call of `fold`.
