// Times folding and learning on simulated readings, and says how close it came to the truth. Its
// argument is how many true tags to simulate.

import denoise { Options, PairRate, Reading }
import random
import ./reader { Reader, printed_digits, random_sequence }
import ./timing { timed_fold }

const dna = Reader { alphabet: "ACGT", error_rate: 0.005, indel_rate: 0.0005 }
const digits = Reader { alphabet: "0123456789", error_rate: 0.005, indel_rate: 0.0005 }

fn main() -> u8 {
  tags = Env.args().first()?.to_int() else {
    Log.line("usage: bench NUMBER_OF_TAGS")
    return 2
  }

  var rng = random.new(1)
  short_tags = List.filled_by(tags, _ => random_sequence(dna.alphabet, 12, edit rng))
  long_tags = List.filled_by(tags, _ => random_sequence(dna.alphabet, 24, edit rng))
  serials = List.filled_by(tags, n => "20270109{n.zero_pad(8)}")
  gene = random_sequence(dna.alphabet, 250, edit rng)
  alleles = List.filled_by(tags / 1000, _ => mutated(gene, edit rng))

  Trial(short_tags, 200, Reader { ..dna, indel_rate: 0.0 })
    .time_folding("12-symbol tags, no indels")
  Trial(short_tags, 200, dna).time_folding("12-symbol tags")
  Trial(long_tags, 200, dna).time_folding("24-symbol tags")

  var consecutive = Trial(serials, 200, digits)
  consecutive.time_folding("consecutive serial numbers")
  consecutive.options.known_values = serials
  consecutive.time_folding("with the values known")

  careful_reader = Reader { ..dna, error_rate: 0.001, indel_rate: 0.00005 }
  Trial(alleles, 40_000, careful_reader).time_folding("250-symbol alleles")

  random_serials = List.filled_by(tags, _ => random_sequence(printed_digits.alphabet, 16, edit rng))
  var look_alikes = Trial(random_serials, 200, printed_digits)
  look_alikes.time_folding("serial numbers with look-alike digits")
  look_alikes.options.pair_rates = look_alikes.time_learning()
  look_alikes.time_folding("with the learned rates")
  0
}

fn mutated(gene: Str, edit rng: random.Rng) -> Text {
  at = rng.below(gene.size - 4)
  "{gene[..at]}{random_sequence(dna.alphabet, 4, edit rng)}{gene[at + 4..]}"
}

// How many copies each true sequence has, what a reader made of them, and how to fold that.
type Trial { truth: Map<Text, Int>, readings: List<Reading>, options: Options }

fn Trial.new(sequences: [Text], most_copies: Int, reader: Reader) -> Trial {
  var rng = random.new(2)
  truth = Map.of(sequences, sequence => (sequence, rng.between(20, most_copies)))
  readings = reader.read_all(truth, edit rng)
  Trial { truth, readings, options: reader.options() }
}

fn Trial.time_learning(self) -> List<PairRate> {
  start = Clock.monotonic()
  learned = denoise.learn_pair_rates(@readings, @options)
  elapsed = Clock.monotonic() - start

  Console.print(
    "learning its rates: {elapsed.float_seconds().to_fixed(2)} s, settled: {learned.has_settled}"
  )

  learned.pair_rates
}

fn Trial.time_folding(self, title: Str) {
  (outcome, elapsed) = timed_fold(@readings, @options)
  counts = outcome.corrected_counts()
  found = counts.count((sequence, _) => @truth.has(sequence))
  repeated = counts.count((sequence, count) => count > 1 and not @truth.has(sequence))
  Console.print("{title}: {@readings.size} variants in {elapsed.float_seconds().to_fixed(2)} s")
  Console.print(
    "  found {found} of {@truth.size}, and kept {counts.size - found} others, {repeated} of them with a count above 1"
  )

  Console.print("  suspected {outcome.splices.size} splices, where there are none")
}
