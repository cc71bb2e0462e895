// Times folding and learning on simulated readings, and says how close it came to the truth. Its
// argument is how many true tags to simulate.

import denoise { Options, Reading }
import random
import ./reader { Reader, printed_digits, random_sequence }

const dna = Reader { alphabet: "ACGT", error_rate: 0.005, indel_rate: 0.0005 }
const digits = Reader { alphabet: "0123456789", error_rate: 0.005, indel_rate: 0.0005 }

fn main() -> u8 {
  tags = Env.args().first()?.to_int() else {
    Log.line("usage: bench NUMBER_OF_TAGS")
    return 2
  }

  var rng = random.new(1)
  short_tags = List.filled_by(tags, _ => random_sequence(dna.alphabet, 12, edit rng))
  long_tags = List.filled_by(tags, _ => random_sequence(dna.alphabet, 24, edit rng))
  serials = List.filled_by(tags, n => "20270109{n.zero_pad(8)}")
  gene = random_sequence(dna.alphabet, 250, edit rng)
  alleles = List.filled_by(tags / 1000, _ => mutated(gene, edit rng))

  measure("12-symbol tags, no indels", short_tags, 200, Reader { ..dna, indel_rate: 0.0 })
  measure("12-symbol tags", short_tags, 200, dna)
  measure("24-symbol tags", long_tags, 200, dna)
  measure_knowing("consecutive serial numbers", serials, 200, digits)
  measure("250-symbol alleles", alleles, 40_000, Reader {
    ..dna,
    error_rate: 0.001,
    indel_rate: 0.00005,
  })

  random_serials = List.filled_by(tags, _ => random_sequence(printed_digits.alphabet, 16, edit rng))
  measure_learning("serial numbers with look-alike digits", random_serials, 200, printed_digits)
  0
}

fn mutated(gene: Str, edit rng: random.Rng) -> Text {
  at = rng.below(gene.size - 4)
  "{gene[..at]}{random_sequence(dna.alphabet, 4, edit rng)}{gene[at + 4..]}"
}

fn measure(title: Str, sequences: [Text], most_copies: Int, reader: Reader) {
  (truth, readings) = simulated(sequences, most_copies, reader)
  time_folding(title, readings, truth, reader.options())
}

fn measure_knowing(title: Str, sequences: [Text], most_copies: Int, reader: Reader) {
  (truth, readings) = simulated(sequences, most_copies, reader)
  time_folding(title, readings, truth, reader.options())
  options = Options { ..reader.options(), known_values: sequences }
  time_folding("with the values known", readings, truth, options)
}

fn measure_learning(title: Str, sequences: [Text], most_copies: Int, reader: Reader) {
  (truth, readings) = simulated(sequences, most_copies, reader)
  time_folding(title, readings, truth, reader.options())

  start = Clock.monotonic()
  learned = denoise.learn_pair_rates(readings, reader.options())
  elapsed = Clock.monotonic() - start

  Console.print(
    "learning its rates: {elapsed.float_seconds().to_fixed(2)} s, settled: {learned.has_settled}"
  )
  options = Options { ..reader.options(), pair_rates: learned.pair_rates }
  time_folding("with the learned rates", readings, truth, options)
}

// Returns how many copies each sequence has, and what the reader made of them.
fn simulated(
  sequences: [Text],
  most_copies: Int,
  reader: Reader,
) -> (Map<Text, Int>, List<Reading>) {
  var rng = random.new(2)
  truth = Map.of(sequences, sequence => (sequence, rng.between(20, most_copies)))
  readings = reader.read_all(truth, edit rng)
  (truth, readings)
}

fn time_folding(title: Str, readings: [Reading], truth: Map<Text, Int>, options: Options) {
  start = Clock.monotonic()
  outcome = denoise.fold(readings, options)
  elapsed = Clock.monotonic() - start

  counts = outcome.corrected_counts()
  found = counts.count((sequence, _) => truth.has(sequence))
  repeated = counts.count((sequence, count) => count > 1 and not truth.has(sequence))
  Console.print("{title}: {readings.size} variants in {elapsed.float_seconds().to_fixed(2)} s")
  Console.print(
    "  found {found} of {truth.size}, and kept {counts.size - found} others, {repeated} of them with a count above 1"
  )

  Console.print("  suspected {outcome.splices.size} splices, where there are none")
}
