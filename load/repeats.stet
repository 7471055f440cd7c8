// Times one listing of repeats, on the inputs of main.stet. Each listing gets a run of its own, so
// that the run's peak memory is its own too.

import suffixes { SuffixArray }
import ./inputs

data Usage {}

Usage is Shown {
  fn text(self) -> Text {
    "give genome, reads or code, a minimum length or longest, and a minimum number of sequences"
  }
}

type Query = maximal(Int) | longest_shared

fn run<T: Ordered + Copy>(sequences: [List<T>], query: Query, min_sequences: Int) {
  index = SuffixArray.new(sequences, (a, b) => a < b)
  started = Clock.monotonic()
  repeats = match query {
    :maximal(min_length) => index.maximal_repeats(min_length, min_sequences)
    :longest_shared => index.longest_shared_repeats(min_sequences)
  }

  took = Clock.monotonic() - started
  Console.print("{repeats.size} repeats of up to {repeats.first()?.length else 0}, {took.ms()} ms")
}

fn main() {
  [caller, length, count] = Env.args() else fail Usage {}
  query: Query = if length == "longest" {
    :longest_shared
  } else {
    :maximal(length.to_int() else fail Usage {})
  }

  min_sequences = count.to_int() else fail Usage {}
  if caller == "genome" {
    run(inputs.chromosomes(100), query, min_sequences)
  } else if caller == "reads" {
    run(inputs.reads(100), query, min_sequences)
  } else if caller == "code" {
    run(inputs.code(100), query, min_sequences)
  } else {
    fail Usage {}
  }
}
