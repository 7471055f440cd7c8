// Times one listing of repeats, on a caller's full input. Each listing gets a run of its own, so
// that the run's peak memory is its own too.

import suffixes { SuffixArray }
import ./inputs { Caller, less }

pub type Query = maximal(Int) | longest_shared

fn measure<T: Ordered + Copy>(sequences: [List<T>], query: Query, min_sequences: Int) {
  index = SuffixArray.new(sequences, less)
  started = Clock.monotonic()
  repeats = match query {
    :maximal(min_length) => index.maximal_repeats(min_length, min_sequences)
    :longest_shared => index.longest_shared_repeats(min_sequences)
  }

  took = Clock.monotonic() - started
  Console.print("{repeats.size} repeats of up to {repeats.first()?.length else 0}, {took.ms()} ms")
}

pub fn run(caller: Caller, query: Query, min_sequences: Int) {
  match caller {
    :genome => measure(inputs.chromosomes(100), query, min_sequences)
    :reads => measure(inputs.reads(100), query, min_sequences)
    :code => measure(inputs.code(100), query, min_sequences)
  }
}
