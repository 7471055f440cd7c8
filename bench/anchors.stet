// Times the searches at each anchor on the callers' inputs, and checks some of their answers
// against a scan.

import random
import suffixes { Anchor, Occurrence, SuffixArray }
import ./inputs { Percent, less }

data WrongAnswer { input: Text, anchor: Anchor }

// The part of a sequence that a fragment of some length has to equal, to lie at the anchor.
fn span(size: Size, length: Size, anchor: Anchor) -> (Size, Size) {
  match anchor {
    :anywhere | :start => (0, min(length, size))
    :end => (max(size - length, 0), size)
    :whole => (0, size)
  }
}

fn scan<T: Equal>(sequences: [List<T>], fragment: [T], anchor: Anchor) -> List<Occurrence> {
  var hits = List<Occurrence>()
  for sequence, symbols in sequences {
    (offset, end) = span(symbols.size, fragment.size, anchor)
    if symbols[offset..end] == fragment { hits.push(Occurrence { sequence, offset }) }
  }

  hits
}

fn measure<T: Ordered + Copy>(input: Str, sequences: [List<T>]) {
  index = SuffixArray.new(sequences, less)
  var rng = random.new(2)
  for anchor in Anchor.all {
    // Each fragment occurs at its anchor, so no search ends early.
    var fragments = List<[T]>(), symbol_count = 0
    while symbol_count < 1_000_000 {
      sequence = sequences[rng.below(sequences.size)]
      (start, end) = span(sequence.size, 8, anchor)
      fragments.push(sequence[start..end])
      symbol_count += end - start
    }

    started = Clock.monotonic()
    counts = fragments.map(fragment => index.count(fragment, less, anchor))
    nanoseconds = (Clock.monotonic() - started).micros() * 1000 / fragments.size
    Console.print(
      "{input}, {anchor.name}: {symbol_count / fragments.size} symbols, {nanoseconds} ns"
    )

    // This one is only timed, to compare the others with.
    if anchor is :anywhere { continue }
    if counts.has(0) { fail WrongAnswer { input, anchor } }
    for fragment in fragments.first_items(20) + [fragments[0][..0], fragments[0][..1]] {
      hits = scan(sequences, fragment, anchor)
      if index.locate(fragment, less, anchor) != hits
          or index.count(fragment, less, anchor) != hits.size {
        fail WrongAnswer { input, anchor }
      }
    }
  }
}

pub fn run(percent: Percent) {
  measure("genome", inputs.chromosomes(percent))
  measure("reads", inputs.reads(percent))
  measure("code", inputs.code(percent))
  measure("two runs", List.filled(2, List.filled(250_000 * percent, u8('a'))))
  measure("equal short sequences", List.filled(100_000 * percent, List.filled(4, u8('a'))))
}
