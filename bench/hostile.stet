// Times the index on large inputs, both ordinary and hostile, and checks some of its answers
// against a scan.

import random
import suffixes { SuffixArray }
import ./inputs { fibonacci_word, less, random_bases }

// How many symbols each input has.
pub type SymbolCount = Int where it >= 1000

data WrongAnswer { input: Text, question: Text }

fn scan_count<T: Equal>(sequences: [List<T>], fragment: [T]) -> Int {
  var count = 0
  for sequence in sequences {
    for at in 0..sequence.size { count += Int(sequence[at..].starts_with(fragment)) }
  }

  count
}

// Each sequence has to have at least one symbol.
fn measure<T: Ordered + Copy>(input: Str, sequences: [List<T>]) {
  var rng = random.new(7), fragments = List<[T]>()
  for _ in 0..100_000 {
    sequence = sequences[rng.below(sequences.size)]
    fragments.push(sequence[rng.below(sequence.size)..].first_items(20))
  }

  started = Clock.monotonic()
  index = SuffixArray.new(sequences, less)
  built = Clock.monotonic()
  counts = fragments.map(fragment => index.count(fragment, less))
  counted = Clock.monotonic()
  hits = index.locate(fragments[0][..1], less)
  located = Clock.monotonic()
  repeats = index.longest_repeats()
  finished = Clock.monotonic()

  if counts.has(0) or any at in 0..3 { counts[at] != scan_count(sequences, fragments[at]) } {
    fail WrongAnswer { input, question: "count" }
  }

  is_at_each_hit = hits.all(hit => sequences[hit.sequence][hit.offset] == fragments[0][0])
  if not is_at_each_hit or hits.size != scan_count(sequences, fragments[0][..1]) {
    fail WrongAnswer { input, question: "locate" }
  }

  for repeat in repeats.first_items(3) {
    fragment = repeat.fragment(sequences)
    if not repeat.occurrences.all(at => sequences[at.sequence][at.offset..].starts_with(fragment)) {
      fail WrongAnswer { input, question: "longest_repeats" }
    }
  }

  Console.print(
    "{input.pad_end(16)} build {(built - started).ms()} ms, "
      + "count {(counted - built).micros() * 1000 / fragments.size} ns, "
      + "locate {hits.size} hits {(located - counted).ms()} ms, "
      + "repeats {(finished - located).ms()} ms"
  )
}

// As in source code, a few tokens are common and most are rare.
fn random_tokens(edit rng: random.Rng, size: Size) -> List<Text> {
  List.filled_by(size, _ => "name{rng.below(1 << rng.below(17))}")
}

pub fn run(size: SymbolCount) {
  var rng = random.new(1)
  measure("genome", List.filled_by(20, _ => random_bases(edit rng, size / 20)))
  measure("short reads", List.filled_by(size / 50, _ => random_bases(edit rng, 50)))
  measure("one symbol", [List.filled(size, u8('a'))])
  measure("Fibonacci word", [fibonacci_word(size)])
  measure("equal sequences", List.filled(100, random_bases(edit rng, size / 100)))
  measure("text tokens", List.filled_by(100, _ => random_tokens(edit rng, size / 100)))
  measure("all different", [List.filled_by(size, _ => rng.below(1 << 50))])
}
