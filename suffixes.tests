// Compares every answer with a naive scan's, on all small collections and on generated ones. The
// worked examples are in test/examples.tests.

import random
import ./test/helpers { as_ints, less, split }
import ./test/naive
import ./test/samples

// The widths that an index's codes and positions can have.
type Width = few_codes | many_codes | long_text | long_text_of_many_codes

type Letter = Int where -1 <= it <= 1

// Can give an index 64-bit positions without its having billions of symbols.
fn index_at_width(sequences: [List<Int>], is_long: Bool) -> SuffixArray<Int> {
  (alphabet, built) = tables.build(sequences, less, if is_long { 0 } else { u32.max_value() })
  expect (built is :long_text(_)) == (is_long and not sequences.is_empty())
  SuffixArray { ..SuffixArray.new(sequences, less), alphabet, tables: built }
}

fn expect_naive_answers(take sequences: List<List<Int>>, fragments: [List<Int>], width: Width) {
  if width is :many_codes | :long_text_of_many_codes {
    sequences.push(List.filled_by(256, at => 1000 + at))
  }

  index = index_at_width(sequences, is_long: width is :long_text | :long_text_of_many_codes)
  for fragment in fragments {
    expected = naive.scan(sequences, fragment)
    expect index.count(fragment, less) == expected.size
    expect index.locate(fragment, less) == expected
    expect_naive_edges(index, sequences, fragment)
  }

  repeats = index.longest_repeats()
  expect repeats.map(repeat => repeat.fragment(sequences).list())
    == naive.longest_repeats(sequences)
  for repeat in repeats {
    expect repeat.occurrences == naive.scan(sequences, repeat.fragment(sequences))
  }

  expect repeats == index.longest_shared_repeats(1).map(repeat => {
    Repeat { length: repeat.length, occurrences: index.locate_repeat(repeat) }
  })

  expect_naive_maximal_repeats(index, sequences)
}

fn expect_naive_edges(index: SuffixArray<Int>, sequences: [List<Int>], fragment: [Int]) {
  for (anchor, expected) in [
    (Anchor.start, naive.scan_starts(sequences, fragment)),
    (Anchor.end, naive.scan_ends(sequences, fragment)),
    (Anchor.whole, naive.scan_wholes(sequences, fragment)),
  ] {
    expect index.count(fragment, less, anchor) == expected.size
    expect index.locate(fragment, less, anchor) == expected
  }
}

fn expect_naive_maximal_repeats(index: SuffixArray<Int>, sequences: [List<Int>]) {
  all = index.maximal_repeats(1, 1)
  expect all.map(repeat => repeat.fragment(sequences).list()) == naive.maximal_repeats(sequences)
  for repeat in all {
    fragment = repeat.fragment(sequences)
    hits = naive.scan(sequences, fragment)
    expect index.locate_repeat(repeat) == hits
    expect repeat.occurrence_count == hits.size and repeat.first == hits[0]
    expect repeat.sequence_count == Set.of(hits.map(hit => hit.sequence)).size
  }

  for min_sequences in 1..=4 {
    shared = all.filter(repeat => repeat.sequence_count >= min_sequences)
    expect index.longest_shared_repeats(min_sequences)
      == shared.filter(repeat => repeat.length == shared[0].length)
    for min_length in [1, 2, 5] {
      expect index.maximal_repeats(min_length, min_sequences)
        == shared.filter(repeat => repeat.length >= min_length)
    }
  }
}

test "every small collection has the naive answers for every short fragment" {
  var fragments = List<List<Int>>()
  samples.each_text(3, 3, fragment => fragments.push(as_ints(fragment)))
  samples.each_text(3, 7, text => expect_naive_answers(split(text), fragments, :few_codes))
}

test "any collection has the naive answers" (
  sequences: List<List<Letter>>,
  fragment: List<Letter>,
  width: Width,
) {
  widened = sequences.map(sequence => sequence.map(letter => Int(letter)))
  expect_naive_answers(widened, widened + [fragment.map(letter => Int(letter))], width)
}

test "a repetitive collection has the naive answers for long fragments and near misses" (
  seed: u32,
  width: Width,
) {
  text =
    samples.repetitive_text(seed, 400, 12).map(code => if code == 0 { 0 } else { 1 + code % 3 })
  joined = as_ints(text.filter(code => code != 0))
  var fragments = List<List<Int>>()
  for start in 0..joined.size by 7 {
    fragment = joined[start..].first_items(1 + start % 23).list()
    fragments.push(fragment + [2])
    fragments.push(fragment)
  }

  expect_naive_answers(split(text), fragments, width)
}

test "any size of alphabet has the naive answers, with rare symbols and ones that it lacks" (
  seed: u32,
) {
  // The symbols are even, so each odd number is absent, and falls just after one that isn't.
  var rng = random.new(seed)
  kind_count = [1, 2, 7, 8, 15, 16, 127, 128, 300][rng.below(9)]
  kinds = List.filled_by(kind_count, kind => 2 * kind)
  phrase = List.filled_by(40, _ => kinds[rng.below(kind_count)])
  var sequences: List<List<Int>> = [kinds], fragments = List<List<Int>>()
  for _ in 0..30 {
    sequences.push(phrase[rng.below(5)..30 + rng.below(11)].list())
  }

  for _ in 0..20 {
    var fragment = (phrase + phrase)[rng.below(40)..][..1 + rng.below(40)].list()
    fragments.push(fragment)
    at = rng.below(fragment.size)
    fragment[at] += [-1, 1, 2][rng.below(3)]
    fragments.push(fragment)
  }

  expect_naive_answers(sequences, fragments, :few_codes)
}

test "many sequences that are nearly equal have the naive answers at their edges" (seed: u32) {
  // The phrase is longer than any window of codes, so a search for it takes several steps.
  var rng = random.new(seed)
  kind_count = [1, 3, 300][rng.below(3)]
  phrase = List.filled_by(64, _ => rng.below(kind_count))
  sequences = List.filled_by(40, _ => {
    var sequence = phrase[rng.below(2)..phrase.size - rng.below(10)].list()
    if rng.below(2) == 0 { sequence[rng.below(sequence.size)] = rng.below(kind_count) }
    sequence
  })

  index = SuffixArray.new(sequences, less)
  for sequence in sequences.first_items(2) + sequences.last_items(2) {
    cut = rng.below(sequence.size)
    for fragment in [sequence[..], sequence[..cut], sequence[cut..]] {
      expect_naive_edges(index, sequences, fragment)
    }
  }
}
