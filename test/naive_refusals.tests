// Gives one index's repeats to another, and compares what it does with what naive ranks say.

import random
import sim
import suffixes { SuffixArray }
import ./helpers { answer_for, less, refusal, show, split }
import ./naive
import ./samples

// Each of these is made at one place in one sequence.
type Change =
  | nothing
  | shift_every_symbol
  | replace_symbol
  | insert_symbol
  | remove_symbol
  | swap_with_last_symbol
  | cut_sequence
  | swap_with_last_sequence
  | add_empty_sequence

// An index gives a repeat's true places if its symbols rank as the lister's do, and else refuses
// it.
fn expect_places_or_refusal(listed: [List<Int>], asked: [List<Int>]) {
  (lister, index) = (SuffixArray.new(listed, less), SuffixArray.new(asked, less))
  are_alike = naive.ranks(listed) == naive.ranks(asked)
  for repeat in lister.maximal_repeats(1, 1).last_items(2) + lister.longest_shared_repeats(2) {
    places = show(naive.scan(listed, repeat.fragment(listed)))
    expect answer_for(repeat, index) == if are_alike { places[..] } else { refusal }
  }
}

fn small_collections() -> List<List<List<Int>>> {
  var collections = List<List<List<Int>>>()
  samples.each_text(3, 4, text => collections.push(split(text)))
  collections
}

test "of any two small collections, one locates the other's repeats only if they rank alike" {
  sim.allow_panics(1000)
  listed = each(small_collections())
  for asked in small_collections() { expect_places_or_refusal(listed, asked) }
}

test "after any change to a collection, its old repeats are located only if it ranks as it did" (
  seed: u32,
  change: Change,
) {
  sim.allow_panics(1000)
  var rng = random.new(seed)
  kind_count = [1, 2, 4, 15, 16, 300][rng.below(6)]
  phrase = List.filled_by(1 + rng.below(200), _ => rng.below(kind_count))
  listed = List.filled_by(2 + rng.below(3), _ => phrase[rng.below(phrase.size)..].list())

  var asked = copy listed
  number = rng.below(asked.size)
  (at, last) = (rng.below(asked[number].size), asked[number].size - 1)
  match change {
    :nothing => {}
    :shift_every_symbol => asked = asked.map(sequence => sequence.map(symbol => 2 * symbol + 1))
    :replace_symbol => asked[number][at] = rng.below(kind_count + 1)
    :insert_symbol => asked[number].insert(at, rng.below(kind_count + 1))
    :remove_symbol => _ = asked[number].remove(at)
    :swap_with_last_symbol => asked[number].swap(at, last)
    :cut_sequence => {
      rest = asked[number].split_off(at)
      asked.insert(number + 1, rest)
    }
    :swap_with_last_sequence => asked.swap(number, asked.size - 1)
    :add_empty_sequence => asked.push([])
  }

  expect_places_or_refusal(listed, asked)
  expect_places_or_refusal(asked, listed)
}
