// Carries the longest repeats over from the text to the user's sequences.

part of suffixes

import ../../meaning { is_earlier, is_repeated }
import ../../search { Slots }
import ../../suffix_order { shared, shared_is_longest }
import ../../symbol_order { spellings_agree }
import ../../tables { are_ascending }

// How many codes the text has in common at two places.
spec fn SuffixArray.shared_at(self, a: Occurrence, b: Occurrence) -> Int {
  require @layout.has(a), @layout.has(b)

  shared(@tables.text(), @layout.position(a), @layout.position(b))
}

// Whether a repeat has just the places that share its length with its first, in order.
spec fn SuffixArray.has_repeat(self, repeat: Repeat) -> Bool {
  opaque

  are_ascending(@layout, repeat.occurrences) and every place: Occurrence {
    repeat.occurrences.has(place)
      == (@layout.has(place) and @shared_at(repeat.occurrences[0], place) >= repeat.length)
  }
}

// This says of the text what `are_longest_repeats` does of the sequences.
spec fn SuffixArray.has_longest(self, repeats: [Repeat]) -> Bool {
  length = repeats.first()?.length else 0
  (every repeat in repeats { repeat.length == length and @has_repeat(repeat) })
    and (every at in 1..repeats.size {
      is_earlier(repeats[at - 1].occurrences[0], repeats[at].occurrences[0])
    })
    and every a: Occurrence {
      every b: Occurrence {
        if a != b and @layout.has(a) and @layout.has(b) {
          @shared_at(a, b) <= length
            and if @shared_at(a, b) == length > 0 {
              repeats.any(repeat => repeat.occurrences.has(a))
            }
        }
      }
    }
}

proof fn run_makes_repeat<Symbol>(index: SuffixArray<Symbol>, run: Slots, repeat: Repeat) {
  spec first = repeat.occurrences[0]

  require index.layout.size == index.tables.text().size, index.tables.is_repeat(run, repeat.length)
  require index.tables.are_places_of(run, index.layout, repeat.occurrences)

  claim index.has_repeat(repeat)
  claim index.layout.has(first) and run.has(index.tables.slot_for(index.layout.position(first)))
}

spec fn SuffixArray.first_position(self, repeat: Repeat) -> Int {
  (@layout.starts.get(repeat.occurrences[0].sequence) else 0) + repeat.occurrences[0].offset
}

// The runs' repeats are the longest, once they're sorted.
proof fn runs_make_repeats<Symbol>(
  index: SuffixArray<Symbol>,
  length: Int,
  runs: [Slots],
  unsorted: [Repeat],
  repeats: [Repeat],
) {
  require index.layout.size == index.tables.text().size, index.tables.are_longest(length, runs)
  require unsorted.size == runs.size, is_permutation(repeats, unsorted)
  require every at, repeat in unsorted {
    repeat.length == length
      and index.tables.are_places_of(runs[at], index.layout, repeat.occurrences)
  }

  require every at in 1..repeats.size {
    index.first_position(repeats[at - 1]) <= index.first_position(repeats[at])
  }

  claim index.has_longest(repeats)

  prove every at, repeat in unsorted {
    index.has_repeat(repeat)
      and index.layout.has(repeat.occurrences[0])
      and runs[at].has(index.tables.slot_for(index.first_position(repeat)))
  } by {
    run_makes_repeat(index, runs[at], repeat)
  }

  prove every a: Occurrence {
    every b: Occurrence {
      if a != b and index.layout.has(a) and index.layout.has(b) {
        index.shared_at(a, b) <= length
          and if index.shared_at(a, b) == length > 0 {
            repeats.any(repeat => repeat.occurrences.has(a))
          }
      }
    }
  }
}

// Two places share some codes just if the second has the symbols that the first does.
proof fn sharing_is_repeating<Symbol>(
  index: SuffixArray<Symbol>,
  sequences: [List<Symbol>],
  a: Occurrence,
  b: Occurrence,
  length: Int,
  before: fn(Symbol, Symbol) -> Bool,
) {
  require is_consistent(before), index.is_index_of(sequences, before), length > 0
  require index.layout.has(a), index.layout.has(b)
  claim (index.shared_at(a, b) >= length)
    == (has_room(sequences, a, length)
      and occurs(sequences, b, fragment_at(sequences, a, length), before))

  (text, alphabet) = (index.tables.text(), index.alphabet.symbols())
  (first, second) = (index.layout.position(a), index.layout.position(b))
  shared_is_longest(text, first, second, length)
  if has_room(sequences, a, length) {
    fragment = fragment_at(sequences, a, length)

    spelling_is_occurrence(index, sequences, b, fragment, before)
    spellings_agree(alphabet, text, first, second, fragment, before)
  } else {
    layout_has_starts(index.layout, sequences, a.sequence)
  }
}

proof fn repeat_is_whole<Symbol>(
  index: SuffixArray<Symbol>,
  sequences: [List<Symbol>],
  repeat: Repeat,
  before: fn(Symbol, Symbol) -> Bool,
) {
  spec first = repeat.occurrences[0]

  require is_consistent(before), index.is_index_of(sequences, before), index.has_repeat(repeat)

  claim has_room(sequences, first, repeat.length)
    and are_occurrences(
      repeat.occurrences,
      sequences,
      fragment_at(sequences, first, repeat.length),
      before,
      :anywhere,
    )

  unfold index.has_repeat(repeat)
  hits = repeat.occurrences
  prove hits.has(first)
  sharing_is_repeating(index, sequences, first, first, repeat.length, before)
}

proof fn longest_in_text_are_longest<Symbol>(
  index: SuffixArray<Symbol>,
  sequences: [List<Symbol>],
  repeats: [Repeat],
  before: fn(Symbol, Symbol) -> Bool,
) {
  require is_consistent(before), index.is_index_of(sequences, before), index.has_longest(repeats)
  claim are_longest_repeats(repeats, sequences, before)

  prove every repeat in repeats {
    has_room(sequences, repeat.occurrences[0], repeat.length)
      and are_occurrences(
        repeat.occurrences,
        sequences,
        fragment_at(sequences, repeat.occurrences[0], repeat.length),
        before,
        :anywhere,
      )
  } by {
    repeat_is_whole(index, sequences, repeat, before)
  }

  prove every a: Occurrence {
    every b: Occurrence {
      every size: Size {
        if is_repeated(sequences, a, b, size, before) {
          index.layout.has(a) and index.layout.has(b) and index.shared_at(a, b) >= size
        }
      }
    }
  } by {
    sharing_is_repeating(index, sequences, a, b, size, before)
  }
}
