// An index over sequences of any ordered symbol. Build it once, and then ask how often a fragment
// occurs, where it occurs, which fragments are repeated, and which the sequences share.
//
// Occurrences may overlap, but none runs from one sequence into the next. No symbol is reserved.

pub module

part src/proofs/suffixes

import ./src/alphabet { Alphabet, is_text_of }
import ./src/codes { separator }
import ./src/intervals { Wanted }
import ./src/layout { Layout, places_compare }
import ./src/maximal
import ./src/meaning {
  are_occurrences, fragment_at, has_room, is_earlier, is_repeated, occurrence_count, occurs,
  starts_at,
}
import ./src/search { Slots }
import ./src/suffix_order { shared, shared_is_longest, stays_inside }
import ./src/symbol_order {
  is_code_of, is_consistent, is_ranked, spellings_agree, spells, start_of, third_fits_in,
  tie_shares_code, ties,
}
import ./src/tables { Tables, are_ascending, slots_count_positions }

// A place where a fragment starts. Its `sequence` is a position in the list that was indexed, and
// its `offset` is a position in that sequence.
pub type Occurrence = layout.Occurrence

// It keeps its own copy of what it needs from the sequences, and never changes once it's built.
pub type SuffixArray<Symbol> { alphabet: Alphabet<Symbol>, tables: Tables, layout: Layout }

// What building has to achieve. The claims on the answers hold for any index that meets this.
spec fn SuffixArray.is_index_of(
  self,
  sequences: [List<Symbol>],
  before: fn(Symbol, Symbol) -> Bool,
) -> Bool {
  lays_out(@layout, sequences)
    and is_text_of(@alphabet.symbols(), @tables.text(), sequences, before)
    and @tables.has_sorted_suffixes()
}

spec fn lays_out<Symbol>(layout: Layout, sequences: [List<Symbol>]) -> Bool {
  layout.starts.size == sequences.size
    and every number, sequence in sequences { layout.length(number) == sequence.size }
}

// Indexes the sequences. This costs a sort of the symbols, and then time that's linear in their
// total length.
//
// before(a, b) says whether a comes before b, as it does for sort_with. Two symbols are the same if
// neither comes before the other. It panics if a symbol comes before itself, as it would with <=.
pub fn SuffixArray.new<Symbol: Copy>(
  sequences: [List<Symbol>],
  before: fn(Symbol, Symbol) -> Bool,
) -> SuffixArray<Symbol> {
  // That the suffixes are sorted is the one thing here that's only tested.
  claim if is_consistent(before) and result.tables.has_sorted_suffixes() {
    result.is_index_of(sequences, before)
  }

  (alphabet, tables) = tables.build(sequences, before)
  SuffixArray { alphabet, tables, layout: Layout.new(sequences.map(sequence => sequence.size)) }
}

// Returns how often the fragment occurs. An empty one occurs at every offset of every sequence,
// including its end. Pass the comparison that the index was built with.
//
// At worst, this takes the fragment's length times the logarithm of the sequences' total length.
pub fn SuffixArray.count(self, fragment: [Symbol], before: fn(Symbol, Symbol) -> Bool) -> Size {
  claim terminates
  claim every sequences: List<List<Symbol>> {
    if is_consistent(before) and @is_index_of(sequences, before) {
      result == occurrence_count(sequences, sequences.size, fragment, before)
    }
  }

  slots = @tables.find(@alphabet, fragment, before)
  prove every sequences: List<List<Symbol>> {
    if is_consistent(before) and @is_index_of(sequences, before) {
      slots.size() == occurrence_count(sequences, sequences.size, fragment, before)
    }
  } by {
    index_is_ready(self, sequences, before)
    slots_count_positions(@tables, slots)
    positions_count_occurrences(self, sequences, sequences.size, slots, fragment, before)
  }

  slots.size()
}

// Returns each occurrence that `count` counts, ordered by sequence and then by offset. This takes
// as long as counting, plus constant time for each.
pub fn SuffixArray.locate(
  self,
  fragment: [Symbol],
  before: fn(Symbol, Symbol) -> Bool,
) -> List<Occurrence> {
  claim terminates
  claim every sequences: List<List<Symbol>> {
    if is_consistent(before) and @is_index_of(sequences, before) {
      are_occurrences(result, sequences, fragment, before)
    }
  }

  slots = @tables.find(@alphabet, fragment, before)
  hits = @tables.occurrences(slots, @layout)
  prove every sequences: List<List<Symbol>> {
    if is_consistent(before) and @is_index_of(sequences, before) {
      are_occurrences(hits, sequences, fragment, before)
    }
  } by {
    index_is_ready(self, sequences, before)
    hits_are_occurrences(self, sequences, slots, hits, fragment, before)
  }

  hits
}

// A fragment that occurs more than once. Its occurrences are ordered as `locate` orders them.
pub type Repeat { pub readonly length: Size, pub readonly occurrences: List<Occurrence> }
  where length > 0 and occurrences.size >= 2

// Returns every fragment that's longest among those that occur at least twice, whether in one
// sequence or in several, ordered by first occurrence. If no symbol occurs twice, there are none.
//
// This takes time that's linear in the sequences' total length.
pub fn SuffixArray.longest_repeats(self) -> List<Repeat> {
  spec is_built = @tables.has_sorted_suffixes() and @layout.size == @tables.text().size
  claim if is_built { @has_longest(result) }

  (length, runs) = @tables.longest_repeats()
  var repeats =
    runs.map(slots => Repeat { length, occurrences: @tables.occurrences(slots, @layout) })
  spec unsorted = repeats
  repeats.sort_by_int(repeat => @layout.position_of(repeat.occurrences[0]))
  proof if is_built { runs_make_repeats(self, length, runs, unsorted, repeats) }
  repeats
}

// This is the claim on `longest_repeats` in the user's terms. It's here since it needs the
// comparison, which that function isn't given.
pub proof fn longest_repeats_are_right<Symbol>(
  index: SuffixArray<Symbol>,
  sequences: [List<Symbol>],
  before: fn(Symbol, Symbol) -> Bool,
) {
  require is_consistent(before), index.is_index_of(sequences, before)
  claim if index.longest_repeats() returns repeats {
    are_longest_repeats(repeats, sequences, before)
  }

  index_is_ready(index, sequences, before)
  prove every repeats: List<Repeat> {
    if index.has_longest(repeats) { are_longest_repeats(repeats, sequences, before) }
  } by {
    longest_in_text_are_longest(index, sequences, repeats, before)
  }
}

spec fn are_longest_repeats<Symbol>(
  repeats: [Repeat],
  sequences: [List<Symbol>],
  before: fn(Symbol, Symbol) -> Bool,
) -> Bool {
  length = repeats.first()?.length else 0

  // Each has all the occurrences of the fragment at its first, and a Repeat has at least two.
  are_whole = every repeat in repeats {
    first = repeat.occurrences[0]
    repeat.length == length
      and has_room(sequences, first, length)
      and are_occurrences(
        repeat.occurrences,
        sequences,
        fragment_at(sequences, first, length),
        before,
      )
  }

  // So none is given twice.
  are_in_order = every at in 1..repeats.size {
    is_earlier(repeats[at - 1].occurrences[0], repeats[at].occurrences[0])
  }

  // Nothing longer is repeated, and nothing as long is left out.
  are_all = every a: Occurrence {
    every b: Occurrence {
      every size: Size {
        if is_repeated(sequences, a, b, size, before) {
          size < length or (size == length and repeats.any(repeat => repeat.occurrences.has(a)))
        }
      }
    }
  }

  are_whole and are_in_order and are_all
}

// Returns the repeat's symbols at its first occurrence. Pass the sequences that were indexed.
pub fn Repeat.fragment<Symbol>(self, sequences: [List<Symbol>]) -> [Symbol] {
  from sequences
  claim has_room(sequences, @occurrences[0], @length)
    and identical(result, fragment_at(sequences, @occurrences[0], @length))

  first = @occurrences[0]
  sequences[first.sequence][first.offset..first.offset + @length]
}

// A fragment that occurs at least twice, and would lose an occurrence if any symbol were added at
// either end. It has a `length`, an `occurrence_count`, the `sequence_count` of different sequences
// that it occurs in, and its `first` occurrence. `repeat.fragment(sequences)` gives its symbols.
pub type MaximalRepeat = maximal.MaximalRepeat

// Returns each maximal repeat that has at least min_length symbols, and occurs in at least
// min_sequences different sequences. A minimum below 1 acts as 1. The longest come first, and equal
// lengths are ordered by first occurrence.
//
// For n symbols this takes at worst n log n time, however many occurrences the repeats have.
pub fn SuffixArray.maximal_repeats(
  self,
  min_length: Int,
  min_sequences: Int,
) -> List<MaximalRepeat> {
  @tables.maximal_repeats(@layout, Wanted { min_length, min_sequences, only_longest: false })
}

// Returns the repeats that tie for longest in `maximal_repeats(1, min_sequences)`, in the same
// order. This takes at worst n log n time too, but doesn't hold the shorter ones in memory.
pub fn SuffixArray.longest_shared_repeats(self, min_sequences: Int) -> List<MaximalRepeat> {
  @tables.maximal_repeats(@layout, Wanted { min_length: 1, min_sequences, only_longest: true })
}

// Returns what `locate` would for the repeat's fragment, in constant time for each occurrence.
//
// The repeat has to come from this index, which can't tell if it doesn't. One from another index
// either panics, or gives places in this one that have nothing to do with it.
pub fn SuffixArray.locate_repeat(self, repeat: MaximalRepeat) -> List<Occurrence> {
  @tables.locate_repeat(repeat, @layout)
}
