// An index over sequences of any ordered symbol. Build it once, and then ask how often a fragment
// occurs, where it occurs, which fragments are repeated, and which the sequences share.
//
// Occurrences may overlap, but none runs from one sequence into the next. No symbol is reserved.
//
// src/meaning.stet defines the words that the claims use, and src/claims.stet says what the claims
// on repeats mean for your sequences.

pub module

part src/claims
part src/proofs/suffixes/longest_repeats
part src/proofs/suffixes/maximal_repeats
part src/proofs/suffixes/occurrences

import ./src/alphabet { Alphabet }
import ./src/anchors
import ./src/intervals { Wanted }
import ./src/layout { Layout }
import ./src/maximal { slots_of_repeat }
import ./src/meaning { are_occurrences, fragment_at, has_room, occurrence_count }
import ./src/symbol_order { is_consistent }
import ./src/tables { Tables, matches_count_positions }

// A place where a fragment starts. Its `sequence` is a position in the list that was indexed, and
// its `offset` is a position in that sequence.
pub type Occurrence = layout.Occurrence

// Where in a sequence a fragment has to lie: `:anywhere`, at its `:start`, at its `:end`, or at
// both at once as the `:whole` of it.
pub type Anchor = anchors.Anchor

// It keeps its own copy of what it needs from the sequences, and never changes once it's built.
pub type SuffixArray<Symbol> { alphabet: Alphabet<Symbol>, tables: Tables, layout: Layout }

// Indexes the sequences. This costs a sort of the symbols, and then time that's linear in their
// total length.
//
// before(a, b) says whether a comes before b, as it does for sort_with. Two symbols are the same if
// neither comes before the other. It panics if a symbol comes before itself, as it would with <=.
pub fn SuffixArray.new<Symbol: Copy>(
  sequences: [List<Symbol>],
  before: fn(Symbol, Symbol) -> Bool,
) -> SuffixArray<Symbol> {
  // That the suffixes are sorted is the one thing here that's only tested.
  claim if is_consistent(before) and result.tables.has_sorted_suffixes() {
    result.is_index_of(sequences, before)
  }

  (alphabet, tables) = tables.build(sequences, before)
  SuffixArray { alphabet, tables, layout: Layout.new(sequences.map(sequence => sequence.size)) }
}

// Returns how often the fragment occurs where the anchor says. An empty one occurs at every offset
// of every sequence, including its end. Pass the comparison that the index was built with.
//
// At worst, this takes the fragment's length times the logarithm of the sequences' total length.
pub fn SuffixArray.count(
  self,
  fragment: [Symbol],
  before: fn(Symbol, Symbol) -> Bool,
  anchor: Anchor = :anywhere,
) -> Size {
  claim terminates
  claim every sequences: List<List<Symbol>> {
    if is_consistent(before) and @is_index_of(sequences, before) {
      result == occurrence_count(sequences, sequences.size, fragment, before, anchor)
    }
  }

  matches = @tables.find(@alphabet, fragment, before, anchor)
  prove every sequences: List<List<Symbol>> {
    if is_consistent(before) and @is_index_of(sequences, before) {
      matches.size() == occurrence_count(sequences, sequences.size, fragment, before, anchor)
    }
  } by {
    index_is_ready(self, sequences, before)
    matches_count_positions(@tables, matches)
    positions_count_occurrences(self, sequences, sequences.size, matches, fragment, before, anchor)
  }

  matches.size()
}

// Returns each occurrence that `count` counts, ordered by sequence and then by offset. An offset is
// where the fragment begins, whatever the anchor.
//
// This takes as long as counting, plus constant time for each occurrence.
pub fn SuffixArray.locate(
  self,
  fragment: [Symbol],
  before: fn(Symbol, Symbol) -> Bool,
  anchor: Anchor = :anywhere,
) -> List<Occurrence> {
  claim terminates
  claim every sequences: List<List<Symbol>> {
    if is_consistent(before) and @is_index_of(sequences, before) {
      are_occurrences(result, sequences, fragment, before, anchor)
    }
  }

  matches = @tables.find(@alphabet, fragment, before, anchor)
  hits = @tables.locate(matches, @layout)
  prove every sequences: List<List<Symbol>> {
    if is_consistent(before) and @is_index_of(sequences, before) {
      are_occurrences(hits, sequences, fragment, before, anchor)
    }
  } by {
    index_is_ready(self, sequences, before)
    matches_can_be_located(self, sequences, matches, before)
    hits_are_occurrences(self, sequences, matches, hits, fragment, before, anchor)
  }

  hits
}

// A fragment that occurs more than once. Its occurrences are ordered as `locate` orders them.
pub type Repeat { pub readonly length: Size, pub readonly occurrences: List<Occurrence> }
  where length > 0 and occurrences.size >= 2

// Returns every fragment that's longest among those that occur at least twice, whether in one
// sequence or in several, ordered by first occurrence. If no symbol occurs twice, there are none.
//
// This takes time that's linear in the sequences' total length.
pub fn SuffixArray.longest_repeats(self) -> List<Repeat> {
  claim if @tables.is_sorted_for(@layout) { @has_longest(result) }

  (length, runs) = @tables.longest_repeats()
  var repeats =
    runs.map(slots => Repeat { length, occurrences: @tables.occurrences(slots, @layout) })
  spec unsorted = repeats
  repeats.sort_by_int(repeat => @layout.position_of(repeat.occurrences[0]))
  proof if @tables.is_sorted_for(@layout) {
    runs_make_repeats(self, length, runs, unsorted, repeats)
  }

  repeats
}

// Returns the repeat's symbols at its first occurrence. Pass the sequences that were indexed.
pub fn Repeat.fragment<Symbol>(self, sequences: [List<Symbol>]) -> [Symbol] {
  from sequences
  claim has_room(sequences, @occurrences[0], @length)
    and identical(result, fragment_at(sequences, @occurrences[0], @length))

  first = @occurrences[0]
  sequences[first.sequence][first.offset..first.offset + @length]
}

// A fragment that occurs at least twice, and would lose an occurrence if any symbol were added at
// either end. It has a `length`, an `occurrence_count`, the `sequence_count` of different sequences
// that it occurs in, and its `first` occurrence. `repeat.fragment(sequences)` gives its symbols.
pub type MaximalRepeat = maximal.MaximalRepeat

// Returns each maximal repeat that has at least min_length symbols, and occurs in at least
// min_sequences different sequences. A minimum below 1 acts as 1. The longest come first, and equal
// lengths are ordered by first occurrence.
//
// For n symbols this takes at worst n log n time, however many occurrences the repeats have.
pub fn SuffixArray.maximal_repeats(
  self,
  min_length: Int,
  min_sequences: Int,
) -> List<MaximalRepeat> {
  claim every repeat in result { @tables.owns(repeat) }
  claim if @tables.is_sorted_for(@layout) {
    @tables.lists(result, @layout, Wanted { min_length, min_sequences, only_longest: false })
  }

  @tables.maximal_repeats(@layout, Wanted { min_length, min_sequences, only_longest: false })
}

// Returns the repeats that tie for longest in `maximal_repeats(1, min_sequences)`, in the same
// order. This takes at worst n log n time too, but doesn't hold the shorter ones in memory.
pub fn SuffixArray.longest_shared_repeats(self, min_sequences: Int) -> List<MaximalRepeat> {
  claim every repeat in result { @tables.owns(repeat) }
  claim if @tables.is_sorted_for(@layout) {
    @tables.lists(result, @layout, Wanted { min_length: 1, min_sequences, only_longest: true })
  }

  @tables.maximal_repeats(@layout, Wanted { min_length: 1, min_sequences, only_longest: true })
}

// Returns what `locate` would for the repeat's fragment, in constant time for each occurrence.
//
// It panics if another index listed the repeat. Indexes whose symbols rank alike at every position
// of every sequence count as the same, as a copy does. Others are told apart by a 64-bit hash.
pub fn SuffixArray.locate_repeat(self, repeat: MaximalRepeat) -> List<Occurrence> {
  // It never returns for a repeat with another fingerprint.
  claim @tables.owns(repeat)
  claim if @tables.is_sorted_for(@layout) {
    @tables.are_places_of(slots_of_repeat(repeat), @layout, result)
  }

  @tables.locate_repeat(repeat, @layout)
}
