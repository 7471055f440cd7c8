// An index over sequences of any ordered symbol. Build it once, and then ask how often a fragment
// occurs, where it occurs, which fragments are repeated, and which the sequences share.
//
// Occurrences may overlap, but none runs from one sequence into the next. No symbol is reserved.

pub module

part src/proofs/suffixes/longest_repeats
part src/proofs/suffixes/maximal_repeats
part src/proofs/suffixes/occurrences

import ./src/alphabet { Alphabet, is_text_of }
import ./src/anchors
import ./src/intervals { Wanted }
import ./src/layout { Layout }
import ./src/maximal { comes_before, slots_of_repeat }
import ./src/meaning { are_occurrences, fragment_at, has_room, is_maximal_repeat, occurrence_count }
import ./src/symbol_order { is_consistent }
import ./src/tables { Tables, matches_count_positions, slots_count_positions }

// A place where a fragment starts. Its `sequence` is a position in the list that was indexed, and
// its `offset` is a position in that sequence.
pub type Occurrence = layout.Occurrence

// Where in a sequence a fragment has to lie: `:anywhere`, at its `:start`, at its `:end`, or at
// both at once as the `:whole` of it.
pub type Anchor = anchors.Anchor

// It keeps its own copy of what it needs from the sequences, and never changes once it's built.
pub type SuffixArray<Symbol> { alphabet: Alphabet<Symbol>, tables: Tables, layout: Layout }

// What building has to achieve. The claims on the answers hold for any index that meets this.
spec fn SuffixArray.is_index_of(
  self,
  sequences: [List<Symbol>],
  before: fn(Symbol, Symbol) -> Bool,
) -> Bool {
  lays_out(@layout, sequences)
    and is_text_of(@alphabet.symbols(), @tables.text(), sequences, before)
    and @tables.has_sorted_suffixes()
}

spec fn lays_out<Symbol>(layout: Layout, sequences: [List<Symbol>]) -> Bool {
  layout.starts.size == sequences.size
    and every number, sequence in sequences { layout.length(number) == sequence.size }
}

// Indexes the sequences. This costs a sort of the symbols, and then time that's linear in their
// total length.
//
// before(a, b) says whether a comes before b, as it does for sort_with. Two symbols are the same if
// neither comes before the other. It panics if a symbol comes before itself, as it would with <=.
pub fn SuffixArray.new<Symbol: Copy>(
  sequences: [List<Symbol>],
  before: fn(Symbol, Symbol) -> Bool,
) -> SuffixArray<Symbol> {
  // That the suffixes are sorted is the one thing here that's only tested.
  claim if is_consistent(before) and result.tables.has_sorted_suffixes() {
    result.is_index_of(sequences, before)
  }

  (alphabet, tables) = tables.build(sequences, before)
  SuffixArray { alphabet, tables, layout: Layout.new(sequences.map(sequence => sequence.size)) }
}

// Returns how often the fragment occurs where the anchor says. An empty one occurs at every offset
// of every sequence, including its end. Pass the comparison that the index was built with.
//
// At worst, this takes the fragment's length times the logarithm of the sequences' total length.
pub fn SuffixArray.count(
  self,
  fragment: [Symbol],
  before: fn(Symbol, Symbol) -> Bool,
  anchor: Anchor = :anywhere,
) -> Size {
  claim terminates
  claim every sequences: List<List<Symbol>> {
    if is_consistent(before) and @is_index_of(sequences, before) {
      result == occurrence_count(sequences, sequences.size, fragment, before, anchor)
    }
  }

  matches = @tables.find(@alphabet, fragment, before, anchor)
  prove every sequences: List<List<Symbol>> {
    if is_consistent(before) and @is_index_of(sequences, before) {
      matches.size() == occurrence_count(sequences, sequences.size, fragment, before, anchor)
    }
  } by {
    index_is_ready(self, sequences, before)
    matches_count_positions(@tables, matches)
    positions_count_occurrences(self, sequences, sequences.size, matches, fragment, before, anchor)
  }

  matches.size()
}

// Returns each occurrence that `count` counts, ordered by sequence and then by offset. An offset is
// where the fragment begins, whatever the anchor.
//
// This takes as long as counting, plus constant time for each occurrence.
pub fn SuffixArray.locate(
  self,
  fragment: [Symbol],
  before: fn(Symbol, Symbol) -> Bool,
  anchor: Anchor = :anywhere,
) -> List<Occurrence> {
  claim terminates
  claim every sequences: List<List<Symbol>> {
    if is_consistent(before) and @is_index_of(sequences, before) {
      are_occurrences(result, sequences, fragment, before, anchor)
    }
  }

  matches = @tables.find(@alphabet, fragment, before, anchor)
  hits = @tables.locate(matches, @layout)
  prove every sequences: List<List<Symbol>> {
    if is_consistent(before) and @is_index_of(sequences, before) {
      are_occurrences(hits, sequences, fragment, before, anchor)
    }
  } by {
    index_is_ready(self, sequences, before)
    matches_can_be_located(self, sequences, matches, before)
    hits_are_occurrences(self, sequences, matches, hits, fragment, before, anchor)
  }

  hits
}

// A fragment that occurs more than once. Its occurrences are ordered as `locate` orders them.
pub type Repeat { pub readonly length: Size, pub readonly occurrences: List<Occurrence> }
  where length > 0 and occurrences.size >= 2

// Returns every fragment that's longest among those that occur at least twice, whether in one
// sequence or in several, ordered by first occurrence. If no symbol occurs twice, there are none.
//
// This takes time that's linear in the sequences' total length.
pub fn SuffixArray.longest_repeats(self) -> List<Repeat> {
  claim if @tables.is_sorted_for(@layout) { @has_longest(result) }

  (length, runs) = @tables.longest_repeats()
  var repeats =
    runs.map(slots => Repeat { length, occurrences: @tables.occurrences(slots, @layout) })
  spec unsorted = repeats
  repeats.sort_by_int(repeat => @layout.position_of(repeat.occurrences[0]))
  proof if @tables.is_sorted_for(@layout) {
    runs_make_repeats(self, length, runs, unsorted, repeats)
  }

  repeats
}

// This is the claim on `longest_repeats` in the user's terms. It's here since it needs the
// comparison, which that function isn't given.
pub proof fn longest_repeats_are_right<Symbol>(
  index: SuffixArray<Symbol>,
  sequences: [List<Symbol>],
  before: fn(Symbol, Symbol) -> Bool,
) {
  require is_consistent(before), index.is_index_of(sequences, before)
  claim if index.longest_repeats() returns repeats {
    are_longest_repeats(repeats, sequences, before)
  }

  index_is_ready(index, sequences, before)
  prove every repeats: List<Repeat> {
    if index.has_longest(repeats) { are_longest_repeats(repeats, sequences, before) }
  } by {
    longest_in_text_are_longest(index, sequences, repeats, before)
  }
}

spec fn are_longest_repeats<Symbol>(
  repeats: [Repeat],
  sequences: [List<Symbol>],
  before: fn(Symbol, Symbol) -> Bool,
) -> Bool {
  length = repeats.first()?.length else 0

  // Each has all the occurrences of the fragment at its first, and a Repeat has at least two.
  are_whole = every repeat in repeats {
    first = repeat.occurrences[0]
    repeat.length == length
      and has_room(sequences, first, length)
      and are_occurrences(
        repeat.occurrences,
        sequences,
        fragment_at(sequences, first, length),
        before,
        :anywhere,
      )
  }

  // So none is given twice.
  are_in_order = every at in 1..repeats.size {
    is_earlier(repeats[at - 1].occurrences[0], repeats[at].occurrences[0])
  }

  // Nothing longer is repeated, and nothing as long is left out.
  are_all = every a: Occurrence {
    every b: Occurrence {
      every size: Size {
        if is_repeated(sequences, a, b, size, before) {
          size < length or (size == length and repeats.any(repeat => repeat.occurrences.has(a)))
        }
      }
    }
  }

  are_whole and are_in_order and are_all
}

// Returns the repeat's symbols at its first occurrence. Pass the sequences that were indexed.
pub fn Repeat.fragment<Symbol>(self, sequences: [List<Symbol>]) -> [Symbol] {
  from sequences
  claim has_room(sequences, @occurrences[0], @length)
    and identical(result, fragment_at(sequences, @occurrences[0], @length))

  first = @occurrences[0]
  sequences[first.sequence][first.offset..first.offset + @length]
}

// A fragment that occurs at least twice, and would lose an occurrence if any symbol were added at
// either end. It has a `length`, an `occurrence_count`, the `sequence_count` of different sequences
// that it occurs in, and its `first` occurrence. `repeat.fragment(sequences)` gives its symbols.
pub type MaximalRepeat = maximal.MaximalRepeat

// Returns each maximal repeat that has at least min_length symbols, and occurs in at least
// min_sequences different sequences. A minimum below 1 acts as 1. The longest come first, and equal
// lengths are ordered by first occurrence.
//
// For n symbols this takes at worst n log n time, however many occurrences the repeats have.
pub fn SuffixArray.maximal_repeats(
  self,
  min_length: Int,
  min_sequences: Int,
) -> List<MaximalRepeat> {
  claim every repeat in result { @tables.owns(repeat) }
  claim if @tables.is_sorted_for(@layout) {
    @tables.lists(result, @layout, Wanted { min_length, min_sequences, only_longest: false })
  }

  @tables.maximal_repeats(@layout, Wanted { min_length, min_sequences, only_longest: false })
}

// Returns the repeats that tie for longest in `maximal_repeats(1, min_sequences)`, in the same
// order. This takes at worst n log n time too, but doesn't hold the shorter ones in memory.
pub fn SuffixArray.longest_shared_repeats(self, min_sequences: Int) -> List<MaximalRepeat> {
  claim every repeat in result { @tables.owns(repeat) }
  claim if @tables.is_sorted_for(@layout) {
    @tables.lists(result, @layout, Wanted { min_length: 1, min_sequences, only_longest: true })
  }

  @tables.maximal_repeats(@layout, Wanted { min_length: 1, min_sequences, only_longest: true })
}

// Returns what `locate` would for the repeat's fragment, in constant time for each occurrence.
//
// It panics if another index listed the repeat. Indexes whose symbols rank alike at every position
// of every sequence count as the same, as a copy does. Others are told apart by a 64-bit hash.
pub fn SuffixArray.locate_repeat(self, repeat: MaximalRepeat) -> List<Occurrence> {
  // It never returns for a repeat with another fingerprint.
  claim @tables.owns(repeat)
  claim if @tables.is_sorted_for(@layout) {
    @tables.are_places_of(slots_of_repeat(repeat), @layout, result)
  }

  @tables.locate_repeat(repeat, @layout)
}

// These two are the claims on the three functions above, in the user's terms.
pub proof fn maximal_repeats_are_right<Symbol>(
  index: SuffixArray<Symbol>,
  sequences: [List<Symbol>],
  min_length: Int,
  min_sequences: Int,
  before: fn(Symbol, Symbol) -> Bool,
) {
  spec wanted = Wanted { min_length, min_sequences, only_longest: false }

  require is_consistent(before), index.is_index_of(sequences, before)

  claim if index.maximal_repeats(min_length, min_sequences) returns repeats {
    are_maximal_repeats(repeats, sequences, wanted, before) and every repeat in repeats {
      if index.locate_repeat(repeat) returns hits { are_hits_of(hits, repeat, sequences, before) }
    }
  }

  index_is_ready(index, sequences, before)
  listed_are_maximal(index, sequences, wanted, before)
}

pub proof fn longest_shared_repeats_are_right<Symbol>(
  index: SuffixArray<Symbol>,
  sequences: [List<Symbol>],
  min_sequences: Int,
  before: fn(Symbol, Symbol) -> Bool,
) {
  spec wanted = Wanted { min_length: 1, min_sequences, only_longest: true }

  require is_consistent(before), index.is_index_of(sequences, before)

  claim if index.longest_shared_repeats(min_sequences) returns repeats {
    are_maximal_repeats(repeats, sequences, wanted, before) and every repeat in repeats {
      if index.locate_repeat(repeat) returns hits { are_hits_of(hits, repeat, sequences, before) }
    }
  }

  index_is_ready(index, sequences, before)
  listed_are_maximal(index, sequences, wanted, before)
}

spec fn are_maximal_repeats<Symbol>(
  repeats: [MaximalRepeat],
  sequences: [List<Symbol>],
  wanted: Wanted,
  before: fn(Symbol, Symbol) -> Bool,
) -> Bool {
  are_true = every repeat in repeats {
    is_true_entry(repeat, sequences, wanted, before)
      and (not wanted.only_longest or repeat.length == repeats[0].length)
  }

  // So none is given twice.
  are_in_order = every at in 1..repeats.size { comes_before(repeats[at - 1], repeats[at]) }
  are_all = every fragment: List<Symbol> {
    if qualifies(sequences, fragment, wanted, before) {
      accounts_for(repeats, sequences, fragment, wanted, before)
    }
  }

  are_true and are_in_order and are_all
}

spec fn qualifies<Symbol>(
  sequences: [List<Symbol>],
  fragment: [Symbol],
  wanted: Wanted,
  before: fn(Symbol, Symbol) -> Bool,
) -> Bool {
  is_maximal_repeat(sequences, fragment, before)
    and fragment.size >= wanted.min_length
    and sequence_count(sequences, fragment, before) >= wanted.min_sequences
}

// Whether an entry's fragment qualifies, and has the counts and the first occurrence that it says.
spec fn is_true_entry<Symbol>(
  repeat: MaximalRepeat,
  sequences: [List<Symbol>],
  wanted: Wanted,
  before: fn(Symbol, Symbol) -> Bool,
) -> Bool {
  opaque

  if not has_room(sequences, repeat.first, repeat.length) { return false }
  fragment = fragment_at(sequences, repeat.first, repeat.length)
  qualifies(sequences, fragment, wanted, before)
    and repeat.occurrence_count
      == occurrence_count(sequences, sequences.size, fragment, before, :anywhere)
    and repeat.sequence_count == sequence_count(sequences, fragment, before)
    and every place: Occurrence {
      if occurs(sequences, place, fragment, before) { not is_earlier(place, repeat.first) }
    }
}

// Whether a fragment is one of the repeats, or is shorter than they are if only the longest count.
spec fn accounts_for<Symbol>(
  repeats: [MaximalRepeat],
  sequences: [List<Symbol>],
  fragment: [Symbol],
  wanted: Wanted,
  before: fn(Symbol, Symbol) -> Bool,
) -> Bool {
  opaque

  any repeat in repeats {
    (repeat.length == fragment.size and occurs(sequences, repeat.first, fragment, before))
      or (wanted.only_longest and repeat.length > fragment.size)
  }
}

spec fn are_hits_of<Symbol>(
  hits: [Occurrence],
  repeat: MaximalRepeat,
  sequences: [List<Symbol>],
  before: fn(Symbol, Symbol) -> Bool,
) -> Bool {
  opaque

  has_room(sequences, repeat.first, repeat.length)
    and are_occurrences(
      hits,
      sequences,
      fragment_at(sequences, repeat.first, repeat.length),
      before,
      :anywhere,
    )
}
