// Carries the answers of `count` and `locate` over from the text to the user's sequences.

part of suffixes

import ../../anchors { Matches, is_anchored }
import ../../codes { separator }
import ../../meaning { lies_at, occurs, starts_at }
import ../../symbol_order { is_code_of, is_ranked, spells, start_of, ties }

proof fn layout_has_starts<Symbol>(layout: Layout, sequences: [List<Symbol>], count: Int) {
  require lays_out(layout, sequences), 0 <= count <= sequences.size
  decreases count
  claim (layout.starts.get(count) else layout.size) == start_of(sequences, count)

  if count > 0 { layout_has_starts(layout, sequences, count - 1) }
}

// The text spells a fragment at a place's position just if the sequence has it there.
proof fn spelling_is_occurrence<Symbol>(
  index: SuffixArray<Symbol>,
  sequences: [List<Symbol>],
  place: Occurrence,
  fragment: [Symbol],
  before: fn(Symbol, Symbol) -> Bool,
) {
  spec alphabet = index.alphabet.symbols()
  spec text = index.tables.text()

  require is_consistent(before), index.is_index_of(sequences, before), index.layout.has(place)

  claim spells(alphabet, text, index.layout.position(place), fragment, before)
    == occurs(sequences, place, fragment, before)

  layout_has_starts(index.layout, sequences, place.sequence)
  (sequence, position) = (sequences[place.sequence], index.layout.position(place))
  room = sequence.size - place.offset
  prove spells(alphabet, text, start_of(sequences, place.sequence), sequence, before)
  prove text.code_at(position + room) == separator
  prove every at in 0..min(room, fragment.size) {
    is_code_of(alphabet, text.code_at(position + at), fragment[at], before)
      == ties(sequence[place.offset + at], fragment[at], before)
  }
}

proof fn separator_is_end<Symbol>(
  index: SuffixArray<Symbol>,
  sequences: [List<Symbol>],
  place: Occurrence,
  before: fn(Symbol, Symbol) -> Bool,
) {
  require index.is_index_of(sequences, before), index.layout.has(place)
  claim (index.tables.text().code_at(index.layout.position(place)) == separator)
    == (place.offset == sequences[place.sequence].size)

  layout_has_starts(index.layout, sequences, place.sequence)
}

// An anchor means the same in the text as in the sequences, for a length that there's room for.
proof fn separators_are_edges<Symbol>(
  index: SuffixArray<Symbol>,
  sequences: [List<Symbol>],
  place: Occurrence,
  length: Int,
  before: fn(Symbol, Symbol) -> Bool,
  anchor: Anchor,
) {
  require index.is_index_of(sequences, before), index.layout.has(place)
  claim if has_room(sequences, place, length) {
    is_anchored(index.tables.text(), index.layout.position(place), length, anchor)
      == lies_at(anchor, place.offset, length, sequences[place.sequence].size)
  }

  if has_room(sequences, place, length) {
    separator_is_end(
      index,
      sequences,
      Occurrence { ..place, offset: place.offset + length },
      before,
    )
  }

  if place.offset > 0 {
    separator_is_end(index, sequences, Occurrence { ..place, offset: place.offset - 1 }, before)
  }
}

proof fn matches_can_be_located<Symbol>(
  index: SuffixArray<Symbol>,
  sequences: [List<Symbol>],
  matches: Matches,
  before: fn(Symbol, Symbol) -> Bool,
) {
  require is_consistent(before),
    index.is_index_of(sequences, before),
    index.tables.can_have(matches)
  claim index.tables.can_locate(matches, index.layout)

  index_is_ready(index, sequences, before)
  prove every place: Occurrence {
    if index.layout.has(place)
        and index.tables.text().code_at(index.layout.position(place)) == separator {
      place.offset == index.layout.length(place.sequence)
    }
  } by {
    separator_is_end(index, sequences, place, before)
  }
}

proof fn hits_are_occurrences<Symbol>(
  index: SuffixArray<Symbol>,
  sequences: [List<Symbol>],
  matches: Matches,
  hits: [Occurrence],
  fragment: [Symbol],
  before: fn(Symbol, Symbol) -> Bool,
  anchor: Anchor,
) {
  require is_consistent(before), index.is_index_of(sequences, before)
  require index.tables.are_matches(index.alphabet, matches, fragment, before, anchor)
  require index.tables.are_located(matches, index.layout, hits)
  claim are_occurrences(hits, sequences, fragment, before, anchor)

  prove every place: Occurrence {
    hits.has(place)
      == (occurs(sequences, place, fragment, before)
        and lies_at(anchor, place.offset, fragment.size, sequences[place.sequence].size))
  } by {
    if index.layout.has(place) {
      separators_are_edges(index, sequences, place, fragment.size, before, anchor)
      spelling_is_occurrence(index, sequences, place, fragment, before)
    }
  }
}

proof fn index_is_ready<Symbol>(
  index: SuffixArray<Symbol>,
  sequences: [List<Symbol>],
  before: fn(Symbol, Symbol) -> Bool,
) {
  require is_consistent(before), index.is_index_of(sequences, before)
  claim is_ranked(index.alphabet.symbols(), before) and index.tables.is_searchable(index.alphabet)
  claim index.layout.size == index.tables.text().size

  layout_has_starts(index.layout, sequences, sequences.size)
  if not sequences.is_empty() {
    last = sequences.size - 1
    layout_has_starts(index.layout, sequences, last)
  }
}

proof fn positions_count_occurrences<Symbol>(
  index: SuffixArray<Symbol>,
  sequences: [List<Symbol>],
  count: Int,
  matches: Matches,
  fragment: [Symbol],
  before: fn(Symbol, Symbol) -> Bool,
  anchor: Anchor,
) {
  require is_consistent(before), index.is_index_of(sequences, before), 0 <= count <= sequences.size
  require index.tables.are_matches(index.alphabet, matches, fragment, before, anchor)
  decreases count
  claim index.tables.count_in(matches, start_of(sequences, count))
    == occurrence_count(sequences, count, fragment, before, anchor)

  if count > 0 {
    positions_count_occurrences(index, sequences, count - 1, matches, fragment, before, anchor)
    offsets_count_occurrences(
      index,
      sequences,
      count - 1,
      sequences[count - 1].size + 1,
      matches,
      fragment,
      before,
      anchor,
    )
  }
}

proof fn offsets_count_occurrences<Symbol>(
  index: SuffixArray<Symbol>,
  sequences: [List<Symbol>],
  sequence: Int,
  end: Int,
  matches: Matches,
  fragment: [Symbol],
  before: fn(Symbol, Symbol) -> Bool,
  anchor: Anchor,
) {
  spec start = start_of(sequences, sequence)

  require is_consistent(before),
    index.is_index_of(sequences, before),
    0 <= sequence < sequences.size
  require index.tables.are_matches(index.alphabet, matches, fragment, before, anchor),
    0 <= end <= sequences[sequence].size + 1
  decreases end

  claim index.tables.count_in(matches, start + end) - index.tables.count_in(matches, start)
    == range_list(0, end).count(offset => {
      starts_at(sequences[sequence], offset, fragment, before)
        and lies_at(anchor, offset, fragment.size, sequences[sequence].size)
    })

  if end > 0 {
    offsets_count_occurrences(
      index,
      sequences,
      sequence,
      end - 1,
      matches,
      fragment,
      before,
      anchor,
    )
    place = Occurrence { sequence, offset: end - 1 }
    index_is_ready(index, sequences, before)
    layout_has_starts(index.layout, sequences, sequence)
    separators_are_edges(index, sequences, place, fragment.size, before, anchor)
    spelling_is_occurrence(index, sequences, place, fragment, before)
  }
}
