part of suffixes

proof fn layout_has_starts<Symbol>(layout: Layout, sequences: [List<Symbol>], count: Int) {
  require lays_out(layout, sequences), 0 <= count <= sequences.size
  decreases count
  claim (layout.starts.get(count) else layout.size) == start_of(sequences, count)

  if count > 0 { layout_has_starts(layout, sequences, count - 1) }
}

// The text spells a fragment at a place's position just if the sequence has it there.
proof fn spelling_is_occurrence<Symbol>(
  index: SuffixArray<Symbol>,
  sequences: [List<Symbol>],
  place: Occurrence,
  fragment: [Symbol],
  before: fn(Symbol, Symbol) -> Bool,
) {
  spec alphabet = index.alphabet.symbols()
  spec text = index.tables.text()

  require is_consistent(before), index.is_index_of(sequences, before), index.layout.has(place)

  claim spells(alphabet, text, index.layout.position(place), fragment, before)
    == occurs(sequences, place, fragment, before)

  layout_has_starts(index.layout, sequences, place.sequence)
  (sequence, position) = (sequences[place.sequence], index.layout.position(place))
  room = sequence.size - place.offset
  prove spells(alphabet, text, start_of(sequences, place.sequence), sequence, before)
  prove text.code_at(position + room) == separator
  prove every at in 0..min(room, fragment.size) {
    is_code_of(alphabet, text.code_at(position + at), fragment[at], before)
      == ties(sequence[place.offset + at], fragment[at], before)
  } by {
    prove is_code_of(alphabet, text.code_at(position + at), sequence[place.offset + at], before)
    tie_shares_code(
      alphabet,
      text.code_at(position + at),
      sequence[place.offset + at],
      fragment[at],
      before,
    )
  }
}

proof fn hits_are_occurrences<Symbol>(
  index: SuffixArray<Symbol>,
  sequences: [List<Symbol>],
  slots: Slots,
  hits: [Occurrence],
  fragment: [Symbol],
  before: fn(Symbol, Symbol) -> Bool,
) {
  require is_consistent(before), index.is_index_of(sequences, before)
  require index.tables.are_matches(index.alphabet, slots, fragment, before)
  require index.tables.are_places_of(slots, index.layout, hits)
  claim are_occurrences(hits, sequences, fragment, before)

  prove every place: Occurrence {
    hits.has(place) == occurs(sequences, place, fragment, before)
  } by {
    if index.layout.has(place) {
      spelling_is_occurrence(index, sequences, place, fragment, before)
      places_compare(index.layout, place, place)
    }
  }

  prove every at in 1..hits.size { is_earlier(hits[at - 1], hits[at]) } by {
    prove hits.has(hits[at - 1]) and hits.has(hits[at])
    places_compare(index.layout, hits[at - 1], hits[at])
  }
}

proof fn index_is_ready<Symbol>(
  index: SuffixArray<Symbol>,
  sequences: [List<Symbol>],
  before: fn(Symbol, Symbol) -> Bool,
) {
  require is_consistent(before), index.is_index_of(sequences, before)
  claim is_ranked(index.alphabet.symbols(), before) and index.tables.is_searchable(index.alphabet)
  claim index.layout.size == index.tables.text().size

  unfold is_ranked(index.alphabet.symbols(), before)
  layout_has_starts(index.layout, sequences, sequences.size)
  if not sequences.is_empty() {
    last = sequences.size - 1
    layout_has_starts(index.layout, sequences, last)
    prove index.tables.text().code_at(start_of(sequences, last) + sequences[last].size) == separator
  }
}

proof fn positions_count_occurrences<Symbol>(
  index: SuffixArray<Symbol>,
  sequences: [List<Symbol>],
  count: Int,
  slots: Slots,
  fragment: [Symbol],
  before: fn(Symbol, Symbol) -> Bool,
) {
  require is_consistent(before), index.is_index_of(sequences, before), 0 <= count <= sequences.size
  require index.tables.are_matches(index.alphabet, slots, fragment, before)
  decreases count
  claim index.tables.count_in(slots, start_of(sequences, count))
    == occurrence_count(sequences, count, fragment, before)

  if count > 0 {
    positions_count_occurrences(index, sequences, count - 1, slots, fragment, before)
    offsets_count_occurrences(
      index,
      sequences,
      count - 1,
      sequences[count - 1].size + 1,
      slots,
      fragment,
      before,
    )
  }
}

proof fn offsets_count_occurrences<Symbol>(
  index: SuffixArray<Symbol>,
  sequences: [List<Symbol>],
  sequence: Int,
  end: Int,
  slots: Slots,
  fragment: [Symbol],
  before: fn(Symbol, Symbol) -> Bool,
) {
  spec start = start_of(sequences, sequence)

  require is_consistent(before),
    index.is_index_of(sequences, before),
    0 <= sequence < sequences.size
  require index.tables.are_matches(index.alphabet, slots, fragment, before),
    0 <= end <= sequences[sequence].size + 1
  decreases end

  claim index.tables.count_in(slots, start + end) - index.tables.count_in(slots, start)
    == range_list(0, end).count(offset => starts_at(sequences[sequence], offset, fragment, before))

  if end > 0 {
    offsets_count_occurrences(index, sequences, sequence, end - 1, slots, fragment, before)
    place = Occurrence { sequence, offset: end - 1 }
    index_is_ready(index, sequences, before)
    layout_has_starts(index.layout, sequences, sequence)
    places_compare(index.layout, place, place)
    spelling_is_occurrence(index, sequences, place, fragment, before)
  }
}
