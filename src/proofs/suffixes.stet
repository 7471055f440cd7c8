part of suffixes

proof fn layout_has_starts<Symbol>(layout: Layout, sequences: [List<Symbol>], count: Int) {
  require lays_out(layout, sequences), 0 <= count <= sequences.size
  decreases count
  claim (layout.starts.get(count) else layout.size) == start_of(sequences, count)

  if count > 0 { layout_has_starts(layout, sequences, count - 1) }
}

// The text spells a fragment at a place's position just if the sequence has it there.
proof fn spelling_is_occurrence<Symbol>(
  index: SuffixArray<Symbol>,
  sequences: [List<Symbol>],
  place: Occurrence,
  fragment: [Symbol],
  before: fn(Symbol, Symbol) -> Bool,
) {
  spec alphabet = index.alphabet.symbols()
  spec text = index.tables.text()

  require is_consistent(before), index.is_index_of(sequences, before), index.layout.has(place)

  claim spells(alphabet, text, index.layout.position(place), fragment, before)
    == occurs(sequences, place, fragment, before)

  layout_has_starts(index.layout, sequences, place.sequence)
  (sequence, position) = (sequences[place.sequence], index.layout.position(place))
  room = sequence.size - place.offset
  prove spells(alphabet, text, start_of(sequences, place.sequence), sequence, before)
  prove text.code_at(position + room) == separator
  prove every at in 0..min(room, fragment.size) {
    is_code_of(alphabet, text.code_at(position + at), fragment[at], before)
      == ties(sequence[place.offset + at], fragment[at], before)
  }
}

proof fn separator_is_end<Symbol>(
  index: SuffixArray<Symbol>,
  sequences: [List<Symbol>],
  place: Occurrence,
  before: fn(Symbol, Symbol) -> Bool,
) {
  require index.is_index_of(sequences, before), index.layout.has(place)
  claim (index.tables.text().code_at(index.layout.position(place)) == separator)
    == (place.offset == sequences[place.sequence].size)

  layout_has_starts(index.layout, sequences, place.sequence)
}

// An anchor means the same in the text as in the sequences, for a length that there's room for.
proof fn separators_are_edges<Symbol>(
  index: SuffixArray<Symbol>,
  sequences: [List<Symbol>],
  place: Occurrence,
  length: Int,
  before: fn(Symbol, Symbol) -> Bool,
  anchor: Anchor,
) {
  require index.is_index_of(sequences, before), index.layout.has(place)
  claim if has_room(sequences, place, length) {
    is_anchored(index.tables.text(), index.layout.position(place), length, anchor)
      == lies_at(anchor, place.offset, length, sequences[place.sequence].size)
  }

  if has_room(sequences, place, length) {
    separator_is_end(
      index,
      sequences,
      Occurrence { ..place, offset: place.offset + length },
      before,
    )
  }

  if place.offset > 0 {
    separator_is_end(index, sequences, Occurrence { ..place, offset: place.offset - 1 }, before)
  }
}

proof fn matches_can_be_located<Symbol>(
  index: SuffixArray<Symbol>,
  sequences: [List<Symbol>],
  matches: Matches,
  before: fn(Symbol, Symbol) -> Bool,
) {
  require is_consistent(before),
    index.is_index_of(sequences, before),
    index.tables.can_have(matches)
  claim index.tables.can_locate(matches, index.layout)

  index_is_ready(index, sequences, before)
  prove every place: Occurrence {
    if index.layout.has(place)
        and index.tables.text().code_at(index.layout.position(place)) == separator {
      place.offset == index.layout.length(place.sequence)
    }
  } by {
    separator_is_end(index, sequences, place, before)
  }
}

proof fn hits_are_occurrences<Symbol>(
  index: SuffixArray<Symbol>,
  sequences: [List<Symbol>],
  matches: Matches,
  hits: [Occurrence],
  fragment: [Symbol],
  before: fn(Symbol, Symbol) -> Bool,
  anchor: Anchor,
) {
  require is_consistent(before), index.is_index_of(sequences, before)
  require index.tables.are_matches(index.alphabet, matches, fragment, before, anchor)
  require index.tables.are_located(matches, index.layout, hits)
  claim are_occurrences(hits, sequences, fragment, before, anchor)

  prove every place: Occurrence {
    hits.has(place)
      == (occurs(sequences, place, fragment, before)
        and lies_at(anchor, place.offset, fragment.size, sequences[place.sequence].size))
  } by {
    if index.layout.has(place) {
      separators_are_edges(index, sequences, place, fragment.size, before, anchor)
      spelling_is_occurrence(index, sequences, place, fragment, before)
    }
  }
}

proof fn index_is_ready<Symbol>(
  index: SuffixArray<Symbol>,
  sequences: [List<Symbol>],
  before: fn(Symbol, Symbol) -> Bool,
) {
  require is_consistent(before), index.is_index_of(sequences, before)
  claim is_ranked(index.alphabet.symbols(), before) and index.tables.is_searchable(index.alphabet)
  claim index.layout.size == index.tables.text().size

  layout_has_starts(index.layout, sequences, sequences.size)
  if not sequences.is_empty() {
    last = sequences.size - 1
    layout_has_starts(index.layout, sequences, last)
  }
}

proof fn positions_count_occurrences<Symbol>(
  index: SuffixArray<Symbol>,
  sequences: [List<Symbol>],
  count: Int,
  matches: Matches,
  fragment: [Symbol],
  before: fn(Symbol, Symbol) -> Bool,
  anchor: Anchor,
) {
  require is_consistent(before), index.is_index_of(sequences, before), 0 <= count <= sequences.size
  require index.tables.are_matches(index.alphabet, matches, fragment, before, anchor)
  decreases count
  claim index.tables.count_in(matches, start_of(sequences, count))
    == occurrence_count(sequences, count, fragment, before, anchor)

  if count > 0 {
    positions_count_occurrences(index, sequences, count - 1, matches, fragment, before, anchor)
    offsets_count_occurrences(
      index,
      sequences,
      count - 1,
      sequences[count - 1].size + 1,
      matches,
      fragment,
      before,
      anchor,
    )
  }
}

proof fn offsets_count_occurrences<Symbol>(
  index: SuffixArray<Symbol>,
  sequences: [List<Symbol>],
  sequence: Int,
  end: Int,
  matches: Matches,
  fragment: [Symbol],
  before: fn(Symbol, Symbol) -> Bool,
  anchor: Anchor,
) {
  spec start = start_of(sequences, sequence)

  require is_consistent(before),
    index.is_index_of(sequences, before),
    0 <= sequence < sequences.size
  require index.tables.are_matches(index.alphabet, matches, fragment, before, anchor),
    0 <= end <= sequences[sequence].size + 1
  decreases end

  claim index.tables.count_in(matches, start + end) - index.tables.count_in(matches, start)
    == range_list(0, end).count(offset => {
      starts_at(sequences[sequence], offset, fragment, before)
        and lies_at(anchor, offset, fragment.size, sequences[sequence].size)
    })

  if end > 0 {
    offsets_count_occurrences(
      index,
      sequences,
      sequence,
      end - 1,
      matches,
      fragment,
      before,
      anchor,
    )
    place = Occurrence { sequence, offset: end - 1 }
    index_is_ready(index, sequences, before)
    layout_has_starts(index.layout, sequences, sequence)
    separators_are_edges(index, sequences, place, fragment.size, before, anchor)
    spelling_is_occurrence(index, sequences, place, fragment, before)
  }
}

// How many codes the text has in common at two places.
spec fn SuffixArray.shared_at(self, a: Occurrence, b: Occurrence) -> Int {
  require @layout.has(a), @layout.has(b)

  shared(@tables.text(), @layout.position(a), @layout.position(b))
}

// Whether a repeat has just the places that share its length with its first, in order.
spec fn SuffixArray.has_repeat(self, repeat: Repeat) -> Bool {
  opaque

  are_ascending(@layout, repeat.occurrences) and every place: Occurrence {
    repeat.occurrences.has(place)
      == (@layout.has(place) and @shared_at(repeat.occurrences[0], place) >= repeat.length)
  }
}

// This says of the text what `are_longest_repeats` does of the sequences.
spec fn SuffixArray.has_longest(self, repeats: [Repeat]) -> Bool {
  length = repeats.first()?.length else 0
  (every repeat in repeats { repeat.length == length and @has_repeat(repeat) })
    and (every at in 1..repeats.size {
      is_earlier(repeats[at - 1].occurrences[0], repeats[at].occurrences[0])
    })
    and every a: Occurrence {
      every b: Occurrence {
        if a != b and @layout.has(a) and @layout.has(b) {
          @shared_at(a, b) <= length
            and if @shared_at(a, b) == length > 0 {
              repeats.any(repeat => repeat.occurrences.has(a))
            }
        }
      }
    }
}

proof fn run_makes_repeat<Symbol>(index: SuffixArray<Symbol>, run: Slots, repeat: Repeat) {
  spec first = repeat.occurrences[0]

  require index.layout.size == index.tables.text().size, index.tables.is_repeat(run, repeat.length)
  require index.tables.are_places_of(run, index.layout, repeat.occurrences)

  claim index.has_repeat(repeat)
  claim index.layout.has(first) and run.has(index.tables.slot_for(index.layout.position(first)))
}

spec fn SuffixArray.first_position(self, repeat: Repeat) -> Int {
  (@layout.starts.get(repeat.occurrences[0].sequence) else 0) + repeat.occurrences[0].offset
}

// The runs' repeats are the longest, once they're sorted.
proof fn runs_make_repeats<Symbol>(
  index: SuffixArray<Symbol>,
  length: Int,
  runs: [Slots],
  unsorted: [Repeat],
  repeats: [Repeat],
) {
  require index.layout.size == index.tables.text().size, index.tables.are_longest(length, runs)
  require unsorted.size == runs.size, is_permutation(repeats, unsorted)
  require every at, repeat in unsorted {
    repeat.length == length
      and index.tables.are_places_of(runs[at], index.layout, repeat.occurrences)
  }

  require every at in 1..repeats.size {
    index.first_position(repeats[at - 1]) <= index.first_position(repeats[at])
  }

  claim index.has_longest(repeats)

  prove every at, repeat in unsorted {
    index.has_repeat(repeat)
      and index.layout.has(repeat.occurrences[0])
      and runs[at].has(index.tables.slot_for(index.first_position(repeat)))
  } by {
    run_makes_repeat(index, runs[at], repeat)
  }

  prove every a: Occurrence {
    every b: Occurrence {
      if a != b and index.layout.has(a) and index.layout.has(b) {
        index.shared_at(a, b) <= length
          and if index.shared_at(a, b) == length > 0 {
            repeats.any(repeat => repeat.occurrences.has(a))
          }
      }
    }
  }
}

// Two places share some codes just if the second has the symbols that the first does.
proof fn sharing_is_repeating<Symbol>(
  index: SuffixArray<Symbol>,
  sequences: [List<Symbol>],
  a: Occurrence,
  b: Occurrence,
  length: Int,
  before: fn(Symbol, Symbol) -> Bool,
) {
  require is_consistent(before), index.is_index_of(sequences, before), length > 0
  require index.layout.has(a), index.layout.has(b)
  claim (index.shared_at(a, b) >= length)
    == (has_room(sequences, a, length)
      and occurs(sequences, b, fragment_at(sequences, a, length), before))

  (text, alphabet) = (index.tables.text(), index.alphabet.symbols())
  (first, second) = (index.layout.position(a), index.layout.position(b))
  shared_is_longest(text, first, second, length)
  if has_room(sequences, a, length) {
    fragment = fragment_at(sequences, a, length)

    spelling_is_occurrence(index, sequences, b, fragment, before)
    spellings_agree(alphabet, text, first, second, fragment, before)
  } else {
    layout_has_starts(index.layout, sequences, a.sequence)
  }
}

proof fn repeat_is_whole<Symbol>(
  index: SuffixArray<Symbol>,
  sequences: [List<Symbol>],
  repeat: Repeat,
  before: fn(Symbol, Symbol) -> Bool,
) {
  spec first = repeat.occurrences[0]

  require is_consistent(before), index.is_index_of(sequences, before), index.has_repeat(repeat)

  claim has_room(sequences, first, repeat.length)
    and are_occurrences(
      repeat.occurrences,
      sequences,
      fragment_at(sequences, first, repeat.length),
      before,
      :anywhere,
    )

  unfold index.has_repeat(repeat)
  hits = repeat.occurrences
  prove hits.has(first)
  sharing_is_repeating(index, sequences, first, first, repeat.length, before)
}

proof fn longest_in_text_are_longest<Symbol>(
  index: SuffixArray<Symbol>,
  sequences: [List<Symbol>],
  repeats: [Repeat],
  before: fn(Symbol, Symbol) -> Bool,
) {
  require is_consistent(before), index.is_index_of(sequences, before), index.has_longest(repeats)
  claim are_longest_repeats(repeats, sequences, before)

  prove every repeat in repeats {
    has_room(sequences, repeat.occurrences[0], repeat.length)
      and are_occurrences(
        repeat.occurrences,
        sequences,
        fragment_at(sequences, repeat.occurrences[0], repeat.length),
        before,
        :anywhere,
      )
  } by {
    repeat_is_whole(index, sequences, repeat, before)
  }

  prove every a: Occurrence {
    every b: Occurrence {
      every size: Size {
        if is_repeated(sequences, a, b, size, before) {
          index.layout.has(a) and index.layout.has(b) and index.shared_at(a, b) >= size
        }
      }
    }
  } by {
    sharing_is_repeating(index, sequences, a, b, size, before)
  }
}
