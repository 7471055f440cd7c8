// Carries the maximal repeats over from the text to the user's sequences.

part of suffixes

import ../../maximal { are_listed, first_position, is_covered, is_right }
import ../../meaning {
  accounts_for, can_extend, has_symbol, is_true_entry, occurs_in, occurs_twice, qualifies,
  sequence_count,
}
import ../../suffix_order { shared_is_mutual, shared_splits }
import ../../symbol_order { floor_divides, tie_shares_code }
import ../../tables { slots_count_positions }
import ../../text_repeats {
  branches, code_before, extends_left, is_shared_with, is_wanted, sequences_sharing,
}

// Whether the index is these sequences', and they have a fragment that isn't empty at a place.
spec fn SuffixArray.holds(
  self,
  sequences: [List<Symbol>],
  place: Occurrence,
  fragment: [Symbol],
  before: fn(Symbol, Symbol) -> Bool,
) -> Bool {
  opaque

  is_consistent(before)
    and @is_index_of(sequences, before)
    and fragment.size > 0
    and occurs(sequences, place, fragment, before)
}

spec fn place_at(layout: Layout, position: Int) -> Occurrence {
  require 0 <= position < layout.size
  claim layout.has(result) and layout.position(result) == position

  sequence = layout.sequence_at(position)
  Occurrence { sequence, offset: position - layout.starts[sequence] }
}

// A fragment occurs wherever the text shares its length with one of its occurrences.
proof fn sharers_are_occurrences<Symbol>(
  index: SuffixArray<Symbol>,
  sequences: [List<Symbol>],
  own: Occurrence,
  fragment: [Symbol],
  before: fn(Symbol, Symbol) -> Bool,
) {
  require index.holds(sequences, own, fragment, before)
  claim index.layout.has(own)
    and index.layout.size == index.tables.text().size
    and index.layout.starts.size == sequences.size
  claim every place: Occurrence {
    occurs(sequences, place, fragment, before)
      == (index.layout.has(place) and index.shared_at(own, place) >= fragment.size)
  }

  index_is_ready(index, sequences, before)
  prove every place: Occurrence {
    if index.layout.has(place) {
      occurs(sequences, place, fragment, before) == (index.shared_at(own, place) >= fragment.size)
    }
  } by {
    sharer_spells(index, sequences, own, fragment, index.layout.position(place), before)
    spelling_is_occurrence(index, sequences, place, fragment, before)
  }
}

proof fn sharer_spells<Symbol>(
  index: SuffixArray<Symbol>,
  sequences: [List<Symbol>],
  own: Occurrence,
  fragment: [Symbol],
  other: Int,
  before: fn(Symbol, Symbol) -> Bool,
) {
  spec text = index.tables.text()

  require index.holds(sequences, own, fragment, before), index.layout.has(own)

  claim spells(index.alphabet.symbols(), text, other, fragment, before)
    == (shared(text, index.layout.position(own), other) >= fragment.size)

  spelling_is_occurrence(index, sequences, own, fragment, before)
  shared_is_longest(text, index.layout.position(own), other, fragment.size)
  spellings_agree(
    index.alphabet.symbols(),
    text,
    index.layout.position(own),
    other,
    fragment,
    before,
  )
}

spec fn SuffixArray.code_near(self, place: Occurrence, distance: Int) -> Int {
  code_before(
    @tables.text(),
    (@layout.starts.get(place.sequence) else 0) + place.offset + distance + 1,
  )
}

// The code next to an occurrence is that of the symbol there, or the separator if there's none.
proof fn code_is_symbol<Symbol>(
  index: SuffixArray<Symbol>,
  sequences: [List<Symbol>],
  own: Occurrence,
  fragment: [Symbol],
  distance: Int,
  before: fn(Symbol, Symbol) -> Bool,
) {
  spec code = index.code_near(own, distance)

  require index.holds(sequences, own, fragment, before), distance == -1 or distance == fragment.size

  claim own.sequence < sequences.size
    and (code != separator) == (0 <= own.offset + distance < sequences[own.sequence].size)
  claim every symbol: Symbol {
    has_symbol(sequences, own, distance, symbol, before)
      == is_code_of(index.alphabet.symbols(), code, symbol, before)
  }

  layout_has_starts(index.layout, sequences, own.sequence)
  (sequence, at) = (sequences[own.sequence], own.offset + distance)
  if 0 <= at < sequence.size {
    prove every symbol: Symbol {
      ties(sequence[at], symbol, before)
        == is_code_of(index.alphabet.symbols(), code, symbol, before)
    } by {
      tie_shares_code(index.alphabet.symbols(), code, sequence[at], symbol, before)
    }
  }
}

// Whether one symbol's code is at some distance from every occurrence.
spec fn SuffixArray.codes_extend(
  self,
  sequences: [List<Symbol>],
  own: Occurrence,
  fragment: [Symbol],
  distance: Int,
  before: fn(Symbol, Symbol) -> Bool,
) -> Bool {
  @code_near(own, distance) != separator and every place: Occurrence {
    if occurs(sequences, place, fragment, before) {
      @code_near(place, distance) == @code_near(own, distance)
    }
  }
}

proof fn codes_extend_as_symbols_do<Symbol>(
  index: SuffixArray<Symbol>,
  sequences: [List<Symbol>],
  own: Occurrence,
  fragment: [Symbol],
  distance: Int,
  before: fn(Symbol, Symbol) -> Bool,
) {
  require index.holds(sequences, own, fragment, before), distance == -1 or distance == fragment.size
  claim can_extend(sequences, fragment, distance, before)
    == index.codes_extend(sequences, own, fragment, distance, before)

  code_is_symbol(index, sequences, own, fragment, distance, before)
  prove every symbol: Symbol {
    every place: Occurrence {
      if has_symbol(sequences, own, distance, symbol, before)
          and occurs(sequences, place, fragment, before) {
        has_symbol(sequences, place, distance, symbol, before)
          == (index.code_near(place, distance) == index.code_near(own, distance))
      }
    }
  } by {
    code_is_symbol(index, sequences, place, fragment, distance, before)
    floor_divides(index.alphabet.symbols(), symbol, before)
  }
}

proof fn left_ends_agree<Symbol>(
  index: SuffixArray<Symbol>,
  sequences: [List<Symbol>],
  own: Occurrence,
  fragment: [Symbol],
  before: fn(Symbol, Symbol) -> Bool,
) {
  spec text = index.tables.text()
  spec position = index.layout.position(own)

  require index.holds(sequences, own, fragment, before), index.layout.has(own)

  claim extends_left(text, position, fragment.size)
    == index.codes_extend(sequences, own, fragment, -1, before)

  sharers_are_occurrences(index, sequences, own, fragment, before)
  prove every other in 0..text.size {
    if index.codes_extend(sequences, own, fragment, -1, before)
        and shared(text, position, other) >= fragment.size {
      code_before(text, other) == code_before(text, position)
    }
  } by {
    prove occurs(sequences, place_at(index.layout, other), fragment, before)
  }
}

proof fn right_ends_agree<Symbol>(
  index: SuffixArray<Symbol>,
  sequences: [List<Symbol>],
  own: Occurrence,
  fragment: [Symbol],
  before: fn(Symbol, Symbol) -> Bool,
) {
  spec text = index.tables.text()
  spec position = index.layout.position(own)
  spec size = fragment.size
  spec is_maximal = occurs_twice(sequences, fragment, before)
    and not index.codes_extend(sequences, own, fragment, size, before)

  require index.holds(sequences, own, fragment, before), index.layout.has(own)

  claim branches(text, position, size) == is_maximal

  sharers_are_occurrences(index, sequences, own, fragment, before)
  prove every other in 0..text.size {
    if other != position and shared(text, position, other) == size { is_maximal }
  } by {
    shared_splits(text, position, other, size)
    prove occurs(sequences, place_at(index.layout, other), fragment, before)
  }

  prove every place: Occurrence {
    if place != own
        and occurs(sequences, place, fragment, before)
        and (index.code_near(own, size) == separator
          or index.code_near(place, size) != index.code_near(own, size)) {
      branches(text, position, size)
    }
  } by {
    shared_splits(text, position, index.layout.position(place), size)
  }
}

proof fn sequence_counts_agree<Symbol>(
  index: SuffixArray<Symbol>,
  sequences: [List<Symbol>],
  own: Occurrence,
  fragment: [Symbol],
  before: fn(Symbol, Symbol) -> Bool,
) {
  spec text = index.tables.text()
  spec position = index.layout.position(own)

  require index.holds(sequences, own, fragment, before), index.layout.has(own)

  claim sequences_sharing(text, index.layout, position, fragment.size)
    == sequence_count(sequences, fragment, before)

  sharers_are_occurrences(index, sequences, own, fragment, before)
  prove every other in 0..text.size {
    if shared(text, position, other) >= fragment.size {
      occurs_in(sequences, index.layout.sequence_at(other), fragment, before)
    }
  } by {
    prove occurs(sequences, place_at(index.layout, other), fragment, before)
  }

  prove every place: Occurrence {
    if occurs(sequences, place, fragment, before) {
      is_shared_with(text, index.layout, position, fragment.size, place.sequence)
    }
  }

  prove every number in 0..sequences.size {
    is_shared_with(text, index.layout, position, fragment.size, number)
      == occurs_in(sequences, number, fragment, before)
  }
}

// The text and the sequences agree on whether a fragment is wanted.
proof fn wanted_is_maximal<Symbol>(
  index: SuffixArray<Symbol>,
  sequences: [List<Symbol>],
  own: Occurrence,
  fragment: [Symbol],
  wanted: Wanted,
  before: fn(Symbol, Symbol) -> Bool,
) {
  require index.holds(sequences, own, fragment, before), index.layout.has(own)
  claim is_wanted(
    index.tables.text(),
    index.layout,
    index.layout.position(own),
    fragment.size,
    wanted,
  ) == qualifies(sequences, fragment, wanted, before)

  // Each end goes from symbols to codes, and then from places to positions.
  codes_extend_as_symbols_do(index, sequences, own, fragment, fragment.size, before)
  codes_extend_as_symbols_do(index, sequences, own, fragment, -1, before)
  left_ends_agree(index, sequences, own, fragment, before)
  right_ends_agree(index, sequences, own, fragment, before)
  sequence_counts_agree(index, sequences, own, fragment, before)
}

proof fn repeat_is_true<Symbol>(
  index: SuffixArray<Symbol>,
  sequences: [List<Symbol>],
  repeat: MaximalRepeat,
  wanted: Wanted,
  before: fn(Symbol, Symbol) -> Bool,
) {
  require is_consistent(before), index.is_index_of(sequences, before)
  require is_right(repeat, index.tables.text(), index.layout, wanted),
    index.tables.has_slots_of(repeat, index.layout)
  claim is_true_entry(repeat, sequences, wanted, before)
  claim every hits: List<Occurrence> {
    if index.tables.are_places_of(slots_of_repeat(repeat), index.layout, hits) {
      are_hits_of(hits, repeat, sequences, before)
    }
  }

  (text, own, slots) = (index.tables.text(), repeat.first, slots_of_repeat(repeat))
  index_is_ready(index, sequences, before)
  unfold is_right(repeat, text, index.layout, wanted)
  position = index.layout.position(own)
  prove every other in 0..text.size {
    if shared(text, position, other) == repeat.length { has_room(sequences, own, repeat.length) }
  } by {
    sharing_is_repeating(
      index,
      sequences,
      own,
      place_at(index.layout, other),
      repeat.length,
      before,
    )
  }

  fragment = fragment_at(sequences, own, repeat.length)

  wanted_is_maximal(index, sequences, own, fragment, wanted, before)
  sequence_counts_agree(index, sequences, own, fragment, before)
  prove every other in 0..text.size {
    slots.has(index.tables.slot_for(other))
      == spells(index.alphabet.symbols(), text, other, fragment, before)
  } by {
    sharer_spells(index, sequences, own, fragment, other, before)
  }

  prove repeat.occurrence_count
      == occurrence_count(sequences, sequences.size, fragment, before, :anywhere) by {
    slots_count_positions(index.tables, slots)
    positions_count_occurrences(
      index,
      sequences,
      sequences.size,
      :suffixes(slots),
      fragment,
      before,
      :anywhere,
    )
  }

  prove every place: Occurrence {
    if occurs(sequences, place, fragment, before) { not is_earlier(place, own) }
  } by {
    sharers_are_occurrences(index, sequences, own, fragment, before)
  }

  prove every hits: List<Occurrence> {
    if index.tables.are_places_of(slots, index.layout, hits) {
      are_hits_of(hits, repeat, sequences, before)
    }
  } by {
    hits_are_occurrences(index, sequences, :suffixes(slots), hits, fragment, before, :anywhere)
  }
}

proof fn fragment_is_accounted_for<Symbol>(
  index: SuffixArray<Symbol>,
  sequences: [List<Symbol>],
  own: Occurrence,
  fragment: [Symbol],
  repeats: [MaximalRepeat],
  wanted: Wanted,
  before: fn(Symbol, Symbol) -> Bool,
) {
  require index.holds(sequences, own, fragment, before),
    qualifies(sequences, fragment, wanted, before)
  require are_listed(repeats, index.tables.text(), index.layout, wanted)
  claim accounts_for(repeats, sequences, fragment, wanted, before)

  sharers_are_occurrences(index, sequences, own, fragment, before)
  wanted_is_maximal(index, sequences, own, fragment, wanted, before)
  (text, position) = (index.tables.text(), index.layout.position(own))
  prove is_covered(repeats, text, index.layout, position, Size(fragment.size), wanted)
  prove every repeat in repeats {
    if shared(text, first_position(repeat, index.layout), position) >= fragment.size {
      occurs(sequences, repeat.first, fragment, before)
    }
  } by {
    shared_is_mutual(text, position, first_position(repeat, index.layout))
  }
}

proof fn listed_are_maximal<Symbol>(
  index: SuffixArray<Symbol>,
  sequences: [List<Symbol>],
  wanted: Wanted,
  before: fn(Symbol, Symbol) -> Bool,
) {
  require is_consistent(before), index.is_index_of(sequences, before)
  claim every repeats: List<MaximalRepeat> {
    if index.tables.lists(repeats, index.layout, wanted) {
      are_maximal_repeats(repeats, sequences, wanted, before)
    }
  } by {
    prove every repeat in repeats { is_true_entry(repeat, sequences, wanted, before) } by {
      repeat_is_true(index, sequences, repeat, wanted, before)
    }

    prove every fragment: List<Symbol> {
      if qualifies(sequences, fragment, wanted, before) {
        accounts_for(repeats, sequences, fragment, wanted, before)
      }
    } by {
      prove every own: Occurrence {
        if occurs(sequences, own, fragment, before) {
          accounts_for(repeats, sequences, fragment, wanted, before)
        }
      } by {
        fragment_is_accounted_for(index, sequences, own, fragment, repeats, wanted, before)
      }
    }
  }

  claim every repeats: List<MaximalRepeat> {
    every repeat in repeats {
      every hits: List<Occurrence> {
        if index.tables.lists(repeats, index.layout, wanted)
            and index.tables.are_places_of(slots_of_repeat(repeat), index.layout, hits) {
          are_hits_of(hits, repeat, sequences, before)
        }
      }
    }
  } by {
    repeat_is_true(index, sequences, repeat, wanted, before)
  }
}
