// The spec's words for what an answer should be, for the claims in suffixes.stet. They only speak
// of the user's sequences and comparison. None of this is compiled.

import ./layout { Occurrence }
import ./symbol_order { ties }

// Whether a fragment starts at a place, and ends inside the same sequence.
pub spec fn occurs<Symbol>(
  sequences: [List<Symbol>],
  place: Occurrence,
  fragment: [Symbol],
  before: fn(Symbol, Symbol) -> Bool,
) -> Bool {
  place.sequence < sequences.size
    and starts_at(sequences[place.sequence], place.offset, fragment, before)
}

pub spec fn starts_at<Symbol>(
  sequence: [Symbol],
  offset: Int,
  fragment: [Symbol],
  before: fn(Symbol, Symbol) -> Bool,
) -> Bool {
  0 <= offset <= sequence.size - fragment.size
    and every at, symbol in fragment { ties(sequence[offset + at], symbol, before) }
}

pub spec fn is_earlier(a: Occurrence, b: Occurrence) -> Bool {
  a.sequence < b.sequence or (a.sequence == b.sequence and a.offset < b.offset)
}

// Whether these are the places that a naive scan finds, in the order that it finds them.
pub spec fn are_occurrences<Symbol>(
  places: [Occurrence],
  sequences: [List<Symbol>],
  fragment: [Symbol],
  before: fn(Symbol, Symbol) -> Bool,
) -> Bool {
  (every place: Occurrence {
    places.has(place) == occurs(sequences, place, fragment, before)
  }) and every at in 1..places.size { is_earlier(places[at - 1], places[at]) }
}

// How many places a naive scan of the first `count` sequences finds.
pub spec fn occurrence_count<Symbol>(
  sequences: [List<Symbol>],
  count: Int,
  fragment: [Symbol],
  before: fn(Symbol, Symbol) -> Bool,
) -> Int {
  require 0 <= count <= sequences.size
  decreases count

  if count == 0 { return 0 }
  last = sequences[count - 1]
  occurrence_count(sequences, count - 1, fragment, before)
    + range_list(0, last.size + 1).count(offset => starts_at(last, offset, fragment, before))
}

pub spec fn has_room<Symbol>(sequences: [List<Symbol>], place: Occurrence, length: Int) -> Bool {
  place.sequence < sequences.size and 0 <= length <= sequences[place.sequence].size - place.offset
}

pub spec fn fragment_at<Symbol>(
  sequences: [List<Symbol>],
  place: Occurrence,
  length: Int,
) -> [Symbol] {
  require has_room(sequences, place, length)

  sequences[place.sequence][place.offset..place.offset + length]
}

// Whether the fragment of some length at one place also occurs at another.
pub spec fn is_repeated<Symbol>(
  sequences: [List<Symbol>],
  a: Occurrence,
  b: Occurrence,
  length: Int,
  before: fn(Symbol, Symbol) -> Bool,
) -> Bool {
  a != b
    and length > 0
    and has_room(sequences, a, length)
    and occurs(sequences, b, fragment_at(sequences, a, length), before)
}
