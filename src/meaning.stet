// The spec's words for what an answer should be, for the claims in suffixes.stet. They only speak
// of the user's sequences and comparison. None of this is compiled.

import ./layout { Occurrence }
import ./symbol_order { ties }

// Whether a fragment starts at a place, and ends inside the same sequence.
pub spec fn occurs<Symbol>(
  sequences: [List<Symbol>],
  place: Occurrence,
  fragment: [Symbol],
  before: fn(Symbol, Symbol) -> Bool,
) -> Bool {
  place.sequence < sequences.size
    and starts_at(sequences[place.sequence], place.offset, fragment, before)
}

pub spec fn starts_at<Symbol>(
  sequence: [Symbol],
  offset: Int,
  fragment: [Symbol],
  before: fn(Symbol, Symbol) -> Bool,
) -> Bool {
  0 <= offset <= sequence.size - fragment.size
    and every at, symbol in fragment { ties(sequence[offset + at], symbol, before) }
}

pub spec fn is_earlier(a: Occurrence, b: Occurrence) -> Bool {
  a.sequence < b.sequence or (a.sequence == b.sequence and a.offset < b.offset)
}

// Whether these are the places that a naive scan finds, in the order that it finds them.
pub spec fn are_occurrences<Symbol>(
  places: [Occurrence],
  sequences: [List<Symbol>],
  fragment: [Symbol],
  before: fn(Symbol, Symbol) -> Bool,
) -> Bool {
  (every place: Occurrence {
    places.has(place) == occurs(sequences, place, fragment, before)
  }) and every at in 1..places.size { is_earlier(places[at - 1], places[at]) }
}

// How many places a naive scan of the first `count` sequences finds.
pub spec fn occurrence_count<Symbol>(
  sequences: [List<Symbol>],
  count: Int,
  fragment: [Symbol],
  before: fn(Symbol, Symbol) -> Bool,
) -> Int {
  require 0 <= count <= sequences.size
  decreases count

  if count == 0 { return 0 }
  last = sequences[count - 1]
  occurrence_count(sequences, count - 1, fragment, before)
    + range_list(0, last.size + 1).count(offset => starts_at(last, offset, fragment, before))
}
