// The spec's words for what an answer should be, for the claims in suffixes.stet and
// claims.stet. They only speak of the user's sequences, comparison and answers, and never of how
// the index works. None of this is compiled.

import ../suffixes { Repeat }
import ./anchors { Anchor }
import ./intervals { Wanted }
import ./layout { Occurrence }
import ./maximal { MaximalRepeat }
import ./symbol_order { ties }

// Whether a fragment starts at a place, and ends inside the same sequence.
pub spec fn occurs<Symbol>(
  sequences: [List<Symbol>],
  place: Occurrence,
  fragment: [Symbol],
  before: fn(Symbol, Symbol) -> Bool,
) -> Bool {
  place.sequence < sequences.size
    and starts_at(sequences[place.sequence], place.offset, fragment, before)
}

pub spec fn starts_at<Symbol>(
  sequence: [Symbol],
  offset: Int,
  fragment: [Symbol],
  before: fn(Symbol, Symbol) -> Bool,
) -> Bool {
  0 <= offset <= sequence.size - fragment.size
    and every at, symbol in fragment { ties(sequence[offset + at], symbol, before) }
}

// Whether a fragment of some length, at an offset in a sequence of some size, lies where it has to.
pub spec fn lies_at(anchor: Anchor, offset: Int, length: Int, size: Int) -> Bool {
  match anchor {
    :anywhere => true
    :start => offset == 0
    :end => offset + length == size
    :whole => offset == 0 and length == size
  }
}

pub spec fn is_earlier(a: Occurrence, b: Occurrence) -> Bool {
  a.sequence < b.sequence or (a.sequence == b.sequence and a.offset < b.offset)
}

// Whether these are the places that a naive scan finds, in the order that it finds them.
pub spec fn are_occurrences<Symbol>(
  places: [Occurrence],
  sequences: [List<Symbol>],
  fragment: [Symbol],
  before: fn(Symbol, Symbol) -> Bool,
  anchor: Anchor,
) -> Bool {
  (every place: Occurrence {
    places.has(place)
      == (occurs(sequences, place, fragment, before)
        and lies_at(anchor, place.offset, fragment.size, sequences[place.sequence].size))
  }) and every at in 1..places.size { is_earlier(places[at - 1], places[at]) }
}

// How many places a naive scan of the first `count` sequences finds.
pub spec fn occurrence_count<Symbol>(
  sequences: [List<Symbol>],
  count: Int,
  fragment: [Symbol],
  before: fn(Symbol, Symbol) -> Bool,
  anchor: Anchor,
) -> Int {
  require 0 <= count <= sequences.size
  decreases count

  if count == 0 { return 0 }
  last = sequences[count - 1]
  occurrence_count(sequences, count - 1, fragment, before, anchor)
    + range_list(0, last.size + 1).count(offset => {
      starts_at(last, offset, fragment, before)
        and lies_at(anchor, offset, fragment.size, last.size)
    })
}

pub spec fn has_room<Symbol>(sequences: [List<Symbol>], place: Occurrence, length: Int) -> Bool {
  place.sequence < sequences.size and 0 <= length <= sequences[place.sequence].size - place.offset
}

pub spec fn fragment_at<Symbol>(
  sequences: [List<Symbol>],
  place: Occurrence,
  length: Int,
) -> [Symbol] {
  require has_room(sequences, place, length)

  sequences[place.sequence][place.offset..place.offset + length]
}

// Whether the fragment of some length at one place also occurs at another.
pub spec fn is_repeated<Symbol>(
  sequences: [List<Symbol>],
  a: Occurrence,
  b: Occurrence,
  length: Int,
  before: fn(Symbol, Symbol) -> Bool,
) -> Bool {
  a != b
    and length > 0
    and has_room(sequences, a, length)
    and occurs(sequences, b, fragment_at(sequences, a, length), before)
}

// Whether these are just the longest fragments that occur twice, by first occurrence.
pub spec fn are_longest_repeats<Symbol>(
  repeats: [Repeat],
  sequences: [List<Symbol>],
  before: fn(Symbol, Symbol) -> Bool,
) -> Bool {
  length = repeats.first()?.length else 0

  // Each has all the occurrences of the fragment at its first, and a Repeat has at least two.
  are_whole = every repeat in repeats {
    first = repeat.occurrences[0]
    repeat.length == length
      and has_room(sequences, first, length)
      and are_occurrences(
        repeat.occurrences,
        sequences,
        fragment_at(sequences, first, length),
        before,
        :anywhere,
      )
  }

  // So none is given twice.
  are_in_order = every at in 1..repeats.size {
    is_earlier(repeats[at - 1].occurrences[0], repeats[at].occurrences[0])
  }

  // Nothing longer is repeated, and nothing as long is left out.
  are_all = every a: Occurrence {
    every b: Occurrence {
      every size: Size {
        if is_repeated(sequences, a, b, size, before) {
          size < length or (size == length and repeats.any(repeat => repeat.occurrences.has(a)))
        }
      }
    }
  }

  are_whole and are_in_order and are_all
}

// Whether a symbol is at some distance from a place, in the same sequence.
pub spec fn has_symbol<Symbol>(
  sequences: [List<Symbol>],
  place: Occurrence,
  distance: Int,
  symbol: Symbol,
  before: fn(Symbol, Symbol) -> Bool,
) -> Bool {
  place.sequence < sequences.size
    and 0 <= place.offset + distance < sequences[place.sequence].size
    and ties(sequences[place.sequence][place.offset + distance], symbol, before)
}

// Whether a fragment would keep all of its occurrences if some symbol were added, at a distance of
// -1 for its start or of its size for its end.
pub spec fn can_extend<Symbol>(
  sequences: [List<Symbol>],
  fragment: [Symbol],
  distance: Int,
  before: fn(Symbol, Symbol) -> Bool,
) -> Bool {
  opaque

  any symbol: Symbol {
    every place: Occurrence {
      if occurs(sequences, place, fragment, before) {
        has_symbol(sequences, place, distance, symbol, before)
      }
    }
  }
}

pub spec fn occurs_twice<Symbol>(
  sequences: [List<Symbol>],
  fragment: [Symbol],
  before: fn(Symbol, Symbol) -> Bool,
) -> Bool {
  opaque

  any a: Occurrence {
    any b: Occurrence {
      a != b and occurs(sequences, a, fragment, before) and occurs(sequences, b, fragment, before)
    }
  }
}

pub spec fn is_maximal_repeat<Symbol>(
  sequences: [List<Symbol>],
  fragment: [Symbol],
  before: fn(Symbol, Symbol) -> Bool,
) -> Bool {
  not fragment.is_empty()
    and occurs_twice(sequences, fragment, before)
    and not can_extend(sequences, fragment, -1, before)
    and not can_extend(sequences, fragment, fragment.size, before)
}

pub spec fn occurs_in<Symbol>(
  sequences: [List<Symbol>],
  number: Int,
  fragment: [Symbol],
  before: fn(Symbol, Symbol) -> Bool,
) -> Bool {
  opaque

  any place: Occurrence {
    place.sequence == number and occurs(sequences, place, fragment, before)
  }
}

// How many different sequences a fragment occurs in.
pub spec fn sequence_count<Symbol>(
  sequences: [List<Symbol>],
  fragment: [Symbol],
  before: fn(Symbol, Symbol) -> Bool,
) -> Int {
  opaque

  range_list(0, sequences.size).count(number => occurs_in(sequences, number, fragment, before))
}

// Whether a fragment is a maximal repeat that reaches the minimums.
pub spec fn qualifies<Symbol>(
  sequences: [List<Symbol>],
  fragment: [Symbol],
  wanted: Wanted,
  before: fn(Symbol, Symbol) -> Bool,
) -> Bool {
  is_maximal_repeat(sequences, fragment, before)
    and fragment.size >= wanted.min_length
    and sequence_count(sequences, fragment, before) >= wanted.min_sequences
}

// Whether an entry's fragment qualifies, and has the counts and the first occurrence that it says.
pub spec fn is_true_entry<Symbol>(
  repeat: MaximalRepeat,
  sequences: [List<Symbol>],
  wanted: Wanted,
  before: fn(Symbol, Symbol) -> Bool,
) -> Bool {
  opaque

  if not has_room(sequences, repeat.first, repeat.length) { return false }
  fragment = fragment_at(sequences, repeat.first, repeat.length)
  qualifies(sequences, fragment, wanted, before)
    and repeat.occurrence_count
      == occurrence_count(sequences, sequences.size, fragment, before, :anywhere)
    and repeat.sequence_count == sequence_count(sequences, fragment, before)
    and every place: Occurrence {
      if occurs(sequences, place, fragment, before) { not is_earlier(place, repeat.first) }
    }
}

// Whether a fragment is one of the repeats, or is shorter than they are if only the longest count.
pub spec fn accounts_for<Symbol>(
  repeats: [MaximalRepeat],
  sequences: [List<Symbol>],
  fragment: [Symbol],
  wanted: Wanted,
  before: fn(Symbol, Symbol) -> Bool,
) -> Bool {
  opaque

  any repeat in repeats {
    (repeat.length == fragment.size and occurs(sequences, repeat.first, fragment, before))
      or (wanted.only_longest and repeat.length > fragment.size)
  }
}

pub spec fn comes_before(repeat: MaximalRepeat, other: MaximalRepeat) -> Bool {
  repeat.length > other.length
    or (repeat.length == other.length and is_earlier(repeat.first, other.first))
}

// Whether these are just the maximal repeats that are wanted, in order.
pub spec fn are_maximal_repeats<Symbol>(
  repeats: [MaximalRepeat],
  sequences: [List<Symbol>],
  wanted: Wanted,
  before: fn(Symbol, Symbol) -> Bool,
) -> Bool {
  are_true = every repeat in repeats {
    is_true_entry(repeat, sequences, wanted, before)
      and (not wanted.only_longest or repeat.length == repeats[0].length)
  }

  // So none is given twice.
  are_in_order = every at in 1..repeats.size { comes_before(repeats[at - 1], repeats[at]) }
  are_all = every fragment: List<Symbol> {
    if qualifies(sequences, fragment, wanted, before) {
      accounts_for(repeats, sequences, fragment, wanted, before)
    }
  }

  are_true and are_in_order and are_all
}

// Whether these are the places that a naive scan finds for a repeat's fragment.
pub spec fn are_hits_of<Symbol>(
  hits: [Occurrence],
  repeat: MaximalRepeat,
  sequences: [List<Symbol>],
  before: fn(Symbol, Symbol) -> Bool,
) -> Bool {
  opaque

  has_room(sequences, repeat.first, repeat.length)
    and are_occurrences(
      hits,
      sequences,
      fragment_at(sequences, repeat.first, repeat.length),
      before,
      :anywhere,
    )
}
