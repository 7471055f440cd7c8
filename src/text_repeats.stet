// What a maximal repeat is, in terms of the text's codes. Each function is about the fragment of
// some length at some position. This module is only for claims, and none of it is compiled.

import ./codes { separator }
import ./intervals { Wanted }
import ./layout { Layout }
import ./packed_text { PackedText }
import ./suffix_order { shared }

// The code before a position, which is the separator at the start of a sequence.
pub spec fn code_before(text: PackedText, position: Int) -> Int {
  if position == 0 { separator } else { text.code_at(position - 1) }
}

// Whether it has another occurrence that doesn't go on as this one does.
pub spec fn branches(text: PackedText, position: Int, length: Int) -> Bool {
  opaque

  any other in 0..text.size {
    other != position and shared(text, position, other) == length
  }
}

// Whether one symbol precedes all of its occurrences.
pub spec fn extends_left(text: PackedText, position: Int, length: Int) -> Bool {
  opaque

  code_before(text, position) != separator and every other in 0..text.size {
    if shared(text, position, other) >= length {
      code_before(text, other) == code_before(text, position)
    }
  }
}

pub spec fn is_shared_with(
  text: PackedText,
  layout: Layout,
  position: Int,
  length: Int,
  sequence: Int,
) -> Bool {
  opaque

  any other in 0..text.size {
    layout.sequence_at(other) == sequence and shared(text, position, other) >= length
  }
}

pub spec fn sequences_sharing(text: PackedText, layout: Layout, position: Int, length: Int) -> Int {
  opaque

  range_list(0, layout.starts.size)
    .count(sequence => is_shared_with(text, layout, position, length, sequence))
}

// Whether it's a maximal repeat that reaches the minimums.
pub spec fn is_wanted(
  text: PackedText,
  layout: Layout,
  position: Int,
  length: Int,
  wanted: Wanted,
) -> Bool {
  opaque

  claim if result { length > 0 }

  length >= max(wanted.min_length, 1)
    and branches(text, position, length)
    and not extends_left(text, position, length)
    and sequences_sharing(text, layout, position, length) >= wanted.min_sequences
}
