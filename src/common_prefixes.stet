// Works out how much each suffix shares with its neighbour in sorted order, in linear time (from
// Kärkkäinen, Manzini and Puglisi's "Permuted Longest-Common-Prefix Array").

import ./cell { Cell, prefetch_distance }
import ./codes { separator }
import ./induced_sort { sort_suffixes }

// Returns the text's suffixes in order, and their common-prefix lengths. The text has to end with a
// separator. The two are made together because the lengths rely on the order being this text's.
pub fn sort_and_measure<Code: Cell, Position: Cell>(
  text: [Code],
  code_count: Size,
) -> (List<Position>, List<Position>) {
  require text.all(code => code.to_int() < code_count)
  require text.is_empty() or text[text.size - 1].to_int() == separator

  order = sort_suffixes<Code, Position>(text, code_count)
  lengths = common_prefix_lengths(text, order)
  (order, lengths)
}

// result[at] is the length of the prefix that the suffix at that position shares with the one
// before it in the order, or 0 for the first in the order. A shared prefix stops at a separator.
fn common_prefix_lengths<Code: Cell, Position: Cell>(
  text: [Code],
  order: [Position],
) -> List<Position> {
  // Each slot first holds the suffix's neighbour. The first in the order is the last separator,
  // which shares nothing with whichever neighbour it's given.
  var lengths = List.filled(text.size, Position.from_int(0))
  for slot in 1..order.size { lengths[order[slot].to_int()] = order[slot - 1] }

  // A suffix shares at most one code less than the suffix to its left did. Starting each comparison
  // from there is what makes the whole loop linear.
  var known = 0
  for at in 0..text.size {
    if lengths.get(at + prefetch_distance) is some(ahead) { text.prefetch(ahead.to_int() + known) }
    neighbour = lengths[at].to_int()
    length = known + shared_length(text[at + known..], text[neighbour + known..])
    lengths[at] = Position.from_int(length)
    known = max(length - 1, 0)
  }

  lengths
}

// How many codes a and b start with in common, before any separator.
inline fn shared_length<Code: Cell>(a: [Code], b: [Code]) -> Size {
  var length = 0
  while a[length] == b[length] and a[length].to_int() != separator { length += 1 }
  length
}
