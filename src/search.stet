// Finds the suffixes that start with a fragment, by binary search.

import ./cell { Cell }

// Returns the range of slots whose suffixes start with the fragment. The text has to end with a
// code that isn't in the fragment, as a separator isn't.
pub fn matching_slots<Code: Cell, Position: Cell>(
  text: [Code],
  order: [Position],
  fragment: [Int],
) -> (Size, Size) {
  start = boundary(text, order, fragment, 0, is_past_matches: false)
  (start, boundary(text, order, fragment, start, is_past_matches: true))
}

// Returns the first slot from `start` on whose suffix isn't before the fragment. A suffix that
// starts with the fragment counts as before it if is_past_matches is true.
fn boundary<Code: Cell, Position: Cell>(
  text: [Code],
  order: [Position],
  fragment: [Int],
  start: Size,
  is_past_matches: Bool,
) -> Size {
  // How much of the fragment matched at the slots just outside low..high. Every suffix between
  // those matches at least the lesser, so that much needn't be compared again.
  var low = start, high = order.size, low_matched = 0, high_matched = 0
  while low < high {
    middle = (low + high) / 2
    suffix = order[middle].to_int()
    var matched = min(low_matched, high_matched)
    while matched < fragment.size and text[suffix + matched].to_int() == fragment[matched] {
      matched += 1
    }

    is_before = if matched == fragment.size {
      is_past_matches
    } else {
      text[suffix + matched].to_int() < fragment[matched]
    }

    if is_before {
      (low, low_matched) = (middle + 1, matched)
    } else {
      (high, high_matched) = (middle, matched)
    }
  }

  low
}
