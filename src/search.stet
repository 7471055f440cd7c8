// Finds the suffixes that start with a fragment, by binary search.

import ./cell { Cell }

// Returns the range of slots whose suffixes start with the fragment. The text has to end with a
// code that isn't in the fragment, as a separator isn't.
pub fn matching_slots<Code: Cell, Position: Cell>(
  text: [Code],
  order: [Position],
  fragment: [Int],
) -> (Size, Size) {
  claim result.0 <= result.1 <= order.size
  claim if is_in_order(text, order) {
    every slot, suffix in order {
      (result.0 <= slot < result.1) == occurs_at(text, suffix.to_int(), fragment)
    }
  }

  start = boundary(text, order, fragment, 0, is_past_matches: false)
  (start, boundary(text, order, fragment, start, is_past_matches: true))
}

// Returns the first slot from `start` on whose suffix isn't before the fragment. A suffix that
// starts with the fragment counts as before it if is_past_matches is true.
fn boundary<Code: Cell, Position: Cell>(
  text: [Code],
  order: [Position],
  fragment: [Int],
  start: Size,
  is_past_matches: Bool,
) -> Size {
  require start <= order.size
  claim start <= result <= order.size
  claim if is_in_order(text, order) {
    every slot in start..order.size {
      (slot < result) == comes_before(text, order[slot].to_int(), fragment, is_past_matches)
    }
  }

  // How much of the fragment matched at the slots just outside low..high. Every suffix between
  // those matches at least the lesser, so that much needn't be compared again.
  var low = start, high = order.size, low_matched = 0, high_matched = 0
  while low < high {
    invariant if is_in_order(text, order) and low_matched > 0 {
      low > 0 and low_matched == match_length(text, order[low - 1].to_int(), fragment)
    }

    invariant if is_in_order(text, order) and high_matched > 0 {
      high < order.size and high_matched == match_length(text, order[high].to_int(), fragment)
    }

    invariant if is_in_order(text, order) {
      (every slot in start..low {
        comes_before(text, order[slot].to_int(), fragment, is_past_matches)
      })
        and every slot in high..order.size {
          not comes_before(text, order[slot].to_int(), fragment, is_past_matches)
        }
    }

    decreases high - low

    middle = (low + high) / 2
    suffix = order[middle].to_int()
    var matched = min(low_matched, high_matched)

    while matched < fragment.size and text[suffix + matched].to_int() == fragment[matched] {
      invariant if is_in_order(text, order) { matched <= match_length(text, suffix, fragment) }

      matched += 1
    }

    is_before = if matched == fragment.size {
      is_past_matches
    } else {
      text[suffix + matched].to_int() < fragment[matched]
    }

    if is_before {
      (low, low_matched) = (middle + 1, matched)
    } else {
      (high, high_matched) = (middle, matched)
    }
  }

  low
}

// The claims above are written in terms of these definitions, which are never compiled.

// The text is padded with -1, so that a suffix sorts before any longer one that starts with it.
spec fn code_at<Code: Cell>(text: [Code], at: Int) -> Int {
  if 0 <= at < text.size { text[at].to_int() } else { -1 }
}

spec fn occurs_at<Code: Cell>(text: [Code], at: Int, fragment: [Int]) -> Bool {
  every i in 0..fragment.size { code_at(text, at + i) == fragment[i] }
}

// Wherever two suffixes first differ, the one in the earlier slot has the smaller code.
spec fn is_in_order<Code: Cell, Position: Cell>(text: [Code], order: [Position]) -> Bool {
  every late in 0..order.size {
    every early in 0..late {
      is_at_most(text, order[early].to_int(), order[late].to_int())
    }
  }
}

spec fn is_at_most<Code: Cell>(text: [Code], a: Int, b: Int) -> Bool {
  every length: Int {
    if length >= 0 and agree(text, a, b, length) {
      code_at(text, a + length) <= code_at(text, b + length)
    }
  }
}

spec fn agree<Code: Cell>(text: [Code], a: Int, b: Int, length: Int) -> Bool {
  every i in 0..length { code_at(text, a + i) == code_at(text, b + i) }
}

// How much of the fragment the suffix starts with.
spec fn match_length<Code: Cell>(text: [Code], suffix: Int, fragment: [Int]) -> Int {
  first_mismatch(text, suffix, fragment, 0)
}

spec fn first_mismatch<Code: Cell>(text: [Code], suffix: Int, fragment: [Int], start: Int) -> Int {
  require 0 <= start <= fragment.size
  decreases fragment.size - start
  claim start <= result <= fragment.size
  claim every i in start..result { code_at(text, suffix + i) == fragment[i] }
  claim if result < fragment.size { code_at(text, suffix + result) != fragment[result] }

  if start == fragment.size or code_at(text, suffix + start) != fragment[start] { return start }
  first_mismatch(text, suffix, fragment, start + 1)
}

spec fn comes_before<Code: Cell>(
  text: [Code],
  suffix: Int,
  fragment: [Int],
  is_past_matches: Bool,
) -> Bool {
  length = match_length(text, suffix, fragment)
  if length == fragment.size {
    is_past_matches
  } else {
    code_at(text, suffix + length) < fragment[length]
  }
}
