// Why a binary search of sorted suffixes works.

part of search

// The suffixes that come before a fragment are all at the start of the order.
proof fn order_splits_at<Code: Cell, Position: Cell>(
  text: [Code],
  order: [Position],
  fragment: [Int],
  is_past_matches: Bool,
  middle: Int,
) {
  require is_in_order(text, order), 0 <= middle < order.size

  spec suffix = order[middle].to_int()
  claim every slot in 0..middle {
    if comes_before(text, suffix, fragment, is_past_matches) {
      comes_before(text, order[slot].to_int(), fragment, is_past_matches)
    }
  } by {
    smaller_comes_before(text, order[slot].to_int(), suffix, fragment, is_past_matches)
  }

  claim every slot in middle + 1..order.size {
    if comes_before(text, order[slot].to_int(), fragment, is_past_matches) {
      comes_before(text, suffix, fragment, is_past_matches)
    }
  } by {
    smaller_comes_before(text, suffix, order[slot].to_int(), fragment, is_past_matches)
  }
}

proof fn smaller_comes_before<Code: Cell>(
  text: [Code],
  a: Int,
  b: Int,
  fragment: [Int],
  is_past_matches: Bool,
) {
  require is_at_most(text, a, b)
  claim if comes_before(text, b, fragment, is_past_matches) {
    comes_before(text, a, fragment, is_past_matches)
  }

  length = min(match_length(text, a, fragment), match_length(text, b, fragment))
  prove agree(text, a, b, length)
  prove code_at(text, a + length) <= code_at(text, b + length)
}

// A suffix matches at least as much of a fragment as the lesser of any two that it lies between.
proof fn between_matches_as_much<Code: Cell, Position: Cell>(
  text: [Code],
  order: [Position],
  fragment: [Int],
  low: Int,
  middle: Int,
  high: Int,
) {
  require is_in_order(text, order), 0 <= low < middle < high < order.size

  spec a = order[low].to_int()
  spec b = order[middle].to_int()
  spec c = order[high].to_int()
  spec length = match_length(text, b, fragment)
  claim length >= min(match_length(text, a, fragment), match_length(text, c, fragment))

  if length < min(match_length(text, a, fragment), match_length(text, c, fragment)) {
    prove is_at_most(text, a, b) and is_at_most(text, b, c)
    prove agree(text, a, b, length) and agree(text, b, c, length)
    prove code_at(text, a + length) <= code_at(text, b + length) <= code_at(text, c + length)
  }
}
