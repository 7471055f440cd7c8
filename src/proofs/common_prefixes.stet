part of common_prefixes

// What a suffix shares with its neighbour, or 0 if it's past the text's end.
spec fn length_at<Position: Cell>(text: PackedText, order: [Position], suffix: Int) -> Int {
  claim result >= 0

  if 0 <= suffix < text.size { length_in(text, order, slot_of(order, suffix)) } else { 0 }
}

spec fn neighbour_of<Position: Cell>(order: [Position], suffix: Int) -> Int {
  order.get(slot_of(order, suffix) - 1)?.to_int() else 0
}

// The first suffix in the order starts with a separator, so any neighbour will do for it.
proof fn length_is_shared<Position: Cell>(
  text: PackedText,
  order: [Position],
  suffix: Int,
  other: Int,
) {
  require is_sorted(text, order), text.ends_with_separator(), 0 <= suffix < text.size
  require slot_of(order, suffix) == 0 or other == neighbour_of(order, suffix)
  claim length_at(text, order, suffix) == shared(text, suffix, other)

  suffix_has_slot(text, order, suffix)
  if slot_of(order, suffix) == 0 { slots_compare(text, order, 0, slot_of(order, text.size - 1)) }
}

// A suffix shares at most one code less than the suffix to its left did.
pub proof fn length_falls_slowly<Position: Cell>(
  text: PackedText,
  order: [Position],
  suffix: Int,
  distance: Int,
) {
  require is_sorted(text, order), suffix >= 0, distance >= 0
  claim length_at(text, order, suffix + distance) >= length_at(text, order, suffix) - distance

  length = length_at(text, order, suffix)
  if length > distance {
    suffix_has_slot(text, order, suffix)
    slot = slot_of(order, suffix)
    neighbour = order[slot - 1].to_int()
    shared_is_longest(text, suffix, neighbour, distance)
    shared_splits(text, suffix, neighbour, distance)
    rests_are_in_order(text, neighbour, suffix, distance)
    (early, late) = (slot_of(order, neighbour + distance), slot_of(order, suffix + distance))
    slots_compare(text, order, early, late)
    neighbours_share_more(text, order, early, late, late)
  }
}

// One of a key's codes, counting from its lowest.
spec fn field_from_lowest(key: u64, at: Int, bits: CodeBits) -> u64 {
  require 0 <= at * bits < 64

  (key >> (at * bits)) & ((u64(1) << bits) - 1)
}

proof fn stops_mark_fields(bits: CodeBits, a: u64, b: u64, at: Int) {
  require 0 <= at < window_bits / bits
  claim (field_from_lowest(stops_of(keys_of_ones[bits], bits, a, b), at, bits) == 0)
      == (field_from_lowest(a, at, bits) != separator
        and field_from_lowest(a, at, bits) == field_from_lowest(b, at, bits)) by {
    cases bits
  }
}

proof fn stops_fit(bits: CodeBits, a: u64, b: u64) {
  spec used = window_bits / bits * bits

  require a >> used == 0, b >> used == 0

  claim stops_of(keys_of_ones[bits], bits, a, b) >> used == 0
}

// A word's highest bit is in its highest field that isn't 0.
proof fn highest_field(stops: u64, bits: CodeBits, count: Int) {
  spec clear = (count * bits - stops.bit_width()) / bits

  require count == window_bits / bits, stops >> (count * bits) == 0

  claim 0 <= clear <= count and (clear == count) == (stops == 0)
  claim every at in 0..count {
    if at >= count - 1 - clear {
      (field_from_lowest(stops, at, bits) == 0) == (at >= count - clear)
    }
  }
}

// The stops of two windows say how much of them is shared.
proof fn stops_give_length(text: PackedText, a: Int, b: Int, a_key: u64, b_key: u64) {
  spec bits = text.code_bits
  spec count = text.window_size
  spec stops = stops_of(text.lowest_bits, bits, a_key, b_key)

  require a_key == text.key_at(a, count), b_key == text.key_at(b, count)

  claim min(shared(text, a, b), count) == (count * bits - stops.bit_width()) / bits
  claim (stops == 0) == (shared(text, a, b) >= count)

  key_has_fields(text, a, count, 0)
  key_has_fields(text, b, count, 0)
  stops_fit(bits, a_key, b_key)
  highest_field(stops, bits, count)
  clear = (count * bits - stops.bit_width()) / bits
  prove every at in 0..min(clear + 1, count) {
    (at < clear)
      == (text.code_at(a + at) != separator and text.code_at(a + at) == text.code_at(b + at))
  } by {
    key_has_fields(text, a, count, count - 1 - at)
    key_has_fields(text, b, count, count - 1 - at)
    stops_mark_fields(bits, a_key, b_key, count - 1 - at)
  }

  shared_is_longest(text, a, b, clear)
  shared_is_longest(text, a, b, clear + 1)
}
