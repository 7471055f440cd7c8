// What it means for a text's suffixes to be in order, and what follows from that. This module is
// only for claims, and none of it is compiled.

import ./cell { Cell }
import ./codes { digits_compare, separator }
import ./packed_text { PackedText, key_grows }

// Whether the suffix at a is smaller than the one at b. One that ends first is the smaller.
pub spec fn is_before(text: PackedText, a: Int, b: Int) -> Bool {
  decreases max(text.size - a, 0)

  if b >= text.size { return false }
  if a >= text.size { return true }
  if text.code_at(a) != text.code_at(b) { return text.code_at(a) < text.code_at(b) }
  is_before(text, a + 1, b + 1)
}

// Whether the order is the text's suffix array.
pub spec fn is_sorted<Position: Cell>(text: PackedText, order: [Position]) -> Bool {
  opaque

  claim if result {
    order.size == text.size and every suffix in order { suffix.to_int() < text.size }
  }

  order.size == text.size
    and (every suffix in order { suffix.to_int() < text.size })
    and every slot in 1..order.size {
      is_before(text, order[slot - 1].to_int(), order[slot].to_int())
    }
}

// Whether the same `length` codes are at a and at b.
pub spec fn agree(text: PackedText, a: Int, b: Int, length: Int) -> Bool {
  every at in 0..length { text.code_at(a + at) == text.code_at(b + at) }
}

// Whether none of the `length` codes from a position on is a separator, or past the text's end.
pub spec fn stays_inside(text: PackedText, position: Int, length: Int) -> Bool {
  every at in 0..length { text.code_at(position + at) != separator }
}

proof fn before_is_transitive(text: PackedText, a: Int, b: Int, c: Int) {
  require is_before(text, a, b), is_before(text, b, c)
  decreases max(text.size - a, 0)
  claim is_before(text, a, c)

  if a < text.size and text.code_at(a) == text.code_at(b) == text.code_at(c) {
    before_is_transitive(text, a + 1, b + 1, c + 1)
  }
}

proof fn before_is_strict(text: PackedText, a: Int) {
  decreases max(text.size - a, 0)
  claim not is_before(text, a, a)

  if a < text.size { before_is_strict(text, a + 1) }
}

proof fn earlier_is_before<Position: Cell>(
  text: PackedText,
  order: [Position],
  early: Int,
  late: Int,
) {
  require is_sorted(text, order), 0 <= early < late < order.size
  decreases late
  claim is_before(text, order[early].to_int(), order[late].to_int())

  if early < late - 1 {
    earlier_is_before(text, order, early, late - 1)
    before_is_transitive(
      text,
      order[early].to_int(),
      order[late - 1].to_int(),
      order[late].to_int(),
    )
  }
}

// Slots compare as their suffixes do, so no suffix is in two of them.
pub proof fn slots_compare<Position: Cell>(text: PackedText, order: [Position], a: Int, b: Int) {
  require is_sorted(text, order), 0 <= a < order.size, 0 <= b < order.size
  claim (a < b) == is_before(text, order[a].to_int(), order[b].to_int())
  claim (a == b) == (order[a].to_int() == order[b].to_int())

  before_is_strict(text, order[a].to_int())
  if a < b { earlier_is_before(text, order, a, b) }
  if b < a and is_before(text, order[a].to_int(), order[b].to_int()) {
    before_is_transitive(text, order[a].to_int(), order[b].to_int(), order[a].to_int())
  }
}

// The slot that has a suffix. Every suffix has one.
pub spec fn slot_of<Position: Cell>(order: [Position], suffix: Int) -> Int {
  opaque

  order.find_where(each => each.to_int() == suffix) else 0
}

pub proof fn suffix_has_slot<Position: Cell>(text: PackedText, order: [Position], suffix: Int) {
  require is_sorted(text, order), 0 <= suffix < text.size
  claim 0 <= slot_of(order, suffix) < order.size
    and order[slot_of(order, suffix)].to_int() == suffix

  prove every late in 0..order.size {
    every early in 0..late { order[early].to_int() != order[late].to_int() }
  } by {
    slots_compare(text, order, early, late)
  }

  pigeonhole_in_range(order, each => each.to_int(), 0, text.size)
}

pub proof fn slot_has_suffix<Position: Cell>(text: PackedText, order: [Position], slot: Int) {
  require is_sorted(text, order), 0 <= slot < order.size
  claim every suffix in 0..text.size {
    (slot_of(order, suffix) == slot) == (order[slot].to_int() == suffix)
  } by {
    suffix_has_slot(text, order, suffix)
    slots_compare(text, order, slot, slot_of(order, suffix))
  }
}

// Two suffixes that start alike are in the same order as what's left of them.
pub proof fn rests_are_in_order(text: PackedText, a: Int, b: Int, length: Int) {
  require is_before(text, a, b), length >= 0, agree(text, a, b, length)
  decreases length
  claim a + length > text.size or is_before(text, a + length, b + length)

  if length > 0 { rests_are_in_order(text, a, b, length - 1) }
}

pub proof fn same_keys_agree(text: PackedText, a: Int, b: Int, size: Int) {
  require size >= 0
  decreases size
  claim (text.key_at(a, size) == text.key_at(b, size)) == agree(text, a, b, size)

  if size > 0 {
    last = size - 1
    same_keys_agree(text, a, b, last)
    keys_compare(text, a, b, last)
  }
}

proof fn keys_compare(text: PackedText, a: Int, b: Int, size: Int) {
  spec is_tied = text.key_at(a, size) == text.key_at(b, size)

  require size >= 0

  claim (text.key_at(a, size + 1) == text.key_at(b, size + 1))
    == (is_tied and text.code_at(a + size) == text.code_at(b + size))
  claim (text.key_at(a, size + 1) < text.key_at(b, size + 1))
    == (text.key_at(a, size) < text.key_at(b, size)
      or (is_tied and text.code_at(a + size) < text.code_at(b + size)))

  key_grows(text, a, size)
  key_grows(text, b, size)
}

// Of two sorted suffixes that share their first `depth` codes, the earlier has no larger a key
// next.
pub proof fn keys_are_in_order<Position: Cell>(
  text: PackedText,
  order: [Position],
  early: Int,
  late: Int,
  depth: Int,
  size: Int,
) {
  spec a = order[early].to_int()
  spec b = order[late].to_int()

  require is_sorted(text, order), 0 <= early <= late < order.size, depth >= 0, size >= 0
  require agree(text, a, b, depth)
  decreases size

  claim text.key_at(a + depth, size) <= text.key_at(b + depth, size)

  if size > 0 and early < late {
    last = size - 1
    keys_are_in_order(text, order, early, late, depth, last)
    keys_compare(text, a + depth, b + depth, last)
    same_keys_agree(text, a + depth, b + depth, last)
    if agree(text, a + depth, b + depth, last) {
      slots_compare(text, order, early, late)
      rests_are_in_order(text, a, b, depth + last)
    }
  }
}

pub proof fn agreements_join(text: PackedText, a: Int, b: Int, first: Int, rest: Int) {
  require first >= 0, rest >= 0
  decreases rest
  claim agree(text, a, b, first + rest)
    == (agree(text, a, b, first) and agree(text, a + first, b + first, rest))

  if rest > 0 { agreements_join(text, a, b, first, rest - 1) }
}

// A suffix that's between two others shares whatever they share.
pub proof fn middle_agrees<Position: Cell>(
  text: PackedText,
  order: [Position],
  early: Int,
  middle: Int,
  late: Int,
  length: Int,
) {
  require is_sorted(text, order), 0 <= early <= middle <= late < order.size, length >= 0
  require agree(text, order[early].to_int(), order[late].to_int(), length)
  claim agree(text, order[early].to_int(), order[middle].to_int(), length)

  keys_are_in_order(text, order, early, middle, 0, length)
  keys_are_in_order(text, order, middle, late, 0, length)
  same_keys_agree(text, order[early].to_int(), order[late].to_int(), length)
}

// How many codes two suffixes share, before they differ or come to a separator.
pub spec fn shared(text: PackedText, a: Int, b: Int) -> Int {
  decreases max(text.size - a, 0)
  claim 0 <= result <= max(text.size - a, 0)

  if text.code_at(a) == separator or text.code_at(a) != text.code_at(b) { return 0 }
  1 + shared(text, a + 1, b + 1)
}

pub proof fn shared_splits(text: PackedText, a: Int, b: Int, length: Int) {
  require 0 <= length <= shared(text, a, b)
  decreases length
  claim shared(text, a + length, b + length) == shared(text, a, b) - length

  if length > 0 { shared_splits(text, a, b, length - 1) }
}

pub proof fn shared_is_longest(text: PackedText, a: Int, b: Int, length: Int) {
  require length >= 0
  decreases length
  claim (shared(text, a, b) >= length)
    == (agree(text, a, b, length) and stays_inside(text, a, length))

  if length > 0 {
    shared_is_longest(text, a, b, length - 1)
    if shared(text, a, b) >= length - 1 { shared_splits(text, a, b, length - 1) }
  }
}

pub proof fn shared_is_mutual(text: PackedText, a: Int, b: Int) {
  decreases max(text.size - a, 0)
  claim shared(text, a, b) == shared(text, b, a)

  if text.code_at(a) != separator { shared_is_mutual(text, a + 1, b + 1) }
}

// What the suffix in a slot shares with the one before it.
pub spec fn length_in<Position: Cell>(text: PackedText, order: [Position], slot: Int) -> Int {
  opaque

  claim 0 <= result <= text.size and (0 < slot < order.size or result == 0)

  if 0 < slot < order.size {
    shared(text, order[slot].to_int(), order[slot - 1].to_int())
  } else {
    0
  }
}

// Each two neighbours between two suffixes share at least what those do.
pub proof fn neighbours_share_more<Position: Cell>(
  text: PackedText,
  order: [Position],
  early: Int,
  slot: Int,
  late: Int,
) {
  spec length = shared(text, order[late].to_int(), order[early].to_int())

  require is_sorted(text, order), 0 <= early < slot <= late < order.size

  claim length_in(text, order, slot) >= length

  shared_is_longest(text, order[late].to_int(), order[early].to_int(), length)
  middle_agrees(text, order, early, slot, late, length)
  middle_agrees(text, order, early, slot - 1, late, length)
  shared_is_longest(text, order[slot].to_int(), order[slot - 1].to_int(), length)
}
