part of anchors

proof fn suffixes_have_slots<Position: Cell>(text: PackedText, order: [Position]) {
  require is_sorted(text, order)
  claim every position in 0..text.size {
    0 <= slot_of(order, position) < order.size
      and order[slot_of(order, position)].to_int() == position
  } by {
    suffix_has_slot(text, order, position)
  }
}

proof fn last_separator_is_smallest<Position: Cell>(text: PackedText, order: [Position]) {
  spec last = text.size - 1

  require is_sorted(text, order), text.ends_with_separator(), text.size > 0

  claim slot_of(order, last) == 0

  // No code is smaller than a separator, and of two suffixes that tie, the shorter comes first.
  suffix_has_slot(text, order, last)
  slots_compare(text, order, 0, slot_of(order, last))
  unfold is_before(text, order[0].to_int(), last) 2
}

// Whether these are just the slots, after the first, of the separators that are followed by the
// example's first `length` codes.
spec fn are_separators_before<Position: Cell>(
  text: PackedText,
  order: [Position],
  slots: Slots,
  example: Int,
  length: Int,
) -> Bool {
  every slot, suffix in order {
    slots.has(slot)
      == (slot > 0
        and text.code_at(suffix.to_int()) == separator
        and agree(text, suffix.to_int() + 1, example, length))
  }
}

proof fn keys_extend_agreement<Position: Cell>(
  text: PackedText,
  order: [Position],
  example: Int,
  length: Int,
  size: Int,
) {
  require length >= 0, size >= 0
  claim every suffix in order {
    start = suffix.to_int() + 1
    agree(text, start, example, length + size)
      == (agree(text, start, example, length)
        and text.key_at(start + length, size) == text.key_at(example + length, size))
  } by {
    same_keys_agree(text, suffix.to_int() + 1 + length, example + length, size)
  }
}
