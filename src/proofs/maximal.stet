part of maximal

spec fn suffix_in<Position: Cell>(
  text: PackedText,
  order: [Position],
  layout: Layout,
  slot: Int,
) -> Suffix {
  require 0 <= slot < order.size

  position = order[slot].to_int()
  Suffix {
    position,
    sequence: layout.sequence_at(position),
    preceding: code_before(text, position),
    shared_with_next: length_in(text, order, slot + 1),
  }
}

spec fn rows_of<Position: Cell>(text: PackedText, order: [Position], layout: Layout) -> Rows {
  opaque

  claim result.sequence_count == layout.starts.size and result.suffixes.size == order.size
  claim every slot, suffix in result.suffixes { suffix == suffix_in(text, order, layout, slot) }

  suffixes = range_list(0, order.size).map(slot => suffix_in(text, order, layout, slot))
  Rows { suffixes, sequence_count: layout.starts.size }
}

// Two suffixes share a length just if each two neighbours between them do.
proof fn ends_share_least<Position: Cell>(
  text: PackedText,
  order: [Position],
  layout: Layout,
  early: Int,
  late: Int,
  length: Int,
) {
  spec rows = rows_of(text, order, layout)
  spec a = order[early].to_int()
  spec b = order[late].to_int()

  require is_sorted(text, order), 0 <= early < late < order.size, length >= 0
  decreases late

  claim rows.all_share(early, late + 1, length) == (shared(text, a, b) >= length)
  claim shared(text, a, b) == shared(text, b, a)

  neighbour = order[late - 1].to_int()
  shared_is_mutual(text, a, b)
  if early < late - 1 {
    ends_share_least(text, order, layout, early, late - 1, length)
    neighbours_share_more(text, order, early, late, late)
    sharing_carries_over(text, a, neighbour, b, length)
    sharing_carries_over(text, a, b, neighbour, length)
  }
}

proof fn sharing_carries_over(text: PackedText, a: Int, b: Int, c: Int, length: Int) {
  require length >= 0
  claim if shared(text, a, b) >= length and shared(text, b, c) >= length {
    shared(text, a, c) >= length
  }

  shared_is_longest(text, a, b, length)
  shared_is_longest(text, b, c, length)
}

// A suffix in an interval shares no more than its length with the suffix at one of its ends.
proof fn interval_branches<Position: Cell>(
  text: PackedText,
  order: [Position],
  layout: Layout,
  slots: Slots,
  length: Int,
  own: Int,
) {
  spec position = order[own].to_int()

  require is_sorted(text, order),
    rows_of(text, order, layout).is_interval(slots.start, slots.end, length),
    slots.has(own)

  claim branches(text, position, length) and shared(text, position, position) >= length

  rows = rows_of(text, order, layout)
  other = if rows.all_share(slots.start, own + 1, length + 1) { slots.end - 1 } else { slots.start }
  ends_share_least(text, order, layout, min(own, other), max(own, other), length)
  ends_share_least(text, order, layout, min(own, other), max(own, other), length + 1)
  slots_compare(text, order, own, other)
  sharing_carries_over(text, position, order[other].to_int(), position, length)
}

// An interval has all the suffixes that share its length with any one of its own.
proof fn interval_has_sharers<Position: Cell>(
  text: PackedText,
  order: [Position],
  layout: Layout,
  slots: Slots,
  length: Int,
  own: Int,
) {
  spec position = order[own].to_int()

  require is_sorted(text, order),
    rows_of(text, order, layout).is_interval(slots.start, slots.end, length),
    slots.has(own)

  claim every slot in 0..order.size {
    slots.has(slot) == (shared(text, position, order[slot].to_int()) >= length)
  } by {
    if slot == own {
      interval_branches(text, order, layout, slots, length, own)
    } else {
      ends_share_least(text, order, layout, min(own, slot), max(own, slot), length)
    }
  }
}

// Whether some slots have just the suffixes that share a length with the one at a position.
spec fn are_sharers<Position: Cell>(
  text: PackedText,
  order: [Position],
  slots: Slots,
  position: Int,
  length: Int,
) -> Bool {
  slots.start < slots.end <= order.size and every slot in 0..order.size {
    slots.has(slot) == (shared(text, position, order[slot].to_int()) >= length)
  }
}

proof fn sharers_have_slots<Position: Cell>(
  text: PackedText,
  order: [Position],
  layout: Layout,
  slots: Slots,
  position: Int,
  length: Int,
) {
  spec rows = rows_of(text, order, layout)

  require is_sorted(text, order), are_sharers(text, order, slots, position, length)

  claim every other in 0..text.size {
    slots.has(slot_of(order, other)) == (shared(text, position, other) >= length)
  } by {
    suffix_has_slot(text, order, other)
  }

  claim every other in 0..text.size {
    if rows.is_first(slots.start, slots.end, position) and shared(text, position, other) >= length {
      position <= other
    }
  }
}

proof fn sharers_have_sequence<Position: Cell>(
  text: PackedText,
  order: [Position],
  layout: Layout,
  slots: Slots,
  position: Int,
  length: Int,
  sequence: Int,
) {
  spec rows = rows_of(text, order, layout)

  require is_sorted(text, order), are_sharers(text, order, slots, position, length)

  claim rows.has_sequence(slots.start, slots.end, sequence)
    == is_shared_with(text, layout, position, length, sequence)

  prove every other in 0..text.size {
    if shared(text, position, other) >= length and layout.sequence_at(other) == sequence {
      rows.has_sequence(slots.start, slots.end, sequence)
    }
  } by {
    suffix_has_slot(text, order, other)
  }
}

proof fn sharers_have_preceding<Position: Cell>(
  text: PackedText,
  order: [Position],
  layout: Layout,
  slots: Slots,
  own: Int,
  length: Int,
) {
  spec rows = rows_of(text, order, layout)
  spec position = order[own].to_int()

  require is_sorted(text, order),
    slots.has(own),
    slots.end <= order.size,
    are_sharers(text, order, slots, position, length)

  claim (rows.preceding(slots.start, slots.end) != separator)
    == extends_left(text, position, length)

  if rows.preceding(slots.start, slots.end) != separator {
    prove every other in 0..text.size {
      if shared(text, position, other) >= length {
        code_before(text, other) == code_before(text, position)
      }
    } by {
      suffix_has_slot(text, order, other)
    }
  }
}

// The rows and the text agree on whether an interval is wanted, and on what it has.
proof fn interval_is_fragment<Position: Cell>(
  text: PackedText,
  order: [Position],
  layout: Layout,
  wanted: Wanted,
  slots: Slots,
  length: Int,
  own: Int,
) {
  spec rows = rows_of(text, order, layout)
  spec position = order[own].to_int()

  require is_sorted(text, order), rows.is_interval(slots.start, slots.end, length), slots.has(own)

  claim are_sharers(text, order, slots, position, length)
  claim rows.sequences_in(slots.start, slots.end)
    == sequences_sharing(text, layout, position, length)
  claim rows.is_repeat(slots.start, slots.end, length, wanted)
    == is_wanted(text, layout, position, length, wanted)

  interval_branches(text, order, layout, slots, length, own)
  interval_has_sharers(text, order, layout, slots, length, own)
  sharers_have_preceding(text, order, layout, slots, own, length)
  prove every sequence in 0..layout.starts.size {
    rows.has_sequence(slots.start, slots.end, sequence)
      == is_shared_with(text, layout, position, length, sequence)
  } by {
    sharers_have_sequence(text, order, layout, slots, position, length, sequence)
  }
}

// Widens some slots for as long as the suffixes at their edges share a length with the next ones.
spec fn widened(rows: Rows, slots: Slots, length: Int) -> Slots {
  require length > 0,
    slots.start < slots.end <= rows.suffixes.size <= 1 << 56,
    rows.all_share(slots.start, slots.end, length)
  require rows.shared_after(rows.suffixes.size - 1) == 0
  decreases rows.suffixes.size - slots.end + slots.start
  claim result.start <= slots.start and slots.end <= result.end <= rows.suffixes.size
  claim rows.all_share(result.start, result.end, length)
  claim rows.shared_after(result.start - 1) < length and rows.shared_after(result.end - 1) < length

  if rows.shared_after(slots.start - 1) >= length {
    widened(rows, Slots { ..slots, start: slots.start - 1 }, length)
  } else if rows.shared_after(slots.end - 1) >= length {
    widened(rows, Slots { ..slots, end: slots.end + 1 }, length)
  } else {
    slots
  }
}

spec fn MaximalRepeat.is_of<Position: Cell>(
  self,
  interval: Interval<Position>,
  layout: Layout,
) -> Bool {
  @start == interval.start.to_int()
    and @start + @occurrence_count == interval.end.to_int()
    and @length == interval.length.to_int()
    and @sequence_count == interval.sequence_count.to_int()
    and layout.has(@first)
    and layout.position(@first) == interval.first.to_int()
}

proof fn interval_makes_repeat<Position: Cell>(
  text: PackedText,
  order: [Position],
  layout: Layout,
  wanted: Wanted,
  interval: Interval<Position>,
  repeat: MaximalRepeat,
) {
  require is_sorted(text, order),
    rows_of(text, order, layout).has(interval, wanted),
    repeat.is_of(interval, layout)
  claim is_right(repeat, text, layout, wanted) and has_slots(repeat, text, order, layout)
  claim are_sharers(
    text,
    order,
    slots_of_repeat(repeat),
    first_position(repeat, layout),
    repeat.length,
  )

  (rows, slots, position) =
    (rows_of(text, order, layout), slots_of_repeat(repeat), first_position(repeat, layout))
  prove every slot in slots.start..slots.end {
    if rows.suffixes[slot].position == position { slot == slot_of(order, position) }
  } by {
    slot_has_suffix(text, order, slot)
  }

  interval_is_fragment(text, order, layout, wanted, slots, repeat.length, slot_of(order, position))
  sharers_have_slots(text, order, layout, slots, position, repeat.length)
}

// A fragment that's wanted has an interval, which the pass can't have missed.
proof fn fragment_is_listed<Position: Cell>(
  text: PackedText,
  order: [Position],
  layout: Layout,
  wanted: Wanted,
  found: [Interval<Position>],
  repeats: [MaximalRepeat],
  position: Int,
  other: Int,
) {
  spec rows = rows_of(text, order, layout)
  spec length = shared(text, position, other)

  require is_sorted(text, order),
    rows.are_wanted(found, wanted),
    are_repeats_of(repeats, found, layout)
  require 0 <= position < text.size,
    0 <= other < text.size,
    other != position,
    is_wanted(text, layout, position, length, wanted)

  claim is_covered(repeats, text, layout, position, length, wanted)

  suffix_has_slot(text, order, position)
  (own, far) = (slot_of(order, position), slot_of(order, other))
  ends_share_least(text, order, layout, min(own, far), max(own, far), length)
  ends_share_least(text, order, layout, min(own, far), max(own, far), length + 1)
  slots = widened(rows, Slots { start: Size(min(own, far)), end: Size(max(own, far) + 1) }, length)
  interval_is_fragment(text, order, layout, wanted, slots, length, own)
  prove rows.is_repeat(slots.start, slots.end, Size(length), wanted)
  prove every at, each in found {
    if (wanted.only_longest and each.length.to_int() > length)
        or (each.start.to_int() == slots.start
          and each.end.to_int() == slots.end
          and each.length.to_int() == length) {
      is_covered(repeats, text, layout, position, length, wanted)
    }
  } by {
    interval_makes_repeat(text, order, layout, wanted, each, repeats[at])
  }
}

spec fn are_repeats_of<Position: Cell>(
  repeats: [MaximalRepeat],
  found: [Interval<Position>],
  layout: Layout,
) -> Bool {
  repeats.size == found.size and every at, repeat in repeats { repeat.is_of(found[at], layout) }
}

proof fn sorting_keeps_wanted<Position: Cell>(
  rows: Rows,
  wanted: Wanted,
  unsorted: [Interval<Position>],
  found: [Interval<Position>],
) {
  require rows.are_wanted(unsorted, wanted), is_permutation(found, unsorted)
  claim rows.are_wanted(found, wanted)
}

proof fn intervals_make_list<Position: Cell>(
  text: PackedText,
  order: [Position],
  layout: Layout,
  wanted: Wanted,
  found: [Interval<Position>],
  repeats: [MaximalRepeat],
) {
  require is_sorted(text, order), rows_of(text, order, layout).are_wanted(found, wanted)
  require are_repeats_of(repeats, found, layout),
    every at in 1..found.size { not is_listed_before(found[at], found[at - 1]) }
  claim are_listed(repeats, text, layout, wanted)
  claim every repeat in repeats { has_slots(repeat, text, order, layout) }

  prove every at, repeat in repeats {
    is_right(repeat, text, layout, wanted) and has_slots(repeat, text, order, layout)
  } by {
    interval_makes_repeat(text, order, layout, wanted, found[at], repeat)
  }

  prove every at in 1..repeats.size { comes_before(repeats[at - 1], repeats[at]) } by {
    (a, b) = (repeats[at - 1], repeats[at])
    interval_makes_repeat(text, order, layout, wanted, found[at - 1], a)
    interval_makes_repeat(text, order, layout, wanted, found[at], b)
    if a.length == b.length and a.first == b.first {
      sharers_are_unique(
        text,
        order,
        slots_of_repeat(a),
        slots_of_repeat(b),
        first_position(a, layout),
        a.length,
      )
    }
  }

  prove every position in 0..text.size {
    every other in 0..text.size {
      if other != position
          and is_wanted(text, layout, position, shared(text, position, other), wanted) {
        is_covered(repeats, text, layout, position, shared(text, position, other), wanted)
      }
    }
  } by {
    fragment_is_listed(text, order, layout, wanted, found, repeats, position, other)
  }
}

proof fn sharers_are_unique<Position: Cell>(
  text: PackedText,
  order: [Position],
  a: Slots,
  b: Slots,
  position: Int,
  length: Int,
) {
  require are_sharers(text, order, a, position, length),
    are_sharers(text, order, b, position, length)
  claim a == b

  prove shared(text, position, order[min(a.start, b.start)].to_int()) >= length
  prove shared(text, position, order[max(a.end, b.end) - 1].to_int()) >= length
}
