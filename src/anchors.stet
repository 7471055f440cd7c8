// Keeps the matches that lie at a sequence's edge, without looking at each of them.
//
// A match at an end has a separator after it, so it's found by searching one code further. Those at
// starts are scattered among a fragment's slots. But the separators before them are next to each
// other in the order, since suffixes that start with a separator are sorted by what follows it.

part proofs/anchors

import ./cell { Cell }
import ./codes { KeyRange, separator }
import ./lookup { slots_stay_inside }
import ./packed_text { PackedText }
import ./search { Slots, is_shared, narrow, no_slots, sorted_is_in_order }
import ./suffix_order {
  agree, is_before, is_sorted, same_keys_agree, slot_of, slots_compare, stays_inside,
  suffix_has_slot,
}

pub type Anchor = anywhere | start | end | whole

// Whether the `length` codes from a position on lie where the anchor says.
pub spec fn is_anchored(text: PackedText, position: Int, length: Int, anchor: Anchor) -> Bool {
  (anchor is :anywhere | :end or is_start(text, position))
    and (anchor is :anywhere | :start or text.code_at(position + length) == separator)
}

spec fn is_start(text: PackedText, position: Int) -> Bool {
  position == 0 or text.code_at(position - 1) == separator
}

// The starts of some sequences, as the slots of the separators before them. The first sequence has
// no such separator.
pub data Starts { has_first: Bool, separators: Slots }

spec fn Starts.has<Position: Cell>(self, order: [Position], position: Int) -> Bool {
  if position == 0 { @has_first } else { @separators.has(slot_of(order, position - 1)) }
}

spec fn Starts.fit<Position: Cell>(self, text: PackedText, order: [Position]) -> Bool {
  @separators.end <= order.size and not @has(order, order.size) and every position in 0..text.size {
    if @separators.has(slot_of(order, position)) { text.code_at(position) == separator }
  }
}

pub type Matches = suffixes(Slots) | starts(Starts)

// Whether one of them begins at this position of the text.
pub spec fn Matches.has<Position: Cell>(self, order: [Position], position: Int) -> Bool {
  match self {
    :suffixes(slots) => slots.has(slot_of(order, position))
    :starts(starts) => starts.has(order, position)
  }
}

// Whether all of them begin inside the text, and any separators really are separators.
pub spec fn Matches.fit<Position: Cell>(self, text: PackedText, order: [Position]) -> Bool {
  match self {
    :suffixes(slots) => slots.end <= order.size
    :starts(starts) => starts.fit(text, order)
  }
}

pub fn Matches.size(self) -> Size {
  match self {
    :suffixes(slots) => slots.size()
    :starts(starts) => Int(starts.has_first) + starts.separators.size()
  }
}

// Whether some slots have all the suffixes that start with certain `length` codes, and no others.
pub spec fn is_group<Position: Cell>(
  text: PackedText,
  order: [Position],
  slots: Slots,
  length: Int,
) -> Bool {
  slots.end <= order.size and every own in slots.start..slots.end {
    every slot, suffix in order {
      slots.has(slot) == agree(text, order[own].to_int(), suffix.to_int(), length)
    }
  }
}

// Takes the slots of a fragment that has `length` symbols.
pub fn keep<Position: Cell>(
  text: PackedText,
  order: [Position],
  slots: Slots,
  length: Size,
  anchor: Anchor,
) -> Matches {
  spec is_ready = is_sorted(text, order)
    and text.ends_with_separator()
    and slots_stay_inside(text, order, slots, length)
  claim if is_ready { result.fit(text, order) }
  claim if is_ready {
    every position in 0..text.size {
      if result.has(order, position) { stays_inside(text, position, length) }
    }
  }

  claim if is_ready and is_group(text, order, slots, length) {
    every position in 0..text.size {
      result.has(order, position)
        == (slots.has(slot_of(order, position)) and is_anchored(text, position, length, anchor))
    }
  }

  proof if is_ready { suffixes_have_slots(text, order) }
  match anchor {
    :anywhere => :suffixes(slots)
    :start => :starts(starts_like(text, order, slots, length))
    :end => :suffixes(ending_after(text, order, slots, length))
    :whole =>
      :starts(starts_like(text, order, ending_after(text, order, slots, length), length + 1))
  }
}

// Of some suffixes that share their first `length` codes, returns those that have a separator next.
fn ending_after<Position: Cell>(
  text: PackedText,
  order: [Position],
  slots: Slots,
  length: Size,
) -> Slots {
  claim slots.start <= result.start and result.end <= slots.end <= order.size
  claim if is_sorted(text, order) and is_shared(text, order, slots, length) {
    every slot in slots.start..slots.end {
      result.has(slot) == (text.code_at(order[slot].to_int() + length) == separator)
    }
  }

  proof if is_sorted(text, order) and is_shared(text, order, slots, length) {
    sorted_is_in_order(text, order, slots, length, 1)
  }

  narrow(text, order, slots, length, KeyRange { size: 1, low: separator, high: separator })
}

// Returns the sequences that start with the `length` codes that some suffixes share.
fn starts_like<Position: Cell>(
  text: PackedText,
  order: [Position],
  slots: Slots,
  length: Size,
) -> Starts {
  spec is_sorted_and_ended = is_sorted(text, order) and text.ends_with_separator()
  claim if is_sorted_and_ended { result.fit(text, order) }
  claim if is_sorted_and_ended {
    every position in 0..text.size {
      result.has(order, position)
        == (slots.start < slots.end
          and is_start(text, position)
          and agree(text, position, order[slots.start].to_int(), length))
    }
  }

  proof if is_sorted_and_ended { suffixes_have_slots(text, order) }
  if slots.size() == 0 { return Starts { has_first: false, separators: no_slots } }
  example = order[slots.start].to_int()
  proof if is_sorted_and_ended { last_separator_is_smallest(text, order) }
  Starts {
    has_first: text.is_same(0, example, length),
    separators: separators_before(text, order, example, length),
  }
}

// Returns the slots of the separators between sequences that are followed by the same `length`
// codes as are at the example's position.
fn separators_before<Position: Cell>(
  text: PackedText,
  order: [Position],
  example: Size,
  length: Size,
) -> Slots {
  claim result.end <= order.size
  claim if is_sorted(text, order) { are_separators_before(text, order, result, example, length) }

  var slots = inner_separators(text, order), matched = 0
  while matched < length and slots.size() > 0 {
    invariant 0 <= matched <= length and slots.end <= order.size
    invariant if is_sorted(text, order) {
      are_separators_before(text, order, slots, example, matched)
    }

    decreases length - matched

    size = min(text.window_size, length - matched)
    key = text.key(example + matched, size)
    proof if is_sorted(text, order) {
      sorted_is_in_order(text, order, slots, 1 + matched, size)
      keys_extend_agreement(text, order, example, matched, size)
    }

    slots = narrow(text, order, slots, 1 + matched, KeyRange { size, low: key, high: key })
    matched += size
  }

  slots
}

// Leaves out the text's last separator, which no sequence follows. It's the smallest suffix.
fn inner_separators<Position: Cell>(text: PackedText, order: [Position]) -> Slots {
  ending_after(text, order, Slots { start: 1, end: order.size }, 0)
}
