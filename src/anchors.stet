// Keeps the matches that lie at a sequence's edge, without looking at each of them.
//
// A match at an end has a separator after it, so it's found by searching one code further. Those at
// starts are scattered among a fragment's slots. But the separators before them are next to each
// other in the order, since suffixes that start with a separator are sorted by what follows it.

import ./cell { Cell }
import ./codes { KeyRange, separator }
import ./packed_text { PackedText }
import ./search { Slots, narrow, no_slots }

pub type Anchor = anywhere | start | end | whole

// The starts of some sequences, as the slots of the separators before them. The first sequence has
// no such separator.
pub data Starts { has_first: Bool, separators: Slots }

pub type Matches = suffixes(Slots) | starts(Starts)

pub fn Matches.size(self) -> Size {
  match self {
    :suffixes(slots) => slots.size()
    :starts(starts) => Int(starts.has_first) + starts.separators.size()
  }
}

// Takes the slots of a fragment that has `length` symbols.
pub fn keep<Position: Cell>(
  text: PackedText,
  order: [Position],
  slots: Slots,
  length: Size,
  anchor: Anchor,
) -> Matches {
  match anchor {
    :anywhere => :suffixes(slots)
    :start => :starts(starts_like(text, order, slots, length))
    :end => :suffixes(ending_after(text, order, slots, length))
    :whole =>
      :starts(starts_like(text, order, ending_after(text, order, slots, length), length + 1))
  }
}

// Of some suffixes that share their first `length` codes, returns those that have a separator next.
fn ending_after<Position: Cell>(
  text: PackedText,
  order: [Position],
  slots: Slots,
  length: Size,
) -> Slots {
  narrow(text, order, slots, length, KeyRange { size: 1, low: separator, high: separator })
}

// Returns the sequences that start with the `length` codes that some suffixes share.
fn starts_like<Position: Cell>(
  text: PackedText,
  order: [Position],
  slots: Slots,
  length: Size,
) -> Starts {
  if slots.size() == 0 { return Starts { has_first: false, separators: no_slots } }
  example = order[slots.start].to_int()
  Starts {
    has_first: text.is_same(0, example, length),
    separators: separators_before(text, order, example, length),
  }
}

// Returns the slots of the separators between sequences that are followed by the same `length`
// codes as are at the example's position.
fn separators_before<Position: Cell>(
  text: PackedText,
  order: [Position],
  example: Size,
  length: Size,
) -> Slots {
  var slots = inner_separators(text, order), matched = 0
  while matched < length and slots.size() > 0 {
    size = min(text.window_size, length - matched)
    key = text.key(example + matched, size)
    slots = narrow(text, order, slots, 1 + matched, KeyRange { size, low: key, high: key })
    matched += size
  }

  slots
}

// Leaves out the text's last separator, which no sequence follows. It's the smallest suffix.
fn inner_separators<Position: Cell>(text: PackedText, order: [Position]) -> Slots {
  ending_after(text, order, Slots { start: 1, end: order.size }, 0)
}
