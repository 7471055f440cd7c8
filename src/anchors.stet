// Keeps the matches that lie at a sequence's edge, without looking at each of them.

import ./cell { Cell }
import ./codes { KeyRange, separator }
import ./packed_text { PackedText }
import ./search { Slots, narrow }

pub type Anchor = anywhere | end

// Takes the slots of a fragment that has `length` symbols.
pub fn keep<Position: Cell>(
  text: PackedText,
  order: [Position],
  slots: Slots,
  length: Size,
  anchor: Anchor,
) -> Slots {
  match anchor {
    :anywhere => slots
    :end => ending_after(text, order, slots, length)
  }
}

// Of some suffixes that share their first `length` codes, returns those that have a separator next.
fn ending_after<Position: Cell>(
  text: PackedText,
  order: [Position],
  slots: Slots,
  length: Size,
) -> Slots {
  narrow(text, order, slots, length, KeyRange { size: 1, low: separator, high: separator })
}
