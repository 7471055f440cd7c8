// Narrows a range of sorted suffixes to those that have certain codes next.
//
// Looking at a suffix means waiting for memory twice, and a processor can wait for many places at
// once. So each round looks at several suffixes, where a binary search would look at one.

import ./cell { Cell }
import ./codes { KeyRange }
import ./packed_text { PackedText }

// The slots of the order from start up to end.
pub data Slots { start: Size, end: Size } where start <= end

pub const no_slots = Slots { start: 0, end: 0 }

pub fn Slots.size(self) -> Size { @end - @start }

const probe_count = 8

// A range of up to this many slots is finished in one round.
const last_round_size = 24

// Returns the slots whose suffixes have one of the keys, after their first `depth` codes.
pub fn narrow<Position: Cell>(
  text: PackedText,
  order: [Position],
  slots: Slots,
  depth: Size,
  keys: KeyRange,
) -> Slots {
  require slots.end <= order.size
  decreases slots.end - slots.start

  var below = 0, up_to = 0
  if slots.size() <= last_round_size {
    suffixes = order[slots.start..slots.end]
    for suffix in suffixes { text.prefetch(suffix.to_int() + depth) }
    for suffix in suffixes {
      key = text.key(suffix.to_int() + depth, keys.size)
      below += Int(key < keys.low)
      up_to += Int(key <= keys.high)
    }

    return Slots { start: slots.start + below, end: slots.start + up_to }
  }

  for probe in 0..probe_count { text.prefetch(order[slots.probe(probe)].to_int() + depth) }
  for probe in 0..probe_count {
    key = text.key(order[slots.probe(probe)].to_int() + depth, keys.size)
    below += Int(key < keys.low)
    up_to += Int(key <= keys.high)
  }

  first = narrow(text, order, slots.gap_before(below), depth, keys)
  if below == up_to { return first }
  Slots { ..first, end: narrow(text, order, slots.gap_before(up_to), depth, keys).end }
}

// The probes are evenly spread, but the outer ones are never far from the ends. So it takes just
// two rounds to see that nearly all the suffixes go on in the same way, as they often do.
inline fn Slots.probe(self, probe: Int) -> Size {
  margin = min(@size() / (probe_count + 1), last_round_size / 2)
  @start + margin + (@size() - 1 - 2 * margin) * probe / (probe_count - 1)
}

// The slots between this probe and the one before it.
inline fn Slots.gap_before(self, probe: Int) -> Slots {
  Slots {
    start: if probe == 0 { @start } else { @probe(probe - 1) + 1 },
    end: if probe == probe_count { @end } else { @probe(probe) },
  }
}
