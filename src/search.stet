// Narrows a range of sorted suffixes to those that have certain codes next.
//
// Looking at a suffix means waiting for memory twice, and a processor can wait for many places at
// once. So each round looks at several suffixes, where a binary search would look at one.

import ./cell { Cell }
import ./codes { KeyRange }
import ./packed_text { PackedText }
import ./suffix_order { agree, is_sorted, keys_are_in_order }

// The slots of the order from start up to end.
pub data Slots { start: Size, end: Size } where start <= end

pub const no_slots = Slots { start: 0, end: 0 }

pub fn Slots.size(self) -> Size { @end - @start }

pub spec fn Slots.has(self, slot: Int) -> Bool { @start <= slot < @end }

const probe_count = 8

// A range of up to this many slots is finished in one round.
const last_round_size = 24

// Returns the slots whose suffixes have one of the keys, after their first `depth` codes.
pub fn narrow<Position: Cell>(
  text: PackedText,
  order: [Position],
  slots: Slots,
  depth: Size,
  keys: KeyRange,
) -> Slots {
  require slots.end <= order.size
  decreases slots.end - slots.start
  claim slots.start <= result.start and result.end <= slots.end
  claim if is_in_order(text, order, slots, depth, keys.size) {
    every slot in slots.start..slots.end {
      (slot < result.start) == (key_in(text, order[slot], depth, keys.size) < keys.low)
        and (slot < result.end) == (key_in(text, order[slot], depth, keys.size) <= keys.high)
    }
  }

  if slots.size() <= last_round_size { return look_at_all(text, order, slots, depth, keys) }
  (below, up_to) = look_at_probes(text, order, slots, depth, keys)
  proof gap_has_boundary(text, order, slots, depth, keys.size, keys.low, below)
  proof gap_has_boundary(text, order, slots, depth, keys.size, keys.high + 1, up_to)
  first = narrow(text, order, slots.gap_before(below), depth, keys)
  if below == up_to { return first }
  Slots { ..first, end: narrow(text, order, slots.gap_before(up_to), depth, keys).end }
}

inline fn look_at_all<Position: Cell>(
  text: PackedText,
  order: [Position],
  slots: Slots,
  depth: Size,
  keys: KeyRange,
) -> Slots {
  require slots.end <= order.size
  claim slots.start <= result.start and result.end <= slots.end
  claim if is_in_order(text, order, slots, depth, keys.size) {
    every slot in slots.start..slots.end {
      (slot < result.start) == (key_in(text, order[slot], depth, keys.size) < keys.low)
        and (slot < result.end) == (key_in(text, order[slot], depth, keys.size) <= keys.high)
    }
  }

  var below = 0, up_to = 0
  suffixes = order[slots.start..slots.end]
  for suffix in suffixes { text.prefetch(suffix.to_int() + depth) }
  for slot in slots.start..slots.end {
    invariant 0 <= below <= slot - slots.start and 0 <= up_to <= slot - slots.start
    invariant if is_in_order(text, order, slots, depth, keys.size) {
      every seen in slots.start..slot {
        (seen < slots.start + below) == (key_in(text, order[seen], depth, keys.size) < keys.low)
          and (seen < slots.start + up_to)
            == (key_in(text, order[seen], depth, keys.size) <= keys.high)
      }
    }

    key = text.key(order[slot].to_int() + depth, keys.size)
    below += Int(key < keys.low)
    up_to += Int(key <= keys.high)
  }

  Slots { start: slots.start + below, end: slots.start + up_to }
}

// Returns how many of the probes' keys are below the range, and how many aren't above it.
inline fn look_at_probes<Position: Cell>(
  text: PackedText,
  order: [Position],
  slots: Slots,
  depth: Size,
  keys: KeyRange,
) -> (Int, Int) {
  require slots.end <= order.size, slots.size() > last_round_size
  claim 0 <= result.0 <= probe_count and 0 <= result.1 <= probe_count
  claim if is_in_order(text, order, slots, depth, keys.size) {
    every probe in 0..probe_count {
      key = key_in(text, order[slots.probe(probe)], depth, keys.size)
      (probe < result.0) == (key < keys.low) and (probe < result.1) == (key <= keys.high)
    }
  }

  var below = 0, up_to = 0
  for probe in 0..probe_count { text.prefetch(order[slots.probe(probe)].to_int() + depth) }
  for probe in 0..probe_count {
    invariant 0 <= below <= probe and 0 <= up_to <= probe
    invariant if is_in_order(text, order, slots, depth, keys.size) {
      every seen in 0..probe {
        (seen < below) == (key_in(text, order[slots.probe(seen)], depth, keys.size) < keys.low)
          and (seen < up_to)
            == (key_in(text, order[slots.probe(seen)], depth, keys.size) <= keys.high)
      }
    }

    key = text.key(order[slots.probe(probe)].to_int() + depth, keys.size)
    below += Int(key < keys.low)
    up_to += Int(key <= keys.high)
  }

  (below, up_to)
}

// The probes are evenly spread, but the outer ones are never far from the ends. So it takes just
// two rounds to see that nearly all the suffixes go on in the same way, as they often do.
inline fn Slots.probe(self, probe: Int) -> Size {
  margin = min(@size() / (probe_count + 1), last_round_size / 2)
  @start + margin + (@size() - 1 - 2 * margin) * probe / (probe_count - 1)
}

// The slots between this probe and the one before it.
inline fn Slots.gap_before(self, probe: Int) -> Slots {
  Slots {
    start: if probe == 0 { @start } else { @probe(probe - 1) + 1 },
    end: if probe == probe_count { @end } else { @probe(probe) },
  }
}

// The `size` codes of a suffix that come after its first `depth`.
spec fn key_in<Position: Cell>(text: PackedText, suffix: Position, depth: Size, size: Size) -> Int {
  text.key_at(suffix.to_int() + depth, size)
}

// This holds for sorted suffixes that share their first `depth` codes.
spec fn is_in_order<Position: Cell>(
  text: PackedText,
  order: [Position],
  slots: Slots,
  depth: Size,
  size: Size,
) -> Bool {
  require slots.end <= order.size

  every late in slots.start..slots.end {
    every early in slots.start..late {
      key_in(text, order[early], depth, size) <= key_in(text, order[late], depth, size)
    }
  }
}

// Whether the suffixes in some slots all start with the same `depth` codes.
pub spec fn is_shared<Position: Cell>(
  text: PackedText,
  order: [Position],
  slots: Slots,
  depth: Int,
) -> Bool {
  slots.end <= order.size and every a in slots.start..slots.end {
    every b in slots.start..slots.end { agree(text, order[a].to_int(), order[b].to_int(), depth) }
  }
}

pub proof fn sorted_is_in_order<Position: Cell>(
  text: PackedText,
  order: [Position],
  slots: Slots,
  depth: Size,
  size: Size,
) {
  require is_sorted(text, order), is_shared(text, order, slots, depth)
  claim is_in_order(text, order, slots, depth, size)

  prove every late in slots.start..slots.end {
    every early in slots.start..late {
      key_in(text, order[early], depth, size) <= key_in(text, order[late], depth, size)
    }
  } by {
    keys_are_in_order(text, order, early, late, depth, size)
  }
}

// If just the first `count` probes have keys below a limit, the gap after those is where that ends.
proof fn gap_has_boundary<Position: Cell>(
  text: PackedText,
  order: [Position],
  slots: Slots,
  depth: Size,
  size: Size,
  limit: Int,
  count: Int,
) {
  require slots.end <= order.size, slots.size() > last_round_size, 0 <= count <= probe_count
  require if is_in_order(text, order, slots, depth, size) {
    every probe in 0..probe_count {
      (probe < count) == (key_in(text, order[slots.probe(probe)], depth, size) < limit)
    }
  }

  spec gap = slots.gap_before(count)
  claim slots.start <= gap.start and gap.end <= slots.end
  claim if is_in_order(text, order, slots, depth, size) {
    is_in_order(text, order, gap, depth, size)
      and (every slot in slots.start..gap.start { key_in(text, order[slot], depth, size) < limit })
      and (every slot in gap.end..slots.end { key_in(text, order[slot], depth, size) >= limit })
  }
}
