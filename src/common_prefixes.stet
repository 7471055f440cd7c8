// How much each suffix shares with the one before it in sorted order, which is its *neighbour*. A
// shared prefix stops at a separator.
//
// A suffix shares at most one code less than the suffix to its left did. So the lengths at evenly
// spaced positions bound all the others, and only those are stored. They take linear time to find,
// and so do all the rest. This is the sparse form of Kärkkäinen, Manzini and Puglisi's "Permuted
// Longest-Common-Prefix Array".

import parallel
import ./cell { Cell, prefetch_distance }
import ./codes { separator }
import ./packed_text { PackedText }
import ./search { Slots }

// samples[k] is the length for the suffix at k * spacing, or 0 if that's past the end.
pub type CommonPrefixes<Position: Cell> { samples: List<Position> }

const spacing = 64

// Each part of the text starts with nothing known, so this has to be a constant to keep the time
// linear.
const part_count = 32

// The text has to end with a separator, and the order has to be its own.
pub fn CommonPrefixes.new(text: PackedText, order: [Position]) -> CommonPrefixes<Position> {
  require order.size == text.size
  require text.size == 0 or text.code(text.size - 1) == separator

  // Each sample first holds its neighbour. The first in the order is the last separator, which
  // shares nothing with whichever neighbour it's given.
  count = text.size.ceil_div(spacing)
  var samples = List.filled(count + 1, Position.from_int(0))
  pairs = map_chunks(order.size, slots => {
    var found = List<(Position, Position)>()
    for slot in slots.start..slots.end {
      if order[slot].to_int() % spacing == 0 { found.push((order[slot], order[slot - 1])) }
    }

    found
  })

  for found in pairs {
    for (suffix, neighbour) in found { samples[suffix.to_int() / spacing] = neighbour }
  }

  samples[..count].parallel_chunks(max(count / part_count, 1024), (first, edit part) => {
    var known = 0
    for at in 0..part.size {
      if part.get(at + prefetch_distance) is some(ahead) { text.prefetch(ahead.to_int()) }
      length = shared_length(text, (first + at) * spacing, part[at].to_int(), known)
      part[at] = Position.from_int(length)
      known = max(length - spacing, 0)
    }
  })

  CommonPrefixes { samples }
}

// Returns how much the suffix in this slot shares with its neighbour.
pub fn CommonPrefixes.length(self, text: PackedText, order: [Position], slot: Size) -> Size {
  if slot == 0 { return 0 }
  suffix = order[slot].to_int()
  known = max(@samples[suffix / spacing].to_int() - suffix % spacing, 0)
  shared_length(text, suffix, order[slot - 1].to_int(), known)
}

// Returns the greatest length, and each run of slots whose suffixes share that much, unless it's 0.
pub fn CommonPrefixes.longest(self, text: PackedText, order: [Position]) -> (Size, List<Slots>) {
  // Only a suffix that's a little before a long sample can share as much as the longest sample.
  at_least = max(@samples.max()?.to_int() else 0, 1)
  shortfalls = @samples[1..].map(sample => u8(min(at_least - sample.to_int(), spacing + 1)))
  bests = map_chunks(order.size, slots => {
    var candidates = List<Size>()
    for slot in slots.start..slots.end {
      suffix = order[slot].to_int()
      if shortfalls[suffix / spacing] <= spacing - suffix % spacing { candidates.push(slot) }
    }

    @longest_among(text, order, candidates, at_least)
  })

  var longest = 0, runs = List<Slots>()
  for (length, slots) in bests {
    if not slots.is_empty() { longest = max(longest, length) }
  }

  for (length, slots) in bests {
    if length < longest { continue }
    for slot in slots {
      if edit runs.last() is some(run) and run.end == slot {
        run.end += 1
      } else {
        runs.push(Slots { start: slot - 1, end: slot + 1 })
      }
    }
  }

  (longest, runs)
}

// Returns the greatest length, or at_least if that's more, and the candidates that have it.
fn CommonPrefixes.longest_among(
  self,
  text: PackedText,
  order: [Position],
  candidates: [Size],
  at_least: Size,
) -> (Size, List<Size>) {
  var longest = at_least, slots = List<Size>()
  for at, slot in candidates {
    if candidates.get(at + prefetch_distance / 2) is some(ahead) {
      text.prefetch(order[ahead].to_int())
      text.prefetch(order[ahead - 1].to_int())
    }

    length = @length(text, order, slot)
    if length > longest { slots.clear() }
    longest = max(longest, length)
    if length == longest { slots.push(slot) }
  }

  (longest, slots)
}

const slots_per_chunk = 1 << 16

// Maps the slots that have a neighbour, a chunk at a time, on all cores.
inline fn map_chunks<T: Owned>(slot_count: Size, f: pure fn(Slots) -> T) -> List<T> {
  parallel.filled_by(slot_count.ceil_div(slots_per_chunk), chunk => {
    start = chunk * slots_per_chunk
    f(Slots { start: max(start, 1), end: min(start + slots_per_chunk, slot_count) })
  })
}

// How many codes the suffixes at a and b share, given that they share at least `known`.
inline fn shared_length(text: PackedText, a: Size, b: Size, known: Size) -> Size {
  (bits, count) = (text.code_bits, text.window_size)
  highest_bits = text.lowest_bits << (bits - 1)
  other_bits = highest_bits - text.lowest_bits
  var length = known
  loop {
    key = text.key(a + length, count)

    // Adding other_bits carries into a code's highest bit, unless the rest of that code is 0.
    separators = highest_bits & ~(key | ((key & other_bits) + other_bits))
    stops = (key ^ text.key(b + length, count)) | separators
    if stops != 0 {
      return length + (count * bits - u64(stops).bit_width()) / bits
    }

    length += count
  }
}
