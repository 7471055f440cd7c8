// How much each suffix shares with the one before it in sorted order, which is its *neighbour*. A
// shared prefix stops at a separator.
//
// A suffix shares at most one code less than the suffix to its left did. So the lengths at evenly
// spaced positions bound all the others, and only those are stored. They take linear time to find,
// and so do all the rest. This is the sparse form of Kärkkäinen, Manzini and Puglisi's "Permuted
// Longest-Common-Prefix Array".

part proofs/common_prefixes

import parallel
import ./cell { Cell, prefetch_distance }
import ./codes { separator }
import ./packed_text { CodeBits, PackedText, key_has_fields, keys_of_ones, window_bits }
import ./search { Slots }
import ./slot_chunks { chunk_count, chunk_of, slots_per_chunk }
import ./suffix_order {
  is_sorted, length_in, neighbours_share_more, rests_are_in_order, shared, shared_is_longest,
  shared_splits, slot_has_suffix, slot_of, slots_compare, suffix_has_slot,
}

// samples[k] is the length for the suffix at k * spacing, or 0 if that's past the end.
pub type CommonPrefixes<Position: Cell> { pub readonly samples: List<Position> }

pub const spacing = 64

// Whether the samples are the right ones for this text.
pub spec fn CommonPrefixes.fits(self, text: PackedText, order: [Position]) -> Bool {
  @samples.size == text.size.ceil_div(spacing) + 1
    and every at, sample in @samples { sample.to_int() == length_at(text, order, at * spacing) }
}

// Whether the suffixes are sorted too, so that every length can be worked out from the samples.
pub spec fn CommonPrefixes.measures(self, text: PackedText, order: [Position]) -> Bool {
  is_sorted(text, order) and @fits(text, order)
}

// Each part of the text starts with nothing known, so this has to be a constant to keep the time
// linear.
const part_count = 32

// The text has to end with a separator, and the order has to be its own.
pub fn CommonPrefixes.new(text: PackedText, order: [Position]) -> CommonPrefixes<Position> {
  require order.size == text.size
  require text.size == 0 or text.code(text.size - 1) == separator
  claim if is_sorted(text, order) { result.fits(text, order) }

  var samples = neighbours_of_samples(text, order)
  spec neighbours = samples
  count = samples.size - 1
  edit inside = samples[..count]
  inside.parallel_chunks(max(count / part_count, 1024), (first, edit part) => {
    invariant inside.size == count
      and every at in first..count { inside[at].to_int() == neighbours[at].to_int() }

    measure_part(text, order, first, edit part)
  })

  CommonPrefixes { samples }
}

// The first in the order is the last separator, which shares nothing with whichever neighbour it's
// given.
spec fn is_neighbour<Position: Cell>(order: [Position], suffix: Int, neighbour: Position) -> Bool {
  slot_of(order, suffix) == 0 or neighbour.to_int() == neighbour_of(order, suffix)
}

// Returns the neighbour of each suffix that's sampled, and then a 0.
fn neighbours_of_samples<Position: Cell>(text: PackedText, order: [Position]) -> List<Position> {
  spec count = text.size.ceil_div(spacing)
  claim result.size == count + 1
  claim if is_sorted(text, order) {
    result[count].to_int() == 0
      and every at in 0..count { is_neighbour(order, at * spacing, result[at]) }
  }

  var samples = List.filled(text.size.ceil_div(spacing) + 1, Position.from_int(0))
  pairs = parallel.filled_by(
    chunk_count(order.size),
    chunk => sampled_pairs(text, order, chunk_of(order.size, chunk)),
  )
  for chunk, found in pairs {
    invariant if is_sorted(text, order) {
      samples[count].to_int() == 0 and every at in 0..count {
        if slot_of(order, at * spacing) < chunk * slots_per_chunk {
          is_neighbour(order, at * spacing, samples[at])
        }
      }
    }

    for done, (suffix, neighbour) in found {
      invariant if is_sorted(text, order) {
        samples[count].to_int() == 0 and every at in 0..count {
          if slot_of(order, at * spacing) < chunk * slots_per_chunk
              or found[..done].any(pair => pair.0.to_int() == at * spacing) {
            is_neighbour(order, at * spacing, samples[at])
          }
        }
      }

      samples[suffix.to_int() / spacing] = neighbour
    }
  }

  samples
}

// Whether these are the sampled suffixes in some slots, each with its neighbour.
spec fn are_sampled_pairs<Position: Cell>(
  text: PackedText,
  order: [Position],
  slots: Slots,
  pairs: [(Position, Position)],
) -> Bool {
  (every (suffix, neighbour) in pairs {
    suffix.to_int() < text.size
      and suffix.to_int() % spacing == 0
      and is_neighbour(order, suffix.to_int(), neighbour)
  })
    and every at in 0..text.size.ceil_div(spacing) {
      if slots.has(slot_of(order, at * spacing)) {
        pairs.any(pair => pair.0.to_int() == at * spacing)
      }
    }
}

fn sampled_pairs<Position: Cell>(
  text: PackedText,
  order: [Position],
  slots: Slots,
) -> List<(Position, Position)> {
  claim if is_sorted(text, order) { are_sampled_pairs(text, order, slots, result) }

  var found = List<(Position, Position)>()
  for slot in slots.start..slots.end {
    invariant if is_sorted(text, order) {
      are_sampled_pairs(text, order, Slots { ..slots, end: slot }, found)
    }

    suffix = order[slot]
    proof if is_sorted(text, order) { slot_has_suffix(text, order, slot) }
    if suffix.to_int() % spacing == 0 { found.push((suffix, order[slot - 1])) }
  }

  found
}

// Replaces each sample's neighbour with the length that they share.
fn measure_part<Position: Cell>(
  text: PackedText,
  order: [Position],
  first: Size,
  edit part: [Position],
) {
  spec is_ready = is_sorted(text, order)
    and text.ends_with_separator()
    and every at, neighbour in old part {
      (first + at) * spacing < text.size and is_neighbour(order, (first + at) * spacing, neighbour)
    }

  claim if is_ready {
    every at, length in part {
      length.to_int() == length_at(text, order, (first + at) * spacing)
    }
  }

  var known = 0
  for at in 0..part.size {
    invariant if is_ready {
      known <= length_at(text, order, (first + at) * spacing) and every done in 0..at {
        part[done].to_int() == length_at(text, order, (first + done) * spacing)
      }
    }

    if part.get(at + prefetch_distance) is some(ahead) { text.prefetch(ahead.to_int()) }
    suffix = (first + at) * spacing
    proof if is_ready {
      length_is_shared(text, order, suffix, part[at].to_int())
      length_falls_slowly(text, order, suffix, spacing)
    }

    length = shared_length(text, suffix, part[at].to_int(), known)
    part[at] = Position.from_int(length)
    known = max(length - spacing, 0)
  }
}

// Returns how much the suffix in this slot shares with its neighbour.
pub fn CommonPrefixes.length(self, text: PackedText, order: [Position], slot: Size) -> Size {
  claim if @measures(text, order) { result == length_in(text, order, slot) }

  if slot == 0 { return 0 }
  suffix = order[slot].to_int()
  known = max(@samples[suffix / spacing].to_int() - suffix % spacing, 0)
  proof if is_sorted(text, order) {
    slot_has_suffix(text, order, slot)
    length_falls_slowly(text, order, suffix / spacing * spacing, suffix % spacing)
  }

  shared_length(text, suffix, order[slot - 1].to_int(), known)
}

pub inline fn CommonPrefixes.prefetch(self, suffix: Size) { @samples.prefetch(suffix / spacing) }

// How many codes the suffixes at a and b share, given that they share at least `known`.
inline fn shared_length(text: PackedText, a: Size, b: Size, known: Size) -> Size {
  claim terminates
  claim if known <= shared(text, a, b) { result == shared(text, a, b) }

  (bits, count) = (text.code_bits, text.window_size)
  var length = known
  loop {
    invariant if known <= shared(text, a, b) { length <= shared(text, a, b) }
    decreases max(text.size - a - length, 0)

    (key, other) = (u64(text.key(a + length, count)), u64(text.key(b + length, count)))
    stops = stops_of(text.lowest_bits, bits, key, other)
    proof stops_give_length(text, a + length, b + length, key, other)
    proof if length <= shared(text, a, b) { shared_splits(text, a, b, length) }
    if stops != 0 { return length + (count * bits - stops.bit_width()) / bits }

    length += count
  }
}

// Sets some bits in each code of a key that's a separator, or differs from the other key's.
inline fn stops_of(lowest_bits: Int, bits: CodeBits, key: u64, other: u64) -> u64 {
  highest_bits = u64(lowest_bits) << (bits - 1)
  other_bits = highest_bits - u64(lowest_bits)

  // Adding other_bits carries into a code's highest bit, unless the rest of that code is 0.
  separators = highest_bits & ~(key | ((key & other_bits) + other_bits))
  (key ^ other) | separators
}
