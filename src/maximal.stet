// Lists the maximal repeats. It describes the sorted suffixes to the pass that finds their
// intervals, and then puts those in order.

part proofs/maximal

import parallel
import ./cell { Cell, prefetch_distance }
import ./codes { separator }
import ./common_prefixes { CommonPrefixes }
import ./intervals { Interval, Pass, Suffix, Wanted }
import ./layout { Layout, Occurrence, places_compare }
import ./meaning { comes_before, fragment_at, has_room, is_earlier }
import ./packed_text { PackedText }
import ./search { Slots }
import ./suffix_order {
  is_sorted, length_in, neighbours_share_more, shared, shared_is_longest, shared_is_mutual,
  slot_has_suffix, slot_of, slots_compare, suffix_has_slot,
}
import ./suffix_rows { Rows }
import ./text_repeats {
  branches, code_before, extends_left, is_shared_with, is_wanted, sequences_sharing,
}

pub type MaximalRepeat {
  pub readonly length: Size,
  pub readonly occurrence_count: Size,
  pub readonly sequence_count: Size,
  pub readonly first: Occurrence,

  // Where its suffixes start in the order, and the fingerprint of the text whose order that is.
  start: Size,
  fingerprint: u64,
}

// Returns its slots in the order of the text with this fingerprint. In any other text's order, they
// would hold suffixes that have nothing to do with it.
internal fn MaximalRepeat.slots_in(self, fingerprint: u64) -> Slots {
  claim is_from(self, fingerprint) and result == slots_of_repeat(self)

  if @fingerprint != fingerprint { panic("this repeat was listed by another index") }
  Slots { start: @start, end: @start + @occurrence_count }
}

// Returns the repeat's symbols at its first occurrence. Pass the sequences that were indexed.
pub fn MaximalRepeat.fragment<Symbol>(self, sequences: [List<Symbol>]) -> [Symbol] {
  from sequences
  claim has_room(sequences, @first, @length)
    and identical(result, fragment_at(sequences, @first, @length))

  sequences[@first.sequence][@first.offset..@first.offset + @length]
}

pub spec fn is_from(repeat: MaximalRepeat, fingerprint: u64) -> Bool {
  repeat.fingerprint == fingerprint
}

pub spec fn slots_of_repeat(repeat: MaximalRepeat) -> Slots {
  Slots {
    start: repeat.start,
    end: Size.of(repeat.start + repeat.occurrence_count) else repeat.start,
  }
}

pub spec fn first_position(repeat: MaximalRepeat, layout: Layout) -> Int {
  (layout.starts.get(repeat.first.sequence) else 0) + repeat.first.offset
}

// Whether it's wanted, and has its true first occurrence and number of sequences.
pub spec fn is_right(
  repeat: MaximalRepeat,
  text: PackedText,
  layout: Layout,
  wanted: Wanted,
) -> Bool {
  opaque

  position = first_position(repeat, layout)
  layout.has(repeat.first)
    and is_wanted(text, layout, position, repeat.length, wanted)
    and repeat.sequence_count == sequences_sharing(text, layout, position, repeat.length)
    and every other in 0..text.size {
      if shared(text, position, other) >= repeat.length { position <= other }
    }
}

// Whether its slots are those of just its occurrences.
pub spec fn has_slots<Position: Cell>(
  repeat: MaximalRepeat,
  text: PackedText,
  order: [Position],
  layout: Layout,
) -> Bool {
  opaque

  slots = slots_of_repeat(repeat)
  slots.start + repeat.occurrence_count == slots.end <= text.size and every other in 0..text.size {
    slots.has(slot_of(order, other))
      == (shared(text, first_position(repeat, layout), other) >= repeat.length)
  }
}

// Whether a fragment is one of the repeats, or is rightly left out for a longer one.
pub spec fn is_covered(
  repeats: [MaximalRepeat],
  text: PackedText,
  layout: Layout,
  position: Int,
  length: Int,
  wanted: Wanted,
) -> Bool {
  opaque

  any repeat in repeats {
    (repeat.length == length and shared(text, first_position(repeat, layout), position) >= length)
      or (wanted.only_longest and repeat.length > length)
  }
}

// Whether these are just the text's repeats that are wanted, in order.
pub spec fn are_listed(
  repeats: [MaximalRepeat],
  text: PackedText,
  layout: Layout,
  wanted: Wanted,
) -> Bool {
  (every repeat in repeats {
    is_right(repeat, text, layout, wanted)
      and (not wanted.only_longest or repeat.length == repeats[0].length)
  })
    and (every at in 1..repeats.size { comes_before(repeats[at - 1], repeats[at]) })
    and every position in 0..text.size {
      every length: Size {
        if is_wanted(text, layout, position, length, wanted) {
          is_covered(repeats, text, layout, position, length, wanted)
        }
      }
    }
}

// Whether the order, the common prefixes and the layout all belong to the text.
spec fn can_list<Position: Cell>(
  text: PackedText,
  order: [Position],
  prefixes: CommonPrefixes<Position>,
  layout: Layout,
) -> Bool {
  prefixes.measures(text, order) and layout.size == text.size
}

pub fn list<Position: Cell>(
  text: PackedText,
  order: [Position],
  prefixes: CommonPrefixes<Position>,
  layout: Layout,
  wanted: Wanted,
  fingerprint: u64,
) -> List<MaximalRepeat> {
  claim every repeat in result { is_from(repeat, fingerprint) }
  claim if can_list(text, order, prefixes, layout) {
    are_listed(result, text, layout, wanted)
      and every repeat in result { has_slots(repeat, text, order, layout) }
  }

  var found = find_intervals(text, order, prefixes, layout, wanted)
  spec unsorted = found
  parallel.sort_with(edit found, is_listed_before)
  repeats = parallel.map(found, interval => repeat_of(interval, layout, fingerprint))
  proof if can_list(text, order, prefixes, layout) {
    sorting_keeps_wanted(rows_of(text, order, layout), wanted, unsorted, found)
    intervals_make_list(text, order, layout, wanted, found, repeats)
  }

  repeats
}

// Suffixes are described on all cores, a batch at a time so that they take little memory.
const batch_size = 1 << 16

fn find_intervals<Position: Cell>(
  text: PackedText,
  order: [Position],
  prefixes: CommonPrefixes<Position>,
  layout: Layout,
  wanted: Wanted,
) -> List<Interval<Position>> {
  spec rows = rows_of(text, order, layout)
  claim if can_list(text, order, prefixes, layout) { rows.are_wanted(result, wanted) }

  var pass = Pass<Position>.new(wanted, layout.starts.size)
  for batch in 0..order.size.ceil_div(batch_size) {
    invariant if can_list(text, order, prefixes, layout) {
      pass.has_reached(min(batch * batch_size, order.size), rows, wanted)
    }

    start = batch * batch_size
    suffixes = parallel.filled_by(min(batch_size, order.size - start), at => {
      describe(text, order, prefixes, layout, start + at)
    })

    pass.add_all(suffixes, proof_only(rows), proof_only(wanted))
  }

  pass.finish(proof_only(rows), proof_only(wanted))
}

inline fn describe<Position: Cell>(
  text: PackedText,
  order: [Position],
  prefixes: CommonPrefixes<Position>,
  layout: Layout,
  slot: Size,
) -> Suffix {
  claim if prefixes.measures(text, order) {
    slot < order.size and result == suffix_in(text, order, layout, slot)
  }

  if order.get(slot + prefetch_distance) is some(ahead) {
    text.prefetch(ahead.to_int())
    prefixes.prefetch(ahead.to_int())
  }

  position = order[slot].to_int()
  Suffix {
    position,
    sequence: layout.occurrence_at(position).sequence,
    preceding: if position == 0 { separator } else { text.code(position - 1) },
    shared_with_next: if slot + 1 == order.size {
      0
    } else {
      prefixes.length(text, order, slot + 1)
    },
  }
}

fn is_listed_before<Position: Cell>(a: Interval<Position>, b: Interval<Position>) -> Bool {
  a.length.to_int() > b.length.to_int()
    or (a.length.to_int() == b.length.to_int() and a.first.to_int() < b.first.to_int())
}

fn repeat_of<Position: Cell>(
  interval: Interval<Position>,
  layout: Layout,
  fingerprint: u64,
) -> MaximalRepeat {
  claim result.is_of(interval, layout) and is_from(result, fingerprint)

  MaximalRepeat {
    length: interval.length.to_int(),
    occurrence_count: interval.end.to_int() - interval.start.to_int(),
    sequence_count: interval.sequence_count.to_int(),
    first: layout.occurrence_at(interval.first.to_int()),
    start: interval.start.to_int(),
    fingerprint,
  }
}
