// Lists the maximal repeats. It describes the sorted suffixes to the pass that finds their
// intervals, and then puts those in order.

import parallel
import ./cell { Cell, prefetch_distance }
import ./codes { separator }
import ./common_prefixes { CommonPrefixes }
import ./intervals { Interval, Pass, Suffix, Wanted }
import ./layout { Layout, Occurrence }
import ./packed_text { PackedText }
import ./search { Slots }
import ./suffix_order { is_sorted, length_in }
import ./suffix_rows { Rows }

pub type MaximalRepeat {
  pub readonly length: Size,
  pub readonly occurrence_count: Size,
  pub readonly sequence_count: Size,
  pub readonly first: Occurrence,

  // Where its suffixes start in the order.
  start: Size,
}

internal fn MaximalRepeat.slots(self) -> Slots {
  Slots { start: @start, end: @start + @occurrence_count }
}

// Returns the repeat's symbols at its first occurrence. Pass the sequences that were indexed.
pub fn MaximalRepeat.fragment<Symbol>(self, sequences: [List<Symbol>]) -> [Symbol] {
  from sequences

  sequences[@first.sequence][@first.offset..@first.offset + @length]
}

pub fn list<Position: Cell>(
  text: PackedText,
  order: [Position],
  prefixes: CommonPrefixes<Position>,
  layout: Layout,
  wanted: Wanted,
) -> List<MaximalRepeat> {
  var found = find_intervals(text, order, prefixes, layout, wanted)
  parallel.sort_with(edit found, is_listed_before)
  parallel.map(found, interval => repeat_of(interval, layout))
}

// Suffixes are described on all cores, a batch at a time so that they take little memory.
const batch_size = 1 << 16

fn find_intervals<Position: Cell>(
  text: PackedText,
  order: [Position],
  prefixes: CommonPrefixes<Position>,
  layout: Layout,
  wanted: Wanted,
) -> List<Interval<Position>> {
  spec is_built = is_sorted(text, order) and prefixes.fits(text, order) and layout.size == text.size
  spec rows = rows_of(text, order, layout)
  claim if is_built { rows.are_wanted(result, wanted) }

  var pass = Pass<Position>.new(wanted, layout.starts.size)
  for batch in 0..order.size.ceil_div(batch_size) {
    invariant if is_built {
      pass.has_reached(min(batch * batch_size, order.size), rows, wanted)
    }

    start = batch * batch_size
    suffixes = parallel.filled_by(min(batch_size, order.size - start), at => {
      describe(text, order, prefixes, layout, start + at)
    })

    pass.add_all(suffixes, proof_only(rows), proof_only(wanted))
  }

  pass.finish(proof_only(rows), proof_only(wanted))
}

// The code before a position, which is the separator at the start of a sequence.
pub spec fn code_before(text: PackedText, position: Int) -> Int {
  if position == 0 { separator } else { text.code_at(position - 1) }
}

spec fn suffix_in<Position: Cell>(
  text: PackedText,
  order: [Position],
  layout: Layout,
  slot: Int,
) -> Suffix {
  require 0 <= slot < order.size

  position = order[slot].to_int()
  Suffix {
    position,
    sequence: layout.sequence_at(position),
    preceding: code_before(text, position),
    shared_with_next: length_in(text, order, slot + 1),
  }
}

spec fn rows_of<Position: Cell>(text: PackedText, order: [Position], layout: Layout) -> Rows {
  opaque

  claim result.sequence_count == layout.starts.size and result.suffixes.size == order.size
  claim every slot, suffix in result.suffixes { suffix == suffix_in(text, order, layout, slot) }

  suffixes = range_list(0, order.size).map(slot => suffix_in(text, order, layout, slot))
  Rows { suffixes, sequence_count: layout.starts.size }
}

inline fn describe<Position: Cell>(
  text: PackedText,
  order: [Position],
  prefixes: CommonPrefixes<Position>,
  layout: Layout,
  slot: Size,
) -> Suffix {
  claim if is_sorted(text, order) and prefixes.fits(text, order) {
    slot < order.size and result == suffix_in(text, order, layout, slot)
  }

  if order.get(slot + prefetch_distance) is some(ahead) {
    text.prefetch(ahead.to_int())
    prefixes.prefetch(ahead.to_int())
  }

  position = order[slot].to_int()
  Suffix {
    position,
    sequence: layout.occurrence_at(position).sequence,
    preceding: if position == 0 { separator } else { text.code(position - 1) },
    shared_with_next: if slot + 1 == order.size {
      0
    } else {
      prefixes.length(text, order, slot + 1)
    },
  }
}

fn is_listed_before<Position: Cell>(a: Interval<Position>, b: Interval<Position>) -> Bool {
  a.length.to_int() > b.length.to_int()
    or (a.length.to_int() == b.length.to_int() and a.first.to_int() < b.first.to_int())
}

fn repeat_of<Position: Cell>(interval: Interval<Position>, layout: Layout) -> MaximalRepeat {
  MaximalRepeat {
    length: interval.length.to_int(),
    occurrence_count: interval.end.to_int() - interval.start.to_int(),
    sequence_count: interval.sequence_count.to_int(),
    first: layout.occurrence_at(interval.first.to_int()),
    start: interval.start.to_int(),
  }
}
