// What the pass in intervals.stet has to find, in terms of all the suffixes that it's given. This
// module is only for claims, and none of it is compiled.

import ./cell { Cell }
import ./codes { separator }
import ./intervals { Interval, Suffix, Wanted }

// The suffix in each slot, and how many sequences they come from.
pub spec data Rows { suffixes: List<Suffix>, sequence_count: Size }

// What the suffix in a slot shares with the next, or 0 if there's no such slot.
pub spec fn Rows.shared_after(self, slot: Int) -> Int {
  if 0 <= slot < @suffixes.size { @suffixes[slot].shared_with_next } else { 0 }
}

// Whether each two neighbours in some slots share at least a length.
pub spec fn Rows.all_share(self, start: Int, end: Int, length: Int) -> Bool {
  every slot in start..end - 1 { @shared_after(slot) >= length }
}

pub spec fn Rows.is_interval(self, start: Int, end: Int, length: Int) -> Bool {
  0 <= start < end <= @suffixes.size
    and @shared_after(start - 1) < length
    and @shared_after(end - 1) < length
    and @all_share(start, end, length)
    and not @all_share(start, end, length + 1)
}

// The code that precedes all the suffixes in some slots, or the separator if there's none.
pub spec fn Rows.preceding(self, start: Int, end: Int) -> Int {
  opaque

  require 0 <= start < end <= @suffixes.size

  code = @suffixes[start].preceding
  if every slot in start..end { @suffixes[slot].preceding == code } { code } else { separator }
}

pub spec fn Rows.is_first(self, start: Int, end: Int, position: Int) -> Bool {
  opaque

  require 0 <= start < end <= @suffixes.size

  (every slot in start..end { position <= @suffixes[slot].position })
    and any slot in start..end { position == @suffixes[slot].position }
}

pub spec fn Rows.has_sequence(self, start: Int, end: Int, sequence: Int) -> Bool {
  require 0 <= start < end <= @suffixes.size

  any slot in start..end { @suffixes[slot].sequence == sequence }
}

pub spec fn Rows.sequences_in(self, start: Int, end: Int) -> Int {
  opaque

  require 0 <= start < end <= @suffixes.size

  range_list(0, @sequence_count).count(sequence => @has_sequence(start, end, sequence))
}

// Whether some slots are a maximal repeat's, and it reaches the minimums.
pub spec fn Rows.is_repeat(self, start: Int, end: Int, length: Int, wanted: Wanted) -> Bool {
  opaque

  claim if result {
    0 <= start < end - 1 < @suffixes.size and length >= max(wanted.min_length, 1)
  }

  @is_interval(start, end, length)
    and @preceding(start, end) == separator
    and length >= wanted.min_length
    and @sequences_in(start, end) >= wanted.min_sequences
}

pub spec fn Rows.has<Position: Cell>(self, interval: Interval<Position>, wanted: Wanted) -> Bool {
  (start, end) = (interval.start.to_int(), interval.end.to_int())
  @is_repeat(start, end, interval.length.to_int(), wanted)
    and @is_first(start, end, interval.first.to_int())
    and interval.sequence_count.to_int() == @sequences_in(start, end)
}

pub spec fn is_found<Position: Cell>(
  found: [Interval<Position>],
  start: Int,
  end: Int,
  length: Int,
) -> Bool {
  any each in found {
    each.start.to_int() == start and each.end.to_int() == end and each.length.to_int() == length
  }
}

pub spec fn are_different<Position: Cell>(found: [Interval<Position>]) -> Bool {
  found.all_distinct(each => (each.start.to_int(), each.end.to_int()))
}

// Whether these are just the repeats that are wanted, once each.
pub spec fn Rows.are_wanted<Position: Cell>(
  self,
  found: [Interval<Position>],
  wanted: Wanted,
) -> Bool {
  (every each in found { @has(each, wanted) })
    and are_different(found)
    and (every a in found {
      every b in found {
        not wanted.only_longest or a.length.to_int() == b.length.to_int()
      }
    })
    and every start: Size {
      every end: Size {
        every length: Size {
          if @is_repeat(start, end, length, wanted) {
            is_found(found, start, end, length)
              or (wanted.only_longest and any each in found { each.length.to_int() > length })
          }
        }
      }
    }
}
