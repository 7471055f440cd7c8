part of intervals

// Whether each sequence's latest suffix, in the slots before `done`, is where the list says.
spec fn are_latest(rows: Rows, latest_slots: [Int], done: Int) -> Bool {
  opaque

  latest_slots.size == rows.sequence_count
    and 0 <= done <= rows.suffixes.size
    and every sequence, latest in latest_slots {
      -1 <= latest < done
        and (latest == -1 or rows.suffixes[latest].sequence == sequence)
        and every slot in latest + 1..done { rows.suffixes[slot].sequence != sequence }
    }
}

spec fn latest_in(latest_slots: [Int], start: Int, end: Int) -> Int {
  opaque

  latest_slots.count(slot => start <= slot < end)
}

// Whether a group is right for the slots from its start up to `end`.
spec fn Group.covers(self, rows: Rows, latest_slots: [Int], end: Int) -> Bool {
  start = @start.to_int()
  start < end <= rows.suffixes.size
    and rows.is_first(start, end, @first.to_int())
    and @preceding.to_int() == rows.preceding(start, end)
    and @sequence_count.to_int() == latest_in(latest_slots, start, end)
    and @shared_with_next.to_int() == rows.shared_after(end - 1)
    and rows.all_share(start, end, @shared_with_next.to_int())
    and rows.all_share(start, end, rows.shared_after(start - 1) + 1)
}

spec fn end_of<Position: Cell>(stack: [Group<Position>], at: Int, end: Int) -> Int {
  if 0 <= at + 1 < stack.size { stack[at + 1].start.to_int() } else { end }
}

// Whether the groups reach up to `end`, from a slot that no interval of min_length runs into.
spec fn is_stack<Position: Cell>(
  stack: [Group<Position>],
  rows: Rows,
  latest_slots: [Int],
  end: Int,
  min_length: Int,
) -> Bool {
  opaque

  rows.shared_after(end_of(stack, -1, end) - 1) < max(min_length, 1) and every at, group in stack {
    group.covers(rows, latest_slots, end_of(stack, at, end))
      and group.start.to_int() < end
      and rows.shared_after(group.start.to_int() - 1) < group.shared_with_next.to_int()
      and every below in 0..at { stack[below].start.to_int() < group.start.to_int() }
  }
}

// Whether the pass has dealt with the repeats that end before `done`, and with those that end
// there and start at `reached` or later. `kept` is what the pass has made of `wanted` so far.
spec fn are_found<Position: Cell>(
  found: [Interval<Position>],
  rows: Rows,
  wanted: Wanted,
  kept: Wanted,
  reached: Int,
  done: Int,
) -> Bool {
  opaque

  (kept == wanted or (wanted.only_longest and not found.is_empty()))
    and kept == Wanted { ..wanted, min_length: kept.min_length }
    and kept.min_length >= wanted.min_length
    and (every each in found {
      rows.has(each, wanted)
        and is_passed(each.start.to_int(), each.end.to_int(), reached, done)
        and (not wanted.only_longest or each.length.to_int() == kept.min_length)
    })
    and are_different(found)
    and every start: Size {
      every end: Size {
        every length: Size {
          if rows.is_repeat(start, end, length, wanted)
              and length >= kept.min_length
              and is_passed(start, end, reached, done) {
            is_found(found, start, end, length)
          }
        }
      }
    }
}

spec fn is_passed(start: Int, end: Int, reached: Int, done: Int) -> Bool {
  end < done or (end == done and start >= reached)
}

proof fn latest_count_sequences(rows: Rows, latest_slots: [Int], start: Int, end: Int) {
  require are_latest(rows, latest_slots, end), 0 <= start < end <= rows.suffixes.size
  claim latest_in(latest_slots, start, end) == rows.sequences_in(start, end)
}

proof fn latest_moves(rows: Rows, before: [Int], after: [Int], sequence: Int, done: Int) {
  require are_latest(rows, before, done),
    0 <= done < rows.suffixes.size,
    0 <= sequence < before.size
  require rows.suffixes[done].sequence == sequence, after == before.with_item_at(sequence, done)
  claim are_latest(rows, after, done + 1)
    and latest_in(after, done, done + 1) == 1
    and before[sequence] < done
}

// Whether the only change is that the group with this slot counts one sequence less.
spec fn is_uncounted<Position: Cell>(
  before: [Group<Position>],
  after: [Group<Position>],
  slot: Int,
) -> Bool {
  after.size == before.size and every at, group in before {
    identical(after[at], Group { ..group, sequence_count: after[at].sequence_count })
      and after[at].sequence_count.to_int()
        == group.sequence_count.to_int()
          - Int(group.start.to_int() <= slot < end_of(before, at, slot + 1))
  }
}

spec fn starts_ascend<Position: Cell>(stack: [Group<Position>]) -> Bool {
  every at, group in stack {
    every below in 0..at { stack[below].start.to_int() < group.start.to_int() }
  }
}

// The stack is right again, once a suffix has taken over as its sequence's latest.
proof fn uncounting_mends_stack<Position: Cell>(
  before: Pass<Position>,
  after: Pass<Position>,
  rows: Rows,
  sequence: Int,
) {
  require is_stack(before.stack, rows, before.latest_slots, before.done, before.wanted.min_length)
  require 0 <= sequence < before.latest_slots.size, before.latest_slots[sequence] < before.done
  require after.latest_slots == before.latest_slots.with_item_at(sequence, before.done)
  require if starts_ascend(before.stack) {
    is_uncounted(before.stack, after.stack, before.latest_slots[sequence])
  }

  claim is_stack(after.stack, rows, after.latest_slots, before.done, before.wanted.min_length)
}

proof fn ranges_join(
  rows: Rows,
  latest_slots: [Int],
  start: Int,
  middle: Int,
  end: Int,
  first: Int,
  later_first: Int,
) {
  require 0 <= start < middle < end <= rows.suffixes.size
  require rows.is_first(start, middle, first), rows.is_first(middle, end, later_first)
  claim rows.is_first(start, end, min(first, later_first))
  claim latest_in(latest_slots, start, end)
    == latest_in(latest_slots, start, middle) + latest_in(latest_slots, middle, end)
  claim rows.preceding(start, end)
    == if rows.preceding(start, middle) == rows.preceding(middle, end) {
      rows.preceding(start, middle)
    } else {
      separator
    }
}

// What holds while the pass joins the groups that end with its newest suffix.
spec fn Pass.is_joining(self, rows: Rows, wanted: Wanted, group: Group<Position>) -> Bool {
  are_latest(rows, @latest_slots, @done)
    and group.covers(rows, @latest_slots, @done)
    and is_stack(@stack, rows, @latest_slots, group.start.to_int(), @wanted.min_length)
    and are_found(@found, rows, wanted, @wanted, group.start.to_int(), @done)
}

proof fn stack_pops<Position: Cell>(
  stack: [Group<Position>],
  rows: Rows,
  latest_slots: [Int],
  end: Int,
  min_length: Int,
) {
  spec top = stack[stack.size - 1]

  require stack.size > 0, is_stack(stack, rows, latest_slots, end, min_length)

  claim top.covers(rows, latest_slots, end)
    and rows.shared_after(top.start.to_int() - 1) < top.shared_with_next.to_int()
  claim is_stack(stack[..stack.size - 1], rows, latest_slots, top.start.to_int(), min_length)
}

// Of the ranges that start in the top group and end with the newest suffix, only the whole can be
// an interval.
proof fn only_whole_is_interval<Position: Cell>(
  rows: Rows,
  latest_slots: [Int],
  top: Group<Position>,
  later: Group<Position>,
  end: Int,
) {
  require top.covers(rows, latest_slots, later.start.to_int()),
    later.covers(rows, latest_slots, end)
  require rows.shared_after(top.start.to_int() - 1) < top.shared_with_next.to_int()
  claim every start in top.start.to_int()..later.start.to_int() {
    every length: Size {
      rows.is_interval(start, end, length)
        == (start == top.start.to_int()
          and length == top.shared_with_next.to_int() > later.shared_with_next.to_int())
    }
  }
}

// The pass may skip ranges that aren't long enough intervals.
proof fn skipping_loses_none<Position: Cell>(
  pass: Pass<Position>,
  rows: Rows,
  wanted: Wanted,
  reached: Int,
  next: Int,
) {
  require are_found(pass.found, rows, wanted, pass.wanted, reached, pass.done), next <= reached
  require every start in next..reached {
    every length: Size {
      length < pass.wanted.min_length or not rows.is_interval(start, pass.done, length)
    }
  }

  claim are_found(pass.found, rows, wanted, pass.wanted, next, pass.done)
}

proof fn one_slot_is_no_repeat<Position: Cell>(pass: Pass<Position>, rows: Rows, wanted: Wanted) {
  require are_found(pass.found, rows, wanted, pass.wanted, 0, pass.done)
  claim are_found(pass.found, rows, wanted, pass.wanted, pass.done, pass.done + 1)
}

proof fn joining_ends<Position: Cell>(
  pass: Pass<Position>,
  rows: Rows,
  wanted: Wanted,
  group: Group<Position>,
) {
  spec min_length = pass.wanted.min_length

  require pass.is_joining(rows, wanted, group)
  require pass.stack.is_empty()
    or pass.stack[pass.stack.size - 1].shared_with_next.to_int() < group.shared_with_next.to_int()

  claim are_found(pass.found, rows, wanted, pass.wanted, 0, pass.done)
  claim if group.shared_with_next.to_int() >= max(min_length, 1) {
    is_stack(pass.stack + [group], rows, pass.latest_slots, pass.done, min_length)
  }

  // Any range that starts earlier shares too little, or goes on past the newest suffix.
  skipping_loses_none(pass, rows, wanted, group.start.to_int(), 0)
}
