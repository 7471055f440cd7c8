// Finds the maximal repeats in one pass over the sorted suffixes.
//
// The suffixes that start with a fragment are in neighbouring slots. Those make an *interval* if
// the fragment is all that they share, so that it can't be extended to the right. It can't be
// extended to the left unless one symbol precedes them all.
//
// Intervals nest, so the pass keeps a stack of *groups* of slots, and joins groups to make each
// interval as it ends. It never goes through an interval's slots, which would take quadratic time.

part proofs/intervals

import ./cell { Cell, prefetch_distance }
import ./codes { separator }
import ./suffix_rows { Rows, are_different, is_found }

// What the pass needs to know of the suffix in a slot.
pub data Suffix {
  position: Size,
  sequence: Size,

  // The code just before it, which is the separator at the start of a sequence.
  preceding: Int,

  // How much it shares with the suffix in the next slot, or 0 if it's the last.
  shared_with_next: Size,
}

// The slots from start up to end, whose suffixes share `length` codes. `first` is the least of
// their positions.
pub data Interval<Position: Cell> {
  start: Position,
  end: Position,
  length: Position,
  first: Position,
  sequence_count: Position,
}

// Which repeats to find: all that reach the minimums, or only those of them that tie for longest.
pub data Wanted { min_length: Int, min_sequences: Int, only_longest: Bool }

// The slots from `start` up to the next group's.
data Group<Position: Cell> {
  start: Position,
  first: Position,

  // The code that precedes all of its suffixes, or the separator if there's none.
  preceding: Position,

  // A sequence is only counted in the group that has its latest suffix. So the counts from any
  // group to the top of the stack add up to the number of different sequences there.
  sequence_count: Position,

  // How much its suffixes share with the one that follows them. This grows up the stack.
  shared_with_next: Position,
}

inline fn Group.joined(self, later: Group<Position>) -> Group<Position> {
  is_preceded_alike = @preceding.to_int() == later.preceding.to_int()
  Group {
    start: @start,
    first: Position.from_int(min(@first.to_int(), later.first.to_int())),
    preceding: if is_preceded_alike { @preceding } else { Position.from_int(separator) },
    sequence_count: Position.from_int(@sequence_count.to_int() + later.sequence_count.to_int()),
    shared_with_next: later.shared_with_next,
  }
}

pub type Pass<Position: Cell> {
  // If only the longest are wanted, its min_length rises to the longest so far.
  wanted: Wanted,

  // How many suffixes have been added.
  done: Size,
  stack: List<Group<Position>>,

  // For each sequence, the slot of its latest suffix, or -1.
  latest_slots: List<Int>,
  found: List<Interval<Position>>,
}

// Whether the pass has been given just the rows before `done`, and has found all that it should.
pub spec fn Pass.has_reached(self, done: Int, rows: Rows, wanted: Wanted) -> Bool {
  @done == done
    and are_latest(rows, @latest_slots, done)
    and is_stack(@stack, rows, @latest_slots, done, @wanted.min_length)
    and are_found(@found, rows, wanted, @wanted, 0, done)
}

pub fn Pass.new(wanted: Wanted, sequence_count: Size) -> Pass<Position> {
  claim every rows: Rows {
    if rows.sequence_count == sequence_count { result.has_reached(0, rows, wanted) }
  }

  Pass { wanted, done: 0, stack: [], latest_slots: List.filled(sequence_count, -1), found: [] }
}

// Adds the suffixes in the next slots.
pub fn Pass.add_all(edit self, batch: [Suffix], rows: ProofOnly<Rows>, wanted: ProofOnly<Wanted>) {
  spec start = old @done
  spec is_ready = (old self).has_reached(start, rows, wanted)
    and start + batch.size <= rows.suffixes.size
    and every at, suffix in batch { suffix == rows.suffixes[start + at] }
  claim if is_ready { @has_reached(start + batch.size, rows, wanted) }

  for at, suffix in batch {
    if batch.get(at + prefetch_distance) is some(ahead) { @latest_slots.prefetch(ahead.sequence) }
    @add(suffix, rows, wanted)
  }
}

// Adds the suffix in the next slot, and finds the intervals that end with it.
inline fn Pass.add(edit self, suffix: Suffix, rows: ProofOnly<Rows>, wanted: ProofOnly<Wanted>) {
  spec slot = old @done
  spec is_ready = (old self).has_reached(slot, rows, wanted)
    and slot < rows.suffixes.size
    and rows.suffixes[slot] == suffix
  claim if is_ready { @has_reached(slot + 1, rows, wanted) }

  uncount(edit @stack, replace(edit @latest_slots[suffix.sequence], @done))
  proof if is_ready {
    latest_moves(rows, old @latest_slots, @latest_slots, suffix.sequence, slot)
    uncounting_mends_stack(old self, self, rows, suffix.sequence)
    one_slot_is_no_repeat(self, rows, wanted)
  }

  var group = Group {
    start: Position.from_int(@done),
    first: Position.from_int(suffix.position),
    preceding: Position.from_int(suffix.preceding),
    sequence_count: Position.from_int(1),
    shared_with_next: Position.from_int(suffix.shared_with_next),
  }

  @done += 1
  while @stack.last() is some(top) and top.shared_with_next.to_int() >= suffix.shared_with_next {
    invariant @done == slot + 1 and if is_ready { @is_joining(rows, wanted, group) }
    decreases @stack.size

    group = @join_top(group, rows, wanted)
  }

  proof if is_ready { joining_ends(self, rows, wanted, group) }

  // No interval that's long enough runs on from a suffix that shares too little with the next.
  if suffix.shared_with_next < max(@wanted.min_length, 1) {
    @stack.clear()
  } else {
    @stack.push(group)
  }
}

// Takes the top group off the stack, and joins it to the one that ends with the newest suffix.
inline fn Pass.join_top(
  edit self,
  later: Group<Position>,
  rows: ProofOnly<Rows>,
  wanted: ProofOnly<Wanted>,
) -> Group<Position> {
  spec is_ready = (old self).is_joining(rows, wanted, later)
    and ((old @stack).last()?.shared_with_next.to_int() else 0) >= later.shared_with_next.to_int()
  require not @stack.is_empty()
  claim @stack.size == old @stack.size - 1 and @done == old @done
  claim if is_ready { @is_joining(rows, wanted, result) }

  top = @stack[@stack.size - 1]
  group = top.joined(later)
  proof if is_ready {
    stack_pops(@stack, rows, @latest_slots, later.start.to_int(), @wanted.min_length)
    ranges_join(
      rows,
      @latest_slots,
      top.start.to_int(),
      later.start.to_int(),
      @done,
      top.first.to_int(),
      later.first.to_int(),
    )
    prove group.covers(rows, @latest_slots, @done)
    only_whole_is_interval(rows, @latest_slots, top, later, @done)
    latest_count_sequences(rows, @latest_slots, top.start.to_int(), @done)
    is_interval = top.shared_with_next.to_int() > later.shared_with_next.to_int()
    skipping_loses_none(
      self,
      rows,
      wanted,
      later.start.to_int(),
      top.start.to_int() + Int(is_interval),
    )
  }

  if top.shared_with_next.to_int() > later.shared_with_next.to_int() {
    @offer(group, top.shared_with_next, rows, wanted)
  }

  @stack.truncate(@stack.size - 1)
  group
}

// Takes a slot out of its group's count of sequences, unless it has left the stack.
inline fn uncount<Position: Cell>(edit stack: [Group<Position>], slot: Int) {
  claim if starts_ascend(old stack) { is_uncounted(old stack, stack, slot) }

  above = stack.partition_point(group => group.start.to_int() <= slot)
  if above > 0 {
    edit count = stack[above - 1].sequence_count
    count = Position.from_int(count.to_int() - 1)
  }
}

// Keeps the interval that a group has just made, if it's a maximal repeat that's wanted.
inline fn Pass.offer(
  edit self,
  group: Group<Position>,
  length: Position,
  rows: ProofOnly<Rows>,
  wanted: ProofOnly<Wanted>,
) {
  spec reached = group.start.to_int()
  spec is_ready = are_found(old @found, rows, wanted, old @wanted, reached + 1, old @done)
    and group.covers(rows, old @latest_slots, old @done)
    and group.sequence_count.to_int() == rows.sequences_in(reached, old @done)
    and rows.is_interval(reached, old @done, length.to_int())
  claim identical(self, Pass { ..old self, wanted: @wanted, found: @found })
  claim @wanted.min_length >= old @wanted.min_length
  claim if is_ready { are_found(@found, rows, wanted, @wanted, reached, @done) }

  Group { start, first, preceding, sequence_count, .. } = group

  if preceding.to_int() == separator
      and length.to_int() >= @wanted.min_length
      and sequence_count.to_int() >= @wanted.min_sequences {
    if @wanted.only_longest and length.to_int() > @wanted.min_length {
      @wanted.min_length = length.to_int()
      @found.clear()
    }

    @found.push(Interval { start, end: Position.from_int(@done), length, first, sequence_count })
  }
}

// Returns the intervals in the order that they ended, with an inner one before an outer one.
pub fn Pass.finish(
  take self,
  rows: ProofOnly<Rows>,
  wanted: ProofOnly<Wanted>,
) -> List<Interval<Position>> {
  claim if @has_reached(rows.suffixes.size, rows, wanted) { rows.are_wanted(result, wanted) }

  @found
}
