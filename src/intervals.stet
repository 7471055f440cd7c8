// Finds the maximal repeats in one pass over the sorted suffixes.
//
// The suffixes that start with a fragment are in neighbouring slots. Those make an *interval* if
// the fragment is all that they share, so that it can't be extended to the right. It can't be
// extended to the left unless one symbol precedes them all.
//
// Intervals nest, so the pass keeps a stack of *groups* of slots, and joins groups to make each
// interval as it ends. It never goes through an interval's slots, which would take quadratic time.

import ./cell { Cell, prefetch_distance }
import ./codes { separator }

// What the pass needs to know of the suffix in a slot.
pub data Suffix {
  position: Size,
  sequence: Size,

  // The code just before it, which is the separator at the start of a sequence.
  preceding: Size,

  // How much it shares with the suffix in the next slot, or 0 if it's the last.
  shared_with_next: Size,
}

// The slots from start up to end, whose suffixes share `length` codes. `first` is the least of
// their positions.
pub data Interval<Position: Cell> {
  start: Position,
  end: Position,
  length: Position,
  first: Position,
  sequence_count: Position,
}

// Which repeats to find: all that reach the minimums, or only those of them that tie for longest.
pub data Wanted { min_length: Int, min_sequences: Int, only_longest: Bool }

// The slots from `start` up to the next group's.
data Group<Position: Cell> {
  start: Position,
  first: Position,

  // The code that precedes all of its suffixes, or the separator if there's none.
  preceding: Position,

  // A sequence is only counted in the group that has its latest suffix. So the counts from any
  // group to the top of the stack add up to the number of different sequences there.
  sequence_count: Position,

  // How much its suffixes share with the one that follows them. This grows up the stack.
  shared_with_next: Position,
}

inline fn Group.joined(self, later: Group<Position>) -> Group<Position> {
  is_preceded_alike = @preceding.to_int() == later.preceding.to_int()
  Group {
    start: @start,
    first: Position.from_int(min(@first.to_int(), later.first.to_int())),
    preceding: if is_preceded_alike { @preceding } else { Position.from_int(separator) },
    sequence_count: Position.from_int(@sequence_count.to_int() + later.sequence_count.to_int()),
    shared_with_next: later.shared_with_next,
  }
}

pub type Pass<Position: Cell> {
  // If only the longest are wanted, its min_length rises to the longest so far.
  wanted: Wanted,

  // How many suffixes have been added.
  done: Size,
  stack: List<Group<Position>>,

  // For each sequence, the slot of its latest suffix, or -1.
  latest_slots: List<Int>,
  found: List<Interval<Position>>,
}

pub fn Pass.new(wanted: Wanted, sequence_count: Size) -> Pass<Position> {
  Pass { wanted, done: 0, stack: [], latest_slots: List.filled(sequence_count, -1), found: [] }
}

// Adds the suffixes in the next slots.
pub fn Pass.add_all(edit self, batch: [Suffix]) {
  for at, suffix in batch {
    if batch.get(at + prefetch_distance) is some(ahead) { @latest_slots.prefetch(ahead.sequence) }
    @add(suffix)
  }
}

// Adds the suffix in the next slot, and finds the intervals that end with it.
inline fn Pass.add(edit self, suffix: Suffix) {
  uncount(edit @stack, replace(edit @latest_slots[suffix.sequence], @done))
  var group = Group {
    start: Position.from_int(@done),
    first: Position.from_int(suffix.position),
    preceding: Position.from_int(suffix.preceding),
    sequence_count: Position.from_int(1),
    shared_with_next: Position.from_int(suffix.shared_with_next),
  }

  @done += 1
  while @stack.last() is some(top) and top.shared_with_next.to_int() >= suffix.shared_with_next {
    length = top.shared_with_next
    group = top.joined(group)
    _ = @stack.pop()
    if length.to_int() > suffix.shared_with_next { @offer(group, length) }
  }

  // No interval that's long enough runs on from a suffix that shares too little with the next.
  if suffix.shared_with_next < max(@wanted.min_length, 1) {
    @stack.clear()
  } else {
    @stack.push(group)
  }
}

// Takes a slot out of its group's count of sequences, unless it has left the stack.
inline fn uncount<Position: Cell>(edit stack: [Group<Position>], slot: Int) {
  above = stack.partition_point(group => group.start.to_int() <= slot)
  if above > 0 {
    edit count = stack[above - 1].sequence_count
    count = Position.from_int(count.to_int() - 1)
  }
}

// Keeps the interval that a group has just made, if it's a maximal repeat that's wanted.
inline fn Pass.offer(edit self, group: Group<Position>, length: Position) {
  Group { start, first, preceding, sequence_count, .. } = group
  if preceding.to_int() == separator
      and length.to_int() >= @wanted.min_length
      and sequence_count.to_int() >= @wanted.min_sequences {
    if @wanted.only_longest and length.to_int() > @wanted.min_length {
      @wanted.min_length = length.to_int()
      @found.clear()
    }

    @found.push(Interval { start, end: Position.from_int(@done), length, first, sequence_count })
  }
}

// Returns the intervals in the order that they ended, with an inner one before an outer one.
pub fn Pass.finish(take self) -> List<Interval<Position>> { @found }
