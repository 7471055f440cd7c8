// The index is a few long lists of numbers, and narrower numbers make it both smaller and faster.
// So its algorithms are written once, for any of these types.

import sorted/numbers

pub trait Cell: Plain + Ordered {
  to_int(self) -> Size

  // The number has to fit.
  from_int(number: Int) -> Self
    claim result.to_int() == number

  // Sorts in linear time.
  sort_all(edit cells: [Self])
    claim is_permutation(cells, old cells)
    claim every at in 1..cells.size { cells[at - 1].to_int() <= cells[at].to_int() }
}

u8 is Cell {
  fn to_int(self) -> Size { self }
  fn from_int(number: Int) -> u8 { u8(number) }
  fn sort_all(edit cells: [u8]) { cells.sort_by_int(cell => cell) }
}

u32 is Cell {
  fn to_int(self) -> Size { self }
  fn from_int(number: Int) -> u32 { u32(number) }

  fn sort_all(edit cells: [u32]) {
    if cells.size <= max_vector_sort_size { return numbers.sort_u32s(edit cells) }
    cells.sort_by_int(cell => cell)
  }
}

Size is Cell {
  fn to_int(self) -> Size { self }
  fn from_int(number: Int) -> Size { number }
  fn sort_all(edit cells: [Size]) { cells.sort_by_int(cell => cell) }
}

// The vector sorts are faster, but only a radix sort stays linear however long a list is.
pub const max_vector_sort_size = 1 << 22

// A loop that follows a list of positions asks for the memory that it will need this many ahead.
pub const prefetch_distance = 32

pub inline fn increment<Count: Cell>(edit count: Count) {
  count = Count.from_int(count.to_int() + 1)
}

// Turns counts into running totals.
pub fn accumulate<Count: Cell>(edit counts: [Count]) {
  var total = 0
  for edit count in counts {
    total += count.to_int()
    count = Count.from_int(total)
  }
}

// Puts a suffix in the first free slot of a bucket that's being filled from its start.
pub inline fn push_front<Position: Cell>(
  edit order: [Position],
  edit start: Position,
  suffix: Int,
) {
  slot = start.to_int()
  order[slot] = Position.from_int(suffix)
  start = Position.from_int(slot + 1)
}

// Puts a suffix in the last free slot of a bucket that's being filled from its end.
pub inline fn push_back<Position: Cell>(edit order: [Position], edit end: Position, suffix: Int) {
  slot = end.to_int() - 1
  order[slot] = Position.from_int(suffix)
  end = Position.from_int(slot)
}
