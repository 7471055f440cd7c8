// The index is a few long lists of numbers, and narrower numbers make it both smaller and faster.
// So its algorithms are written once, for any of these types.

pub trait Cell: Plain + Ordered {
  to_int(self) -> Size

  // The number has to fit.
  from_int(number: Int) -> Self
}

u8 is Cell {
  fn to_int(self) -> Size { self }
  fn from_int(number: Int) -> u8 { u8(number) }
}

u32 is Cell {
  fn to_int(self) -> Size { self }
  fn from_int(number: Int) -> u32 { u32(number) }
}

Size is Cell {
  fn to_int(self) -> Size { self }
  fn from_int(number: Int) -> Size { number }
}

// A loop that follows a list of positions asks for the memory that it will need this many ahead.
pub const prefetch_distance = 32
