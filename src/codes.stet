// The index joins all the sequences into one text of codes. A symbol's code is its rank, counted
// from 1, and each sequence is followed by a separator. No symbol has the separator's code, so no
// fragment can match across it.

pub const separator = 0
pub const first_symbol_code = 1

// What a lookup gives for a symbol that has no code.
pub const unknown = 0

// The codes from low to high, including both.
pub data CodeRange { low: Size, high: Size }

// A key is several codes in one number, as they're packed in the text. These are the keys of `size`
// codes from low to high, including both.
pub data KeyRange { size: Size, low: Int, high: Int }
