// The index joins all the sequences into one text of codes. A symbol's code is its rank, counted
// from 1, and each sequence is followed by a separator. No symbol has the separator's code, so no
// fragment can match across it.

pub const separator = 0
pub const first_symbol_code = 1

// What a lookup gives for a symbol that has no code.
pub const unknown = 0

// The codes from low to high, including both.
pub data CodeRange { low: Size, high: Size }

// Several codes in one number, as they're packed in a window of the text.
pub type CodeKey = Int where 0 <= it < 1 << 57

// The keys of `size` codes from low to high, including both.
pub data KeyRange { size: Size, low: CodeKey, high: CodeKey }

// Whether none of a key's codes is the separator, so that it can't match across one.
pub spec fn has_no_separator(key: Int, size: Size, code_bits: Size) -> Bool {
  every at in 0..size { (key >> (at * code_bits)) % (1 << code_bits) != separator }
}
