// The index joins all the sequences into one text of codes. A symbol's code is its rank, counted
// from 1, and each sequence is followed by a separator. No symbol has the separator's code, so no
// fragment can match across it.

// This has to be 0, because a packed text reads as if zeros followed it, and a window's separators
// are found as its codes that have no bit set.
pub const separator = 0
pub const first_symbol_code = 1

// What a lookup gives for a symbol that has no code. It's also the floor of a symbol that comes
// before all the known ones, so it has to be the code just below theirs, which is the separator's.
// `Ranking.merge` relies on that when it puts such a symbol next after the separator.
pub const unknown = separator

// The codes from low to high, including both.
pub data CodeRange { low: Size, high: Size }

// Several codes in one number, as they're packed in a window of the text.
pub type CodeKey = Int where 0 <= it < 1 << 57

// The keys of `size` codes from low to high, including both.
pub data KeyRange { size: Size, low: CodeKey, high: CodeKey }

pub spec fn KeyRange.has(self, key: Int) -> Bool { @low <= key <= @high }

// Some codes as one number, in which the first has the highest bits.
pub spec fn key_of(codes: [Int], bits: Size) -> Int {
  last = codes.last() else return 0
  key_of(codes[..codes.size - 1], bits) * (1 << bits) + last
}

// The codes that a key is made of.
pub spec fn codes_in(key: Int, size: Int, bits: Size) -> [Int] {
  require key >= 0, size >= 0
  decreases size
  claim result.size == size and all_fit(result, bits)

  if size == 0 {
    []
  } else {
    codes_in(key / (1 << bits), size - 1, bits) + [key % (1 << bits)]
  }
}

pub spec fn all_fit(codes: [Int], bits: Size) -> Bool {
  every code in codes { 0 <= code < 1 << bits }
}

// Numbers compare by their leading parts, and then by their last digits.
pub proof fn digits_compare(a: Int, a_last: Int, b: Int, b_last: Int, base: Int) {
  require 0 <= a_last < base, 0 <= b_last < base
  claim (a * base + a_last < b * base + b_last) == (a < b or (a == b and a_last < b_last))
  claim (a * base + a_last == b * base + b_last) == (a == b and a_last == b_last)
}

pub proof fn key_fits(codes: [Int], bits: Size) {
  require all_fit(codes, bits)
  decreases codes.size
  claim 0 <= key_of(codes, bits) < 1 << (codes.size * bits)

  if codes.size > 0 {
    last = codes.size - 1
    key_fits(codes[..last], bits)
    shift_of_sum(last * bits, bits)
  }
}

pub proof fn key_reads_back(codes: [Int], bits: Size) {
  require all_fit(codes, bits)
  decreases codes.size
  claim key_of(codes, bits) >= 0 and codes_in(key_of(codes, bits), codes.size, bits) == codes

  if codes.size > 0 {
    last = codes.size - 1
    key_reads_back(codes[..last], bits)
  }
}

pub proof fn keys_join(first: [Int], rest: [Int], bits: Size) {
  decreases rest.size
  claim key_of(first + rest, bits)
    == key_of(first, bits) * (1 << (rest.size * bits)) + key_of(rest, bits)

  if rest.size > 0 {
    last = rest.size - 1
    keys_join(first, rest[..last], bits)
    shift_of_sum(last * bits, bits)
  }
}
