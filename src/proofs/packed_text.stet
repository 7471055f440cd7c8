part of packed_text

// A load at any byte has the next 64 bits.
proof fn load_has_bits(bytes: [u8], at: Int) {
  require 0 <= at, at + 8 <= bytes.size
  claim word_matches(bytes.load_be64(at), bytes, 8 * at, 64)

  prove every bit in 0..64 {
    Int(has_bit(bytes.load_be64(at), 63 - bit)) == bit_at(bytes, 8 * at + bit)
  } by {
    cases bit
  }
}

// A number's first bits are what's left when its others are shifted off.
pub proof fn number_splits(bytes: [u8], at: Int, first: Int, rest: Int) {
  require first >= 0, rest >= 0
  decreases rest
  claim number_at(bytes, at, first + rest)
    == number_at(bytes, at, first) * (1 << rest) + number_at(bytes, at + first, rest)
  claim 0 <= number_at(bytes, at + first, rest) < 1 << rest

  if rest > 0 {
    number_splits(bytes, at, first, rest - 1)
    shift_of_sum(rest - 1, 1)
  }
}

// A key is the one before it with one more code at its end.
pub proof fn key_grows(text: PackedText, at: Int, count: Int) {
  require count >= 0
  claim text.key_at(at, count + 1)
    == text.key_at(at, count) * (1 << text.code_bits) + text.code_at(at + count)
  claim 0 <= text.code_at(at + count) < 1 << text.code_bits

  number_splits(text.bytes, at * text.code_bits, count * text.code_bits, text.code_bits)
}
