part of packed_text

// A load at any byte has the next 64 bits.
proof fn load_has_bits(bytes: [u8], at: Int) {
  require 0 <= at, at + 8 <= bytes.size
  claim word_matches(bytes.load_be64(at), bytes, 8 * at, 64)
}

// A number's first bits are what's left when its others are shifted off.
proof fn number_splits(bytes: [u8], at: Int, first: Int, rest: Int) {
  require first >= 0, rest >= 0
  decreases rest
  claim number_at(bytes, at, first + rest)
    == number_at(bytes, at, first) * (1 << rest) + number_at(bytes, at + first, rest)
  claim 0 <= number_at(bytes, at + first, rest) < 1 << rest

  if rest > 0 { number_splits(bytes, at, first, rest - 1) }
}

// A key is the one before it with one more code at its end.
pub proof fn key_grows(text: PackedText, at: Int, count: Int) {
  require count >= 0
  claim text.key_at(at, count + 1)
    == text.key_at(at, count) * (1 << text.code_bits) + text.code_at(at + count)
  claim 0 <= text.code_at(at + count) < 1 << text.code_bits

  number_splits(text.bytes, at * text.code_bits, count * text.code_bits, text.code_bits)
}

// The bit that's at a position once some numbers are packed.
spec fn packed_bit(numbers: [u64], bits: CodeBits, at: Int) -> Bool {
  opaque

  0 <= at < numbers.size * bits and has_bit(numbers[at / bits], bits - 1 - at % bits)
}

// Whether a word's lowest `count` bits are the packed ones that come just before `end`.
spec fn ends_at(word: u64, count: Int, numbers: [u64], bits: CodeBits, end: Int) -> Bool {
  every bit in 0..count {
    has_bit(word, bit) == packed_bit(numbers, bits, end - 1 - bit)
  }
}

spec fn is_packed_byte(byte: u8, numbers: [u64], bits: CodeBits, at: Int) -> Bool {
  opaque

  ends_at(byte, 8, numbers, bits, 8 * at + 8)
}

proof fn number_is_packed(numbers: [u64], bits: CodeBits, at: Int) {
  require 0 <= at < numbers.size
  claim ends_at(numbers[at], bits, numbers, bits, at * bits + bits)
}

// Joining the end of one word to the start of a number gives the bits of both.
proof fn bits_join(pending: u64, number: u64, bits: CodeBits, taken: Int) {
  require 0 < taken <= bits, number < 1 << bits
  claim every bit in 0..64 {
    has_bit((pending <<% taken) | (number >> (bits - taken)), bit)
      == if bit < taken {
        has_bit(number, bit + bits - taken)
      } else {
        has_bit(pending, bit - taken)
      }
  }
}

proof fn stored_word_is_packed(word: u64, numbers: [u64], bits: CodeBits, start: Int) {
  require ends_at(word, 64, numbers, bits, 8 * start + 64)
  claim every at in 0..8 {
    is_packed_byte(big_endian_bytes(Int(word), 8)[at], numbers, bits, start + at)
  } by {
    byte = big_endian_bytes(Int(word), 8)[at]
    prove byte == u8.wrap(word >> (56 - 8 * at))
  }
}

// Packed bytes hold the numbers, and then zeros.
proof fn packed_bytes_read_back(bytes: [u8], numbers: [u64], bits: CodeBits) {
  require 8 * bytes.size >= numbers.size * bits, every number in numbers { number < 1 << bits }
  require every at, byte in bytes { is_packed_byte(byte, numbers, bits, at) }
  claim every at in 0..numbers.size { number_at(bytes, at * bits, bits) == numbers[at] }

  claim is_zero_from(bytes, numbers.size * bits)

  prove every at in 0..8 * bytes.size { bit_at(bytes, at) == Int(packed_bit(numbers, bits, at)) }

  prove every at in 0..numbers.size { number_at(bytes, at * bits, bits) == numbers[at] } by {
    number = numbers[at]
    number_is_packed(numbers, bits, at)
    mul_monotonic(at + 1, numbers.size, bits)
    word = number <<% (64 - bits)
    top_bits_are_number(word, bytes, at * bits, bits)
    prove (word >> 1) >> (63 - bits) == number
  }
}

// Whether every code from `size` on is 0. Those past the bytes' end always are.
spec fn is_padded(bytes: [u8], size: Size, bits: CodeBits) -> Bool {
  every at in size..8 * bytes.size { number_at(bytes, at * bits, bits) == 0 }
}

proof fn zeros_make_zero(bytes: [u8], start: Int, at: Int, count: Int) {
  require is_zero_from(bytes, start), start <= at
  claim number_at(bytes, at, count) == 0
}

proof fn zeros_are_padding(bytes: [u8], size: Int, bits: CodeBits) {
  require is_zero_from(bytes, size * bits)
  claim every at in size..8 * bytes.size { number_at(bytes, at * bits, bits) == 0 } by {
    zeros_make_zero(bytes, size * bits, at * bits, bits)
  }
}

// Some bits are the key of certain codes just if they're those codes, one after another.
proof fn number_is_key(bytes: [u8], at: Int, codes: [Int], bits: CodeBits) {
  require all_fit(codes, bits)
  decreases codes.size
  claim (number_at(bytes, at * bits, codes.size * bits) == key_of(codes, bits))
    == every offset, code in codes { number_at(bytes, (at + offset) * bits, bits) == code }

  if codes.size > 0 {
    last = codes.size - 1
    number_is_key(bytes, at, codes[..last], bits)
    number_splits(bytes, at * bits, last * bits, bits)
    digits_compare(
      number_at(bytes, at * bits, last * bits),
      number_at(bytes, (at + last) * bits, bits),
      key_of(codes[..last], bits),
      codes[last],
      1 << bits,
    )
  }
}

// The codes of one group of eight, with zeros for any that are past the end.
spec fn group_of(codes: [u8], group: Int) -> [Int] {
  claim result.size == 8 and every at in 0..8 { result[at] == (codes.get(8 * group + at) else 0) }

  range_list(0, 8).map(at => Int(codes.get(8 * group + at) else 0))
}

proof fn groups_read_back(bytes: [u8], codes: [u8], bits: CodeBits) {
  spec group_count = codes.size.ceil_div(8)

  require every code in codes { code < 1 << bits }
  require is_zero_from(bytes, group_count * (8 * bits))
  require every group in 0..group_count {
    number_at(bytes, group * (8 * bits), 8 * bits) == key_of(group_of(codes, group), bits)
  }

  claim every at, code in codes { number_at(bytes, at * bits, bits) == code }
  claim is_padded(bytes, codes.size, bits)

  prove every at in 0..8 * group_count {
    number_at(bytes, at * bits, bits) == (codes.get(at) else 0)
  } by {
    number_is_key(bytes, 8 * (at / 8), group_of(codes, at / 8), bits)
  }

  zeros_are_padding(bytes, 8 * group_count, bits)
}

// A word whose fields are some codes is their key.
proof fn fields_make_key(word: u64, codes: [Int], bits: Size, count: Int) {
  require 1 <= bits <= 7, codes.size == 8, 0 <= count <= 8, word >> (8 * bits) == 0
  require every at in 0..8 { field_from_highest(word, at, bits) == codes[at] }
  decreases count
  claim word >> ((8 - count) * bits) == key_of(codes[..count], bits)

  if count > 0 {
    fields_make_key(word, codes, bits, count - 1)
    prove word >> ((8 - count) * bits)
      == (word >> ((9 - count) * bits)) * (1 << bits) + field_from_highest(word, count - 1, bits)
  }
}

// One of eight fields, counting from the highest.
spec fn field_from_highest(word: u64, at: Int, bits: Size) -> u64 {
  require 0 <= at < 8, bits <= 8

  (word >> ((7 - at) * bits)) & ((u64(1) << bits) - 1)
}

spec fn group_key(codes: [u8], group: Int, bits: Size) -> u64 {
  u64.of(key_of(group_of(codes, group), bits)) else 0
}

pub proof fn bits_split(text: PackedText, at: Int, first: Int, rest: Int) {
  require first >= 0, rest >= 0
  claim text.bits_at(at, first) * (1 << rest) <= text.bits_at(at, first + rest)
  claim text.bits_at(at, first + rest) < (text.bits_at(at, first) + 1) * (1 << rest)
  claim text.bits_at(at, first) < 1 << first

  number_splits(text.bytes, at * text.code_bits, first, rest)
}

pub proof fn window_starts_with(text: PackedText, at: Int, window: u64, count: Int) {
  require text.has_window(at * text.code_bits, window), 0 < count <= window_bits
  claim window >> (64 - count) == text.bits_at(at, count)

  top_bits_are_number(window, text.bytes, at * text.code_bits, count)
}

pub proof fn key_has_codes(text: PackedText, at: Int, codes: [Int]) {
  require all_fit(codes, text.code_bits)
  claim (text.key_at(at, codes.size) == key_of(codes, text.code_bits))
    == every offset, code in codes { text.code_at(at + offset) == code }

  number_is_key(text.bytes, at, codes, text.code_bits)
}

// A key's codes are its fields, which here are counted from the lowest.
pub proof fn key_has_fields(text: PackedText, at: Int, count: Int, field: Int) {
  spec bits = text.code_bits

  require 0 <= field < count <= text.window_size

  claim text.key_at(at, count) < 1 << (count * bits) and count * bits <= window_bits
  claim (text.key_at(at, count) >> (field * bits)) & ((1 << bits) - 1)
    == text.code_at(at + count - 1 - field)

  first = count - field
  number_splits(text.bytes, at * bits, 0, count * bits)
  number_splits(text.bytes, at * bits, first * bits, field * bits)
  prove text.key_at(at, count) >> (field * bits) == text.key_at(at, first)
  key_grows(text, at, first - 1)
  index_splits(text.key_at(at, first - 1), text.code_at(at + first - 1), 1 << bits)
}
