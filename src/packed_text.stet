// A text whose codes take only as many bits as the largest needs. One load then gives a *window* of
// several codes, with the first in the highest bits, so comparing windows compares their codes.

part proofs/packed_text

import siphash { siphash13 }
import cursor/bits { bit_at, number_at, shift_matches, top_bits_are_number, word_matches }
import ./cell { Cell }
import ./codes { all_fit, digits_compare, key_fits, key_of, separator }
import ./suffix_order { agree, agreements_join, same_keys_agree }

// The text reads as if it were followed by zeros.
pub type PackedText {
  bytes: List<u8>,
  pub readonly size: Size,
  pub readonly code_count: Size,
  pub readonly code_bits: CodeBits,

  // How many whole codes a window has, and a key of that many in which each is 1.
  pub readonly window_size: Int where 1 <= it <= window_bits,
  pub readonly lowest_bits: Int,
}
  claim @code_bits == bits_for(@code_count) and @window_size == window_bits / @code_bits
  claim @lowest_bits == keys_of_ones[@code_bits]
  claim is_padded(@bytes, @size, @code_bits)

// The `count` bits from this position's code on, as a number whose highest bit comes first.
pub spec fn PackedText.bits_at(self, at: Int, count: Int) -> Int {
  number_at(@bytes, at * @code_bits, count)
}

// What the text holds, for claims. Unlike `key` and `code`, these read it a bit at a time.
pub spec fn PackedText.key_at(self, at: Int, count: Int) -> Int {
  opaque

  claim result >= 0

  @bits_at(at, count * @code_bits)
}

pub spec fn PackedText.code_at(self, at: Int) -> Int {
  opaque

  claim 0 <= result < 1 << @code_bits by { number_splits(@bytes, at * @code_bits, 0, @code_bits) }
  claim if at >= @size { result == 0 } by {
    if at >= 8 * @bytes.size {
      zeros_make_zero(@bytes, 8 * @bytes.size, at * @code_bits, @code_bits)
    }
  }

  @bits_at(at, @code_bits)
}

// An 8-byte load has at least this many bits, wherever in its first byte they start.
pub const window_bits = 57

pub type CodeBits = Int where 1 <= it <= window_bits

// For each width of code, a whole window's key in which every code is 1.
pub const keys_of_ones: List<Int> = List.filled_by(window_bits + 1, bits => {
  if bits == 0 { 0 } else { ((1 << (window_bits / bits * bits)) - 1) / ((1 << bits) - 1) }
})

pub fn bits_for(code_count: Size) -> CodeBits {
  claim code_count <= 1 << result

  u64(max(code_count - 1, 1)).bit_width()
}

// Each code has to be less than code_count.
pub fn PackedText.of_cells<Code: Cell>(codes: [Code], code_count: Size) -> PackedText {
  claim result.size == codes.size and result.code_count == code_count
  claim every at, code in codes {
    if code.to_int() < code_count { result.code_at(at) == code.to_int() }
  }

  spec numbers = codes.map(code => if code.to_int() < code_count { u64(code.to_int()) } else { 0 })
  bits = bits_for(code_count)
  bytes = pack(codes.size, bits, code_count, proof_only(numbers), at => u64(codes[at].to_int()))
  PackedText.new(bytes, codes.size, code_count)
}

// The same for the code that each id stands for.
pub fn PackedText.of_ids<Id: Cell>(ids: [Id], codes: [Int], code_count: Size) -> PackedText {
  claim result.size == ids.size and result.code_count == code_count
  claim every at, id in ids {
    if codes.get(id.to_int()) is some(code) and 0 <= code < code_count {
      result.code_at(at) == code
    }
  }

  spec numbers = ids.map(id => {
    if codes.get(id.to_int()) is some(code) and 0 <= code < code_count { u64(code) } else { 0 }
  })

  bits = bits_for(code_count)
  bytes = pack(ids.size, bits, code_count, proof_only(numbers), at => u64(codes[ids[at].to_int()]))
  PackedText.new(bytes, ids.size, code_count)
}

// The same for codes that are bytes, which can be done eight at a time.
pub fn PackedText.of(codes: [u8], code_count: Size) -> PackedText {
  require codes.is_empty() or (codes.max() else 0) < code_count
  claim result.size == codes.size and result.code_count == code_count
  claim every at, code in codes { result.code_at(at) == code }

  if code_count > 128 { return PackedText.of_cells(codes, code_count) }
  code_bits = bits_for(code_count)
  group_count = codes.size.ceil_div(8)
  spec numbers = range_list(0, group_count).map(group => group_key(codes, group, code_bits))
  prove every group in 0..group_count {
    all_fit(group_of(codes, group), code_bits)
      and numbers[group] == key_of(group_of(codes, group), code_bits)
      and numbers[group] < 1 << (8 * code_bits)
  } by {
    key_fits(group_of(codes, group), code_bits)
  }

  bytes = pack(group_count, 8 * code_bits, 1 << (8 * code_bits), proof_only(numbers), group => {
    squeeze_group(codes, group, code_bits)
  })

  proof groups_read_back(bytes, codes, code_bits)
  PackedText.new(bytes, codes.size, code_count)
}

inline fn squeeze_group(codes: [u8], group: Int, bits: Int) -> u64 {
  require 0 <= 8 * group < codes.size, 1 <= bits <= 7
  claim if all_fit(group_of(codes, group), bits) { result == key_of(group_of(codes, group), bits) }

  word = codes.be64(8 * group) else codes[8 * group..].load_le64_padded().swap_bytes()
  prove every at in 0..8 { bytes_of(word)[at] == group_of(codes, group)[at] } by { cases at }
  prove bytes_of(word) == group_of(codes, group)
  squeeze(word, bits)
}

const numbers_per_chunk = 1 << 15

// Packs `count` numbers that are each below the limit, and adds enough zeros for a window. The list
// tells the proof what number_for gives.
inline fn pack(
  count: Size,
  bits: CodeBits,
  limit: Int,
  numbers: ProofOnly<List<u64>>,
  number_for: pure fn(Int) -> u64,
) -> List<u8> {
  proved require numbers.size == count, every number in numbers { number < 1 << bits }
  proved require every at in 0..count {
    if number_for(at) returns number and number < limit { number == numbers[at] }
  }

  claim every at, number in numbers { number_at(result, at * bits, bits) == number }
  claim is_zero_from(result, count * bits)

  used = 8 * (count * bits).ceil_div(64)
  var bytes = List.filled(used + 16, u8(0))
  edit packed = bytes[..used]
  packed.parallel_chunks(numbers_per_chunk / 8 * bits, (start, edit chunk) => {
    pack_chunk(count, bits, limit, numbers, start, edit chunk, number_for)
  })

  prove every at in used..used + 16 { is_packed_byte(0, numbers, bits, at) }

  proof packed_bytes_read_back(bytes, numbers, bits)
  bytes
}

inline fn pack_chunk(
  count: Size,
  bits: CodeBits,
  limit: Int,
  numbers: ProofOnly<List<u64>>,
  start: Int,
  edit chunk: [u8],
  number_for: pure fn(Int) -> u64,
) {
  spec full_size = numbers_per_chunk / 8 * bits
  spec used = 8 * (count * bits).ceil_div(64)
  proved require numbers.size == count, every number in numbers { number < 1 << bits }
  proved require every at in 0..count {
    if number_for(at) returns number and number < limit { number == numbers[at] }
  }

  proved require 0 <= start < used,
    start % full_size == 0,
    chunk.size == min(full_size, used - start)
  claim every at, byte in chunk { is_packed_byte(byte, numbers, bits, start + at) }

  first = start * 8 / bits
  prove first * bits == 8 * start
  end = min(first + numbers_per_chunk, count)
  var pending: u64 = 0, free_bits = 64, written = 0
  for at in first..end {
    invariant 0 < free_bits <= 64 and written >= 0 and written % 8 == 0
    invariant at * bits == 8 * (start + written) + 64 - free_bits and written <= chunk.size
    invariant ends_at(pending, 64 - free_bits, numbers, bits, at * bits)
    invariant every done in 0..written { is_packed_byte(chunk[done], numbers, bits, start + done) }

    number = number_for(at)
    if number >= limit { panic("a code is out of range") }
    prove number == numbers[at]
    proof number_is_packed(numbers, bits, at)
    proof bits_join(pending, number, bits, min(bits, free_bits))
    if bits < free_bits {
      pending = (pending <<% bits) | number
      free_bits -= bits
    } else {
      word = (pending <<% free_bits) | (number >> (bits - free_bits))
      proof stored_word_is_packed(word, numbers, bits, start + written)
      chunk.store_be64(written, word)
      (pending, free_bits, written) = (number, free_bits + 64 - bits, written + 8)
    }
  }

  prove end == count or (end * bits == 8 * (start + full_size) and free_bits == 64)
  if free_bits < 64 {
    prove every bit in 0..64 {
      has_bit(pending <<% free_bits, bit)
        == (bit >= free_bits and has_bit(pending, bit - free_bits))
    }

    proof stored_word_is_packed(pending <<% free_bits, numbers, bits, start + written)
    chunk.store_be64(written, pending <<% free_bits)
  }
}

spec fn is_zero_from(bytes: [u8], start: Int) -> Bool {
  every at in start..8 * bytes.size { bit_at(bytes, at) == 0 }
}

fn PackedText.new(take bytes: List<u8>, size: Size, code_count: Size) -> PackedText {
  proved require is_padded(bytes, size, bits_for(code_count))

  code_bits = bits_for(code_count)
  window_size = window_bits / code_bits
  lowest_bits = keys_of_ones[code_bits]
  PackedText { bytes, size, code_count, code_bits, window_size, lowest_bits }
}

// Returns the bits from this one on. Only the highest window_bits of them are sure to be there.
pub inline fn PackedText.window(self, bit: Int) -> u64 {
  claim @has_window(bit, result) by {
    load_has_bits(@bytes, bit >> 3)
    shift_matches(@bytes.load_be64(bit >> 3), @bytes, 8 * (bit >> 3), 64, bit & 7)
  }

  @bytes.load_be64(bit >> 3) <<% (bit & 7)
}

pub spec fn PackedText.has_window(self, bit: Int, window: u64) -> Bool {
  word_matches(window, @bytes, bit, window_bits)
}

// The same, for a bit that may be past the text's end.
pub inline fn PackedText.window_or_zeros(self, bit: Int) -> u64 {
  @window(min(bit, @size * @code_bits))
}

// Returns the `count` codes from this position on as one number. They have to fit in a window.
pub inline fn PackedText.key(self, at: Int, count: Int) -> Int {
  claim if count >= 0 { result == @key_at(at, count) }

  window = @window(at * @code_bits)

  // Dropping the bits that aren't sure to be there also makes the window fit an Int.
  key = Int(window >> (64 - window_bits)) >> (window_bits - count * @code_bits)
  proof if count >= 0 {
    top_bits_are_number(window, @bytes, at * @code_bits, count * @code_bits)
  }

  key
}

pub spec fn PackedText.ends_with_separator(self) -> Bool {
  @size == 0 or @code_at(@size - 1) == separator
}

pub inline fn PackedText.code(self, at: Int) -> Int {
  claim result == @code_at(at)

  @key(at, 1)
}

pub inline fn PackedText.prefetch(self, at: Int) { @bytes.prefetch((at * @code_bits) >> 3) }

// Whether the same `count` codes are at both positions. They all have to be inside the text.
pub fn PackedText.is_same(self, a: Int, b: Int, count: Size) -> Bool {
  claim result == agree(self, a, b, count)

  var done = 0
  while done < count {
    invariant 0 <= done <= count and agree(self, a, b, done)

    step = min(@window_size, count - done)
    proof same_keys_agree(self, a + done, b + done, step)
    if @key(a + done, step) != @key(b + done, step) { return false }
    done += step
  }

  true
}

// Every width of code is below this, so no two sizes and widths make the same shape.
const code_bits_limit = 64

// A hash that's the same for equal texts. The bytes alone wouldn't say how wide the codes are, or
// how many separators are at the end.
pub fn PackedText.fingerprint(self) -> u64 {
  shape = u64(@size * code_bits_limit + @code_bits)
  siphash13([0; 16], shape, @bytes[..(@size * @code_bits).ceil_div(8)])
}

// Joins eight codes that each have a byte into one number, in which each has `bits` bits.
pub inline fn squeeze(codes: u64, bits: Int) -> u64 {
  require 1 <= bits <= 7
  claim if all_fit(bytes_of(codes), bits) { result == key_of(bytes_of(codes), bits) }

  twos = (((codes >> 8) & 0x00ff_00ff_00ff_00ff) << bits) | (codes & 0x00ff_00ff_00ff_00ff)
  fours = (((twos >> 16) & 0x0000_ffff_0000_ffff) << (2 * bits)) | (twos & 0x0000_ffff_0000_ffff)
  eights = ((fours >> 32) << (4 * bits)) | (fours & 0xffff_ffff)
  proof if all_fit(bytes_of(codes), bits) {
    prove every at in 0..8 { field_from_highest(codes, at, 8) == bytes_of(codes)[at] } by {
      cases at
    }

    prove every at in 0..8 { field_from_highest(codes, at, 8) >> bits == 0 }
    prove codes & (((u64(1) << bits) - 1) * 0x0101_0101_0101_0101) == codes by { cases bits }
    prove eights >> (8 * bits) == 0 by { cases bits }
    prove every at in 0..8 {
      field_from_highest(eights, at, bits) == field_from_highest(codes, at, 8)
    } by {
      cases bits, at
    }

    fields_make_key(eights, bytes_of(codes), bits, 8)
  }

  eights
}

// A word's bytes, from the highest.
pub spec fn bytes_of(word: u64) -> [Int] {
  claim result.size == 8

  [
    Int(word >> 56),
    Int((word >> 48) & 255),
    Int((word >> 40) & 255),
    Int((word >> 32) & 255),
    Int((word >> 24) & 255),
    Int((word >> 16) & 255),
    Int((word >> 8) & 255),
    Int(word & 255),
  ]
}
