// A text whose codes take only as many bits as the largest needs. One load then gives a *window* of
// several codes, with the first in the highest bits, so comparing windows compares their codes.

part proofs/packed_text

import cursor/bits { bit_at, number_at, shift_matches, top_bits_are_number, word_matches }

// The text reads as if it were followed by zeros.
pub type PackedText {
  bytes: List<u8>,
  pub readonly size: Size,
  pub readonly code_count: Size,
  pub readonly code_bits: CodeBits,

  // How many whole codes a window has, and a key of that many in which each is 1.
  pub readonly window_size: Int where 1 <= it <= window_bits,
  pub readonly lowest_bits: Int,
}
  claim @code_bits == bits_for(@code_count) and @window_size == window_bits / @code_bits

// The `count` bits from this position's code on, as a number whose highest bit comes first.
pub spec fn PackedText.bits_at(self, at: Int, count: Int) -> Int {
  number_at(@bytes, at * @code_bits, count)
}

// What the text holds, for claims. Unlike `key` and `code`, these read it a bit at a time.
pub spec fn PackedText.key_at(self, at: Int, count: Int) -> Int {
  opaque

  claim result >= 0

  @bits_at(at, count * @code_bits)
}

pub spec fn PackedText.code_at(self, at: Int) -> Int {
  opaque

  claim result >= 0

  @bits_at(at, @code_bits)
}

// An 8-byte load has at least this many bits, wherever in its first byte they start.
pub const window_bits = 57

pub type CodeBits = Int where 1 <= it <= window_bits

pub fn bits_for(code_count: Size) -> CodeBits { u64(max(code_count - 1, 1)).bit_width() }

// Each code has to be less than code_count.
pub fn PackedText.filled_by(
  size: Size,
  code_count: Size,
  code_at: pure fn(Int) -> Size,
) -> PackedText {
  bytes = pack(size, bits_for(code_count), at => {
    code = code_at(at)
    if code >= code_count { panic("a code is out of range") }
    u64(code)
  })

  PackedText.new(bytes, size, code_count)
}

// The same for codes that are bytes, which can be done eight at a time.
pub fn PackedText.of(codes: [u8], code_count: Size) -> PackedText {
  require codes.is_empty() or (codes.max() else 0) < code_count

  if code_count > 128 {
    return PackedText.filled_by(codes.size, code_count, at => codes[at])
  }

  code_bits = bits_for(code_count)
  bytes = pack(codes.size.ceil_div(8), 8 * code_bits, at => {
    squeeze(codes.be64(8 * at) else codes[8 * at..].load_le64_padded().swap_bytes(), code_bits)
  })

  PackedText.new(bytes, codes.size, code_count)
}

const numbers_per_chunk = 1 << 15

// Packs `count` numbers that each fit in `bits` bits, and adds enough zeros for a window.
inline fn pack(count: Size, bits: CodeBits, number_for: pure fn(Int) -> u64) -> List<u8> {
  used = 8 * (count * bits).ceil_div(64)
  var bytes = List.filled(used + 16, u8(0))
  bytes[..used].parallel_chunks(numbers_per_chunk / 8 * bits, (start, edit chunk) => {
    first = start * 8 / bits
    var pending: u64 = 0, free_bits = 64, written = 0
    for at in first..min(first + numbers_per_chunk, count) {
      number = number_for(at)
      if bits < free_bits {
        pending = (pending <<% bits) | number
        free_bits -= bits
      } else {
        chunk.store_be64(written, (pending <<% free_bits) | (number >> (bits - free_bits)))
        (pending, free_bits, written) = (number, free_bits + 64 - bits, written + 8)
      }
    }

    if free_bits < 64 { chunk.store_be64(written, pending <<% free_bits) }
  })

  bytes
}

fn PackedText.new(take bytes: List<u8>, size: Size, code_count: Size) -> PackedText {
  code_bits = bits_for(code_count)
  window_size = window_bits / code_bits
  lowest_bits = ((1 << (window_size * code_bits)) - 1) / ((1 << code_bits) - 1)
  PackedText { bytes, size, code_count, code_bits, window_size, lowest_bits }
}

// Returns the bits from this one on. Only the highest window_bits of them are sure to be there.
pub inline fn PackedText.window(self, bit: Int) -> u64 {
  claim @has_window(bit, result) by {
    load_has_bits(@bytes, bit >> 3)
    shift_matches(@bytes.load_be64(bit >> 3), @bytes, 8 * (bit >> 3), 64, bit & 7)
  }

  @bytes.load_be64(bit >> 3) <<% (bit & 7)
}

spec fn PackedText.has_window(self, bit: Int, window: u64) -> Bool {
  word_matches(window, @bytes, bit, window_bits)
}

// The same, for a bit that may be past the text's end.
pub inline fn PackedText.window_or_zeros(self, bit: Int) -> u64 {
  @window(min(bit, @size * @code_bits))
}

// Returns the `count` codes from this position on as one number. They have to fit in a window.
pub inline fn PackedText.key(self, at: Int, count: Int) -> Int {
  claim if count >= 0 { result == @key_at(at, count) }

  window = @window(at * @code_bits)
  key = Int(window >> 7) >> (window_bits - count * @code_bits)
  proof if count >= 0 {
    top_bits_are_number(window, @bytes, at * @code_bits, count * @code_bits)
  }

  key
}

pub inline fn PackedText.code(self, at: Int) -> Int {
  claim result == @code_at(at)

  @key(at, 1)
}

pub inline fn PackedText.prefetch(self, at: Int) { @bytes.prefetch((at * @code_bits) >> 3) }

// Whether the same `count` codes are at both positions. They all have to be inside the text.
pub fn PackedText.is_same(self, a: Int, b: Int, count: Size) -> Bool {
  var done = 0
  while done < count {
    step = min(@window_size, count - done)
    if @key(a + done, step) != @key(b + done, step) { return false }
    done += step
  }

  true
}

// Joins eight codes that each have a byte into one number, in which each has `bits` bits.
pub inline fn squeeze(codes: u64, bits: Int) -> u64 {
  require 1 <= bits <= 8

  twos = (((codes >> 8) & 0x00ff_00ff_00ff_00ff) << bits) | (codes & 0x00ff_00ff_00ff_00ff)
  fours = (((twos >> 16) & 0x0000_ffff_0000_ffff) << (2 * bits)) | (twos & 0x0000_ffff_0000_ffff)
  ((fours >> 32) << (4 * bits)) | (fours & 0xffff_ffff)
}
