// A text whose codes take only as many bits as the largest needs. One load then gives a *window* of
// several codes, with the first in the highest bits, so comparing windows compares their codes.

import ./cell { Cell }

// The text reads as if it were followed by zeros.
pub type PackedText { bytes: List<u8>, pub readonly size: Size, pub readonly code_bits: CodeBits }

// An 8-byte load has at least this many bits, wherever in its first byte they start.
pub const window_bits = 57

pub type CodeBits = Int where 1 <= it <= window_bits

pub fn bits_for(code_count: Size) -> CodeBits { u64(max(code_count - 1, 1)).bit_width() }

// Each code has to be less than code_count.
pub fn PackedText.of<Code: Cell>(codes: [Code], code_count: Size) -> PackedText {
  PackedText.filled_by(codes.size, code_count, at => codes[at].to_int())
}

const codes_per_chunk = 1 << 15

pub inline fn PackedText.filled_by(
  size: Size,
  code_count: Size,
  code_at: pure fn(Int) -> Size,
) -> PackedText {
  code_bits = bits_for(code_count)
  used = (size * code_bits).ceil_div(8)
  var bytes = List.filled(used + 16, u8(0))
  bytes[..used].parallel_chunks(codes_per_chunk / 8 * code_bits, (start, edit chunk) => {
    first = start * 8 / code_bits
    var pending: u64 = 0, free_bits = 64, written = 0
    for at in first..min(first + codes_per_chunk, size) {
      code = u64(code_at(at))
      if code_bits < free_bits {
        pending = (pending <<% code_bits) | code
        free_bits -= code_bits
      } else {
        chunk.store_be64(written, (pending <<% free_bits) | (code >> (code_bits - free_bits)))
        (pending, free_bits, written) = (code, free_bits + 64 - code_bits, written + 8)
      }
    }

    if free_bits == 64 { return }
    last_bytes = (pending <<% free_bits).be_bytes()
    chunk[written..].copy_from(last_bytes[..chunk.size - written])
  })

  PackedText { bytes, size, code_bits }
}

// How many whole codes a window has.
pub inline fn PackedText.window_size(self) -> Size { window_bits / @code_bits }

// Returns the bits from this one on. Only the highest window_bits of them are sure to be there.
pub inline fn PackedText.window(self, bit: Int) -> u64 { @bytes.load_be64(bit >> 3) <<% (bit & 7) }

// Returns the `count` codes from this position on as one number. They have to fit in a window.
pub inline fn PackedText.key(self, at: Int, count: Int) -> Int {
  Int(@window(at * @code_bits) >> 7) >> (window_bits - count * @code_bits)
}

pub inline fn PackedText.code(self, at: Int) -> Int { @key(at, 1) }

pub inline fn PackedText.prefetch(self, at: Int) { @bytes.prefetch((at * @code_bits) >> 3) }

// Whether the same `count` codes are at both positions. They all have to be inside the text.
pub fn PackedText.is_same(self, a: Int, b: Int, count: Size) -> Bool {
  var done = 0
  while done < count {
    step = min(@window_size(), count - done)
    if @key(a + done, step) != @key(b + done, step) { return false }
    done += step
  }

  true
}
