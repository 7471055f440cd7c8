// Sorts the suffixes of long texts on real threads, with 32-bit and 64-bit positions, and holds
// each answer to the proved check. The texts are long enough for the widest digits, for groups of
// valleys that go straight to recursion, and for groups that are too long for the vector sort.

import random
import /bench/inputs
import /src/induced_sort { sort_suffixes }
import /src/order_check { is_suffix_array }
import /src/packed_text { PackedText }

const size = 9_000_000

// The first Fibonacci number past that size, so that the word is a whole one.
const fibonacci_size = 9_227_465

data Unsorted { input: Text, position_bits: Int }

fn check(input: Str, code_count: Size, codes: [u32]) {
  text = PackedText.of_cells(codes, code_count)
  order = sort_suffixes<u32>(text)
  if not is_suffix_array(text, order) { fail Unsorted { input, position_bits: 32 } }
  wide = sort_suffixes<Size>(text)
  if any slot in 0..order.size { wide[slot] != order[slot] } {
    fail Unsorted { input, position_bits: 64 }
  }
}

fn noise(edit rng: random.Rng, count: Size, code_count: Size) -> List<u32> {
  List.filled_by(count, _ => u32(rng.below(code_count)))
}

fn main() {
  var rng = random.new(1)
  check(
    "a genome",
    6,
    inputs.genome(edit rng, size).map(base => u32("$ACGNT".find(base) else panic("a base"))),
  )
  check("one code", 2, List.filled(size, u32(1)))
  check("equal stretches", 4, noise(edit rng, size / 100, 4).repeat(100))
  check("many codes", 300_000, noise(edit rng, size, 300_000))
  check("a Fibonacci word", 3, inputs.fibonacci_word(fibonacci_size).map(code => u32(code)))

  // Half of the suffixes are valleys, and their codes are too wide for a digit to tell any apart.
  check("a zigzag", 1 << 20, List.filled_by(size, at => u32(rng.below(4) + 4 * (at % 2))))
}
