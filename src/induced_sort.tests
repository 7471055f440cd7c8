import random
import /bench/inputs
import /test/naive
import /test/samples

// With codes this wide a window has only a few, so that valleys tie even in a short text.
const wide = 1 << 12

fn sorted<Position: Cell>(text: [u8], code_count: Size) -> List<Position> {
  packed = PackedText.of(text, code_count)
  order = sort_suffixes<Position>(packed)

  // These leave all or some of the ties to recursion, and divide up even a short text.
  for budget_per_valley in [0, 5] {
    expect sort_suffixes<Position>(packed, Tuning { budget_per_valley, grain: 3 }) == order
  }

  order
}

test "the suffixes of banana" { expect sorted<u32>("banana", 256) == [5, 3, 1, 0, 4, 2] }

test "every short text is sorted as a plain sort does it" {
  (code_count, max_size) = each((1, 20), (2, 13), (3, 8), (4, 6))
  is_wide = each(false, true)
  samples.each_text(code_count, max_size, text => {
    expect sorted<u32>(text, if is_wide { 257 } else { code_count }) == naive.sorted_suffixes(text)
  })
}

test "any bytes are sorted as a plain sort does it" (text: List<u8>) {
  expect sorted<u32>(text, 256) == naive.sorted_suffixes(text)
}

test "a repetitive text is sorted as a plain sort does it, at each width" (seed: u32, size: u8) {
  text = samples.repetitive_text(seed, 4 * Int(size), 3)
  expected = naive.sorted_suffixes(text)
  expect sorted<u32>(text, 3) == expected
  expect sorted<u32>(text, wide) == expected
  expect sorted<Size>(text, 3) == expected.map(at => Size(at))
}

test "a text that needs many levels of recursion" {
  text = inputs.fibonacci_word(each(2583, 2584, 3000))
  expect sorted<u32>(text, 3) == naive.sorted_suffixes(text)
}

test "positions only have to be wide enough for the text's size" (seed: u32) {
  text = samples.repetitive_text(seed, 255, 2)
  expect sorted<u8>(text, 2) == naive.sorted_suffixes(text).map(at => u8(at))
}

test "long runs and long copies, which may go on to the text's end" (seed: u32) {
  var rng = random.new(seed), text = List<u8>()
  for _ in 0..12 {
    code = u8(rng.below(3))
    text.grow_by([1, 1, 2, 150][rng.below(4)], code)
    if rng.below(3) == 0 {
      text.append(text[rng.below(text.size)..].first_items(400).list())
    }
  }

  expect sorted<u32>(text, each(3, wide)) == naive.sorted_suffixes(text)
}
