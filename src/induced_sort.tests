import ./samples

fn plainly_sorted(text: [u8]) -> List<u32> {
  List.filled_by(text.size, at => u32(at)).sorted_by(at => text[at..])
}

test "the suffixes of banana" {
  expect sort_suffixes<u8, u32>("banana", 256) == [5, 3, 1, 0, 4, 2]
}

test "every short text is sorted as a plain sort does it" {
  (code_count, max_size) = each((1, 20), (2, 13), (3, 8), (4, 6))
  samples.each_text(code_count, max_size, text => {
    expect sort_suffixes<u8, u32>(text, code_count) == plainly_sorted(text)
  })
}

test "any bytes are sorted as a plain sort does it" (text: List<u8>) {
  expect sort_suffixes<u8, u32>(text, 256) == plainly_sorted(text)
}

test "a repetitive text is sorted as a plain sort does it, at each width" (seed: u32, size: u8) {
  text = samples.repetitive_text(seed, 4 * Int(size), 3)
  expected = plainly_sorted(text)
  expect sort_suffixes<u8, u32>(text, 3) == expected
  expect sort_suffixes<u32, u32>(text.map(code => u32(code)), 3) == expected
  expect sort_suffixes<Size, Size>(text.map(code => Size(code)), 3) == expected.map(at => Size(at))
}

test "a text that needs many levels of recursion" {
  text = samples.fibonacci_word(each(2583, 2584, 3000))
  expect sort_suffixes<u8, u32>(text, 3) == plainly_sorted(text)
}

test "positions only have to be wide enough for the text's size" (seed: u32) {
  text = samples.repetitive_text(seed, 255, 2)
  expect sort_suffixes<u8, u8>(text, 2) == plainly_sorted(text).map(at => u8(at))
}
