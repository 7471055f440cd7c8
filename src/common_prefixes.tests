import ./samples

fn plainly_sorted(text: [u8]) -> List<u32> {
  List.filled_by(text.size, at => u32(at)).sorted_by(at => text[at..])
}

fn expect_plain_lengths(codes: [u8]) {
  text = codes.list() + [0]
  order = plainly_sorted(text)
  var expected = List.filled(text.size, u32(0))
  for slot in 1..order.size {
    shared = text[order[slot]..].common_prefix(text[order[slot - 1]..])
    expected[order[slot]] = u32(shared.find(0) else shared.size)
  }

  expect sort_and_measure<u8, u32>(text, 256) == (order, expected)
}

test "a common prefix stops at a separator" {
  text: List<u8> = [1, 2, 0, 1, 2, 0]
  expect sort_and_measure<u8, u32>(text, 3).1 == [2, 1, 0, 0, 0, 0]
}

test "an empty text has no lengths" { expect sort_and_measure<u8, u32>([], 1).1.is_empty() }

test "every short text has the lengths that comparing neighbours gives" {
  samples.each_text(3, 8, expect_plain_lengths)
}

test "a repetitive text has the lengths that comparing neighbours gives" (seed: u32, size: u8) {
  expect_plain_lengths(samples.repetitive_text(seed, 2 * Int(size), 5))
}
