import ./longest
import /test/naive
import /test/samples

// Returns the length for each position.
fn lengths_of(codes: [u8], code_count: Size) -> List<u32> {
  (text, order) = (PackedText.of(codes, code_count), naive.sorted_suffixes(codes))
  prefixes = CommonPrefixes.new(text, order)
  var lengths = List.filled(codes.size, u32(0))
  for slot, suffix in order { lengths[suffix] = u32(prefixes.length(text, order, slot)) }
  expect longest.find(prefixes, text, order).0 == (lengths.max() else 0)
  lengths
}

fn expect_plain_lengths(codes: [u8]) {
  text = codes.list() + [0]
  order = naive.sorted_suffixes(text)
  var expected = List.filled(text.size, u32(0))
  for slot in 1..order.size {
    shared = text[order[slot]..].common_prefix(text[order[slot - 1]..])
    expected[order[slot]] = u32(shared.find(0) else shared.size)
  }

  for code_count in [5, 256] { expect lengths_of(text, code_count) == expected }
}

test "a common prefix stops at a separator" {
  text: List<u8> = [1, 2, 0, 1, 2, 0]
  expect lengths_of(text, 3) == [2, 1, 0, 0, 0, 0]
}

test "an empty text has no lengths" { expect lengths_of([], 1).is_empty() }

test "every short text has the lengths that comparing neighbours gives" {
  samples.each_text(3, 8, expect_plain_lengths)
}

test "a repetitive text has the lengths that comparing neighbours gives" (seed: u32, size: u8) {
  expect_plain_lengths(samples.repetitive_text(seed, 2 * Int(size), 5))
}
