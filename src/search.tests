import /test/naive
import /test/samples

test "narrowing keeps exactly the slots whose keys are in range" (seed: u32, size: u8) {
  codes = samples.repetitive_text(seed, 3 * Int(size), 4)
  text = PackedText.of(codes, 4)
  order = naive.sorted_suffixes(codes)
  pairs = order.map(at => 4 * Int(codes[at]) + (codes.get(at + 1) else 0))
  for low in 0..16 {
    for high in low..16 by 5 {
      keys = KeyRange { size: 2, low, high }
      expect narrow(text, order, Slots { start: 0, end: order.size }, 0, keys)
        == Slots { start: pairs.count(pair => pair < low), end: pairs.count(pair => pair <= high) }
    }
  }
}
