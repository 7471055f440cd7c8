import /test/naive
import /test/samples

test "the slots for a key include every suffix that starts with it" (seed: u32, size: u8) {
  code_count = each(1, 2, 6, 200)
  codes = samples.repetitive_text(seed, Int(size), code_count)
  text = PackedText.of(codes, code_count)
  order = naive.sorted_suffixes(codes)
  guide = Guide.new(text, order, cells_per_chunk: 1 + seed % 40)
  for slot, suffix in order {
    for key_size in 1..=text.window_size {
      key = text.key(suffix, key_size)
      for low in [key / 2, key] {
        slots = guide.slots(text, order, KeyRange { size: key_size, low, high: key })
        expect slots.start <= slot < slots.end <= order.size
      }
    }
  }
}
