test "a run of slots can cross from one chunk to the next" {
  // The text is 1, 0, 1, 0 and so on, where a shorter suffix comes before a longer one.
  count = slots_per_chunk - 100
  text = PackedText.of(List.filled_by(2 * count, at => u8(1 - at % 2)), 2)
  order = List.filled_by(2 * count, slot => u32(2 * (count - slot % count) - 1 - slot / count))
  expect find(CommonPrefixes.new(text, order), text, order)
    == (1, [Slots { start: count, end: 2 * count }])
}
