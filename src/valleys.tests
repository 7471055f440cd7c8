import /test/samples

test "the valleys are those that comparing whole suffixes gives" (seed: u32, start: u8, size: u8) {
  codes = samples.repetitive_text(seed, 1 + Int(size), each(2, 5)) + List.filled(each(0, 70), u8(0))
  valleys = List
    .filled_by(codes.size, at => at)
    .filter(at => at > 0 and codes[at - 1..] > codes[at..] and codes[at..] < codes[at + 1..])
  for bits in [3, 7, 19, 56] {
    text = PackedText.of_cells(codes, 1 << bits)
    var found = List<Int>()
    end = seed % codes.size
    each_valley_backward(text, start / 8, end, valley => found.push(valley))
    expect found.reversed() == valleys.filter(valley => start / 8 < valley <= end)
    for at in 0..codes.size {
      expect (next_valley(text, at, text.size) else 0) == (valleys.first_where(v => v > at) else 0)
    }
  }
}
