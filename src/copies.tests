import random
import /test/samples

test "remembered stretches give the answers that comparing slices does" (seed: u32) {
  var rng = random.new(seed), codes = samples.repetitive_text(seed, 300, 3).repeat(3)
  for _ in 0..5 { codes[rng.below(codes.size)] = u8(rng.below(3)) }
  codes.push(3)
  text = PackedText.of(codes, 1 << 12)
  var comparer = Comparer.new(100_000)
  for _ in 0..200 {
    a = rng.below(900)
    b = (a + 300 * (1 + rng.below(2))) % 900
    expect comparer.is_before(text, a, b, 0) == some(codes[a..] < codes[b..])
  }
}

test "a copy is only read once, and nothing is read past the budget" {
  text = PackedText.of(List.filled(1000, u8(1)), 128)
  var comparer = Comparer.new(130)
  for at in 0..900 { expect comparer.is_before(text, at + 5, at, 0) == some(true) }
  expect comparer.is_before(text, 6, 0, 0) is none
}
