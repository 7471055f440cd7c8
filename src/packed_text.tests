import random
import sim
import tasks
import /test/samples

fn expect_codes_back(size: Size, code_count: Size) {
  var rng = random.new(size)
  codes = List.filled_by(size, _ => Size(rng.below(code_count)))
  text = if code_count <= 256 {
    PackedText.of(codes.map(code => u8(code)), code_count)
  } else {
    PackedText.of_cells(codes, code_count)
  }

  for at in 0..=size {
    var key = 0
    for count in 1..=text.window_size {
      key = (key << text.code_bits) + (codes.get(at + count - 1) else 0)
      expect text.key(at, count) == key
    }
  }
}

test "codes of every width are read back, followed by zeros" {
  for bits in 0..=56 {
    for size in [0, 1, 7, 8, 9, 64, 70] { expect_codes_back(size, 1 << bits) }
  }
}

test "a text can be longer than a chunk" {
  expect_codes_back(numbers_per_chunk + 3, 300_000)
  text = PackedText.of(List.filled_by(8 * numbers_per_chunk + 3, at => u8(at % 7)), 7)
  for at in 0..text.size { expect text.code(at) == at % 7 }
}

test "two places are the same up to their first difference" {
  text = PackedText.of("one, two, three! one, two, three?".bytes, 128)
  expect text.is_same(0, 17, each(0..=15))
  expect not text.is_same(0, 17, 16)
}

test "short texts all have different fingerprints, even those that pack into the same bytes" {
  var seen = Set<u64>()
  samples.each_text(5, 5, codes => {
    fingerprint = PackedText.of(codes, 1 + (codes.max() else 0)).fingerprint()
    expect not seen.has(fingerprint)
    seen.add(fingerprint)
  })
}

test "a fingerprint depends on each bit of each code" {
  (bits, size) = (each(1, 3, 8, 19, 56), each(1, 8, 21))
  var seen = Set.of([PackedText.of_cells(List.filled(size, Size(0)), 1 << bits).fingerprint()])
  for at in 0..size {
    for bit in 0..bits {
      codes = List.filled_by(size, each => Size(Int(each == at) << bit))
      seen.add(PackedText.of_cells(codes, 1 << bits).fingerprint())
    }
  }

  expect seen.size == 1 + size * bits
}

test "a code that's out of range is refused, even if it would fit in the bits" {
  sim.allow_panics(2)
  codes: List<u32> = [1, 5]
  expect tasks.isolated(() => PackedText.of_cells(codes, 5)) fails tasks.StopReport { .. }
  expect tasks.isolated(
    () => PackedText.of_ids(codes, [0, 1, 2, 3, 4, 5], 5)
  ) fails tasks.StopReport { .. }
}
