fn expect_every_position(sizes: [Size]) {
  layout = Layout.new(sizes)
  var position = 0
  for sequence, size in sizes {
    for offset in 0..=size {
      expect layout.occurrence_at(position) == Occurrence { sequence, offset }
      position += 1
    }
  }
}

test "each position leads back to its sequence and offset" (sizes: List<u8>) {
  expect_every_position(sizes.map(size => Size(size)))
}

test "sequences may end at either edge of a block" {
  expect_every_position([each(0, 62, 63, 64, 127, 128), each(0, 62, 63, 64), 1])
}

test "a block may be all separators" { expect_every_position(List.filled(200, Size(0))) }
