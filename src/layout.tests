fn expect_every_position(sizes: [Size]) {
  layout = Layout.new(sizes)
  var position = 0
  for sequence, size in sizes {
    for offset in 0..=size {
      expect layout.occurrence_at(position) == Occurrence { sequence, offset }
      position += 1
    }
  }
}

test "each position leads back to its sequence and offset" (sizes: List<u8>) {
  expect_every_position(sizes.map(size => Size(size)))
}

test "sequences may end at either edge of a block" {
  near_edge = [0, block_size - 2, block_size - 1, block_size]
  first = each(near_edge[..] + [2 * block_size - 1, 2 * block_size])
  expect_every_position([first, each(near_edge), 1])
}

test "a block may be all separators" { expect_every_position(List.filled(3 * block_size, Size(0))) }
