test "positions are sorted on either side of the size where the method changes" {
  size = max_vector_sort_size + each(0, 1)

  // The step has no factor in common with either size, so each multiple of 1000 comes once.
  var cells = List.filled_by(size, at => u32(at * 1_000_003 % size * 1000))
  u32.sort_all(edit cells)
  expect every at in 0..size { cells[at] == at * 1000 }
}
