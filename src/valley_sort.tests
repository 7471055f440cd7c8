test "items are sorted by all but their last bit, on either side of where the method changes" {
  size = max_vector_sort_size + each(0, 1)

  // The step has no factor in common with either size, so each rank comes once.
  var items = List.filled_by(size, at => item_of_rank(at * 1_000_003 % size))
  sort_items(edit items)
  expect every at in 0..size { items[at] == item_of_rank(at) }
}

// Some items differ in their highest bit, and some only in their lowest but one.
fn item_of_rank(rank: Int) -> u64 { (u64(rank / 2) << 42) | (u64(rank % 2) << 1) }
