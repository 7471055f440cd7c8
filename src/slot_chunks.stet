// Shares out the slots among the cores, a chunk at a time. The first slot is left out, since its
// suffix has no neighbour before it.

import ./search { Slots }

pub const slots_per_chunk = 1 << 16

pub inline fn chunk_count(slot_count: Size) -> Size { slot_count.ceil_div(slots_per_chunk) }

pub inline fn chunk_of(slot_count: Size, chunk: Size) -> Slots {
  require chunk < chunk_count(slot_count)

  start = chunk * slots_per_chunk
  Slots { start: max(start, 1), end: min(start + slots_per_chunk, slot_count) }
}
