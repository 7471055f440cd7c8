// Says roughly where a key's suffixes are in the order, with one read of a large table.
//
// The table can't just be indexed by a key's first bits. Most of it would go to rare codes, such as
// a genome's N, and common ones would be crowded. So a key is first turned into an estimate of what
// fraction of the suffixes come before it, as in arithmetic coding. A poor estimate only costs
// time. What answers rely on is that a larger key never gets a smaller one.

part proofs/guide

import ./cell { Cell, prefetch_distance }
import ./codes { KeyRange, digits_compare }
import ./packed_text { CodeBits, PackedText, bits_split, window_bits, window_starts_with }
import ./search { Slots }
import ./suffix_order { is_sorted, keys_are_in_order }

pub type Guide<Position: Cell> {
  model: Model,

  // For each cell, how many of the sampled suffixes are in the cells before it.
  samples_before: List<Position>,

  // The same, for the first cell of each row. This is small enough to stay in the cache.
  outline: List<Position>,
} where samples_before.size == model.cell_count + 1

// Whether the table is the right one for this text.
pub spec fn Guide.fits(self, text: PackedText, order: [Position]) -> Bool {
  every cell, count in @samples_before { @model.is_count_before(text, order, count.to_int(), cell) }
}

// Only one suffix in this many is looked at to build the table.
const slots_per_sample = 4
const slots_per_cell = 8
const cells_per_row = 256

pub fn Guide.new(
  text: PackedText,
  order: [Position],
  cells_per_chunk: Size = 1 << 15,
) -> Guide<Position> {
  require cells_per_chunk > 0
  claim result.fits(text, order)

  model = Model.new(text)
  var samples_before = List.filled(model.cell_count + 1, Position.from_int(0))
  samples_before.parallel_chunks(cells_per_chunk, (first_cell, edit counts) => {
    invariant every cell in 0..min(first_cell, samples_before.size) {
      model.is_count_before(text, order, samples_before[cell].to_int(), cell)
    }

    model.count_samples(text, order, first_cell, edit counts)
  })

  outline = List.filled_by(model.cell_count / cells_per_row + 2, row => {
    samples_before[min(row * cells_per_row, model.cell_count)]
  })

  Guide { model, samples_before, outline }
}

// Fills in part of the table.
fn Model.count_samples<Position: Cell>(
  self,
  text: PackedText,
  order: [Position],
  first_cell: Size,
  edit counts: [Position],
) {
  require not counts.is_empty()
  claim every at, count in counts {
    @is_count_before(text, order, count.to_int(), first_cell + at)
  }

  sample_count = order.size.ceil_div(slots_per_sample)
  var first = 0, high = sample_count
  while first < high {
    invariant 0 <= first <= high <= sample_count and @ends_before(text, order, first, first_cell)

    middle = (first + high) / 2
    is_before = @cell_at(text, order[middle * slots_per_sample].to_int()) < first_cell
    if is_before { first = middle + 1 } else { high = middle }
  }

  // Each sample is noted at the cell after its own.
  counts.fill(Position.from_int(0))
  counts[0] = Position.from_int(first)
  var sample = first
  while sample < sample_count {
    invariant first <= sample <= sample_count and counts[0].to_int() >= first
    invariant every at, count in counts {
      count.to_int() <= sample and @ends_before(text, order, count.to_int(), first_cell + at)
    }

    invariant every seen in first..sample {
      at = @cell_in(text, order, seen * slots_per_sample) + 1 - first_cell
      0 <= at < counts.size and counts[at].to_int() > seen
    }

    if order.get((sample + prefetch_distance) * slots_per_sample) is some(ahead) {
      text.prefetch(ahead.to_int())
    }

    next_cell = @cell_at(text, order[sample * slots_per_sample].to_int()) + 1 - first_cell
    if next_cell >= counts.size { break }
    counts[next_cell] = Position.from_int(sample + 1)
    sample += 1
  }

  spec noted = counts
  var most = 0
  for at in 0..counts.size {
    invariant most <= sample and @ends_before(text, order, most, first_cell + at)
    invariant every done in 0..at { noted[done].to_int() <= most }
    invariant every done in 0..at {
      @is_count_before(text, order, counts[done].to_int(), first_cell + done)
    }

    most = max(most, counts[at].to_int())

    counts[at] = Position.from_int(most)
  }
}

// Returns slots that include those of all the suffixes that start with one of the keys.
pub fn Guide.slots(self, text: PackedText, order: [Position], keys: KeyRange) -> Slots {
  claim result.end <= text.size
  claim if is_sorted(text, order) and @fits(text, order) {
    every slot, suffix in order {
      if keys.has(text.key_at(suffix.to_int(), keys.size)) { result.has(slot) }
    }
  }

  spare_bits = 64 - keys.size * text.code_bits
  low_window = u64(keys.low) << spare_bits
  high_window = (u64(keys.high) << spare_bits) | ((u64(1) << spare_bits) - 1)
  prove low_window == keys.low * (1 << spare_bits)
    and high_window + 1 == (keys.high + 1) * (1 << spare_bits)

  low = @model.cell(low_window)
  @prefetch(order, low)
  is_one_cell = keys.low == keys.high and 64 - spare_bits >= @model.used_bits()
  high = if is_one_cell { low } else { @model.cell(high_window) }
  (first, past) = (@samples_before[low].to_int(), @samples_before[high + 1].to_int())
  prove every slot, suffix in order {
    if is_sorted(text, order)
        and @fits(text, order)
        and keys.has(text.key_at(suffix.to_int(), keys.size)) {
      (first - 1) * slots_per_sample < slot < past * slots_per_sample
    }
  } by {
    key_bounds_cell(@model, text, suffix.to_int(), keys, low_window, high_window)
    if slot <= (first - 1) * slots_per_sample {
      slots_cells_are_in_order(@model, text, order, slot, (first - 1) * slots_per_sample)
    }

    if slot >= past * slots_per_sample {
      slots_cells_are_in_order(@model, text, order, past * slots_per_sample, slot)
    }
  }

  Slots {
    start: max((first - 1) * slots_per_sample + 1, 0),
    end: min(past * slots_per_sample, text.size),
  }
}

// A line of the cache has 64 bytes, which is this many 32-bit positions.
const slots_per_cache_line = 16

// Guesses where a cell's slots are, so as to wait for those and for the table at the same time.
inline fn Guide.prefetch(self, order: [Position], cell: Size) {
  @samples_before.prefetch(cell)
  row = cell / cells_per_row
  (first, next) = (@outline[row].to_int(), @outline[row + 1].to_int())
  guess = (first + (next - first) * (cell % cells_per_row) / cells_per_row) * slots_per_sample
  for line in -1..=2 { order.prefetch(guess + slots_per_cache_line * line) }
}

// A *gram* is as many codes as a small table can be indexed by. The estimate is from a window's
// first few grams, as if each didn't depend on the others.
type Model {
  gram_bits: CodeBits,
  gram_count: CodeBits,

  // For each gram, the fraction of the text's grams that are smaller, out of 2^32.
  fractions: List<u32>,
  cell_count: Size,
}
  where gram_count * gram_bits <= window_bits
    and fractions.size == (1 << gram_bits) + 1
    and cell_count > 0
  claim every late, fraction in @fractions {
    every early in 0..late { @fractions[early] <= fraction }
  }

inline fn Model.used_bits(self) -> Int { @gram_count * @gram_bits }

const max_gram_bits = 12
const grams_to_count = 1 << 20

fn Model.new(text: PackedText) -> Model {
  gram_size = max(min(max_gram_bits, u64(text.size).bit_width()) / text.code_bits, 1)
  gram_bits = gram_size * text.code_bits
  var fractions = List.filled((1 << gram_bits) + 1, u32(0))
  step = (text.size / grams_to_count) | 1
  counted = text.size.ceil_div(step)
  for at in 0..counted { fractions[text.key(at * step, gram_size) + 1] += 1 }

  unit = u32.max_value() / u32(max(counted, 1))
  for gram in 1..fractions.size {
    invariant every late in 0..gram {
      every early in 0..late { fractions[early] <= fractions[late] }
    }

    fractions[gram] = fractions[gram - 1] + fractions[gram] * unit
  }

  Model {
    gram_bits,
    gram_count: text.window_size / gram_size,
    fractions,
    cell_count: text.size / slots_per_cell + 1,
  }
}

inline fn Model.cell(self, window: u64) -> Size {
  claim result == @cell_of(window >> (64 - @used_bits()))

  var fraction: u64 = 0, grams = window >> (64 - @used_bits())
  spec all = grams
  for done in 0..@gram_count {
    invariant @fraction_of(grams, @gram_count - done, fraction) == @fraction_of(all, @gram_count, 0)

    gram = Int(grams & ((u64(1) << @gram_bits) - 1))
    (start, end) = (@fractions[gram], @fractions[gram + 1])
    fraction = start + ((u64(end - start) * fraction) >> 32)
    grams >>= @gram_bits
  }

  Int((fraction << 32).mul_high(u64(@cell_count)))
}

inline fn Model.cell_at(self, text: PackedText, position: Size) -> Size {
  claim result == @cell_of(text.bits_at(position, @used_bits()))

  window = text.window(position * text.code_bits)
  proof window_starts_with(text, position, window, @used_bits())
  @cell(window)
}
