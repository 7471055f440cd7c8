// Says roughly where a key's suffixes are in the order, with one read of a large table.
//
// The table can't just be indexed by a key's first bits. Most of it would go to rare codes, such as
// a genome's N, and common ones would be crowded. So a key is first turned into an estimate of what
// fraction of the suffixes come before it, as in arithmetic coding. A poor estimate only costs
// time. What answers rely on is that a larger key never gets a smaller one.

import ./cell { Cell, prefetch_distance }
import ./codes { KeyRange }
import ./packed_text { CodeBits, PackedText }
import ./search { Slots }

pub type Guide<Position: Cell> {
  model: Model,

  // For each cell, how many of the sampled suffixes are in the cells before it.
  samples_before: List<Position>,

  // The same, for the first cell of each row. This is small enough to stay in the cache.
  outline: List<Position>,
}

// Only one suffix in this many is looked at to build the table.
const slots_per_sample = 4
const slots_per_cell = 8
const cells_per_row = 256

pub fn Guide.new(
  text: PackedText,
  order: [Position],
  cells_per_chunk: Size = 1 << 15,
) -> Guide<Position> {
  model = Model.new(text)
  sample_count = order.size.ceil_div(slots_per_sample)
  var samples_before = List.filled(model.cell_count + 1, Position.from_int(0))
  samples_before.parallel_chunks(cells_per_chunk, (first_cell, edit counts) => {
    var first = 0, high = sample_count
    while first < high {
      middle = (first + high) / 2
      is_before = model.cell_at(text, order[middle * slots_per_sample].to_int()) < first_cell
      if is_before { first = middle + 1 } else { high = middle }
    }

    counts[0] = Position.from_int(first)
    for sample in first..sample_count {
      if order.get((sample + prefetch_distance) * slots_per_sample) is some(ahead) {
        text.prefetch(ahead.to_int())
      }

      next_cell = model.cell_at(text, order[sample * slots_per_sample].to_int()) + 1 - first_cell
      if next_cell >= counts.size { break }
      counts[next_cell] = Position.from_int(sample + 1)
    }

    var most = 0
    for edit count in counts {
      most = max(most, count.to_int())
      count = Position.from_int(most)
    }
  })

  outline = List.filled_by(model.cell_count / cells_per_row + 2, row => {
    samples_before[min(row * cells_per_row, model.cell_count)]
  })

  Guide { model, samples_before, outline }
}

// Returns slots that include those of all the suffixes that start with one of the keys.
pub fn Guide.slots(self, text: PackedText, order: [Position], keys: KeyRange) -> Slots {
  spare_bits = 64 - keys.size * text.code_bits
  low = @model.cell(u64(keys.low) << spare_bits)
  @prefetch(order, low)
  high = if keys.low == keys.high and 64 - spare_bits >= @model.gram_count * @model.gram_bits {
    low
  } else {
    @model.cell((u64(keys.high) << spare_bits) | ((u64(1) << spare_bits) - 1))
  }

  Slots {
    start: max((@samples_before[low].to_int() - 1) * slots_per_sample + 1, 0),
    end: min(@samples_before[high + 1].to_int() * slots_per_sample, text.size),
  }
}

// Guesses where a cell's slots are, so as to wait for those and for the table at the same time.
inline fn Guide.prefetch(self, order: [Position], cell: Size) {
  @samples_before.prefetch(cell)
  row = cell / cells_per_row
  (first, next) = (@outline[row].to_int(), @outline[row + 1].to_int())
  guess = (first + (next - first) * (cell % cells_per_row) / cells_per_row) * slots_per_sample
  for line in -1..=2 { order.prefetch(guess + 16 * line) }
}

// A *gram* is as many codes as a small table can be indexed by. The estimate is from a window's
// first few grams, as if each didn't depend on the others.
type Model {
  gram_bits: CodeBits,
  gram_count: Size,

  // For each gram, the fraction of the text's grams that are smaller, out of 2^32.
  fractions: List<u32>,
  cell_count: Size,
}

const max_gram_bits = 12
const grams_to_count = 1 << 20

fn Model.new(text: PackedText) -> Model {
  gram_size = max(min(max_gram_bits, u64(text.size).bit_width()) / text.code_bits, 1)
  gram_bits = gram_size * text.code_bits
  var fractions = List.filled((1 << gram_bits) + 1, u32(0))
  step = (text.size / grams_to_count) | 1
  counted = text.size.ceil_div(step)
  for at in 0..counted { fractions[text.key(at * step, gram_size) + 1] += 1 }

  unit = u32.max_value() / u32(max(counted, 1))
  for gram in 1..fractions.size {
    fractions[gram] = fractions[gram - 1] + fractions[gram] * unit
  }

  Model {
    gram_bits,
    gram_count: text.window_size / gram_size,
    fractions,
    cell_count: text.size / slots_per_cell + 1,
  }
}

inline fn Model.cell(self, window: u64) -> Size {
  var fraction: u64 = 0, grams = window >> (64 - @gram_count * @gram_bits)
  for _ in 0..@gram_count {
    gram = Int(grams & ((u64(1) << @gram_bits) - 1))
    (start, end) = (@fractions[gram], @fractions[gram + 1])
    fraction = start + ((u64(end - start) * fraction) >> 32)
    grams >>= @gram_bits
  }

  Int((fraction << 32).mul_high(u64(@cell_count)))
}

inline fn Model.cell_at(self, text: PackedText, position: Size) -> Size {
  @cell(text.window(position * text.code_bits))
}
