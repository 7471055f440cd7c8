// Does what induce.stet does, on all cores, for a text that has few different codes.
//
// Its buckets are long, so a pass has long ranges of slots that are already filled. Placing the
// suffixes that start just before those only takes a stable sort by one code, and pieces of a range
// can be done separately. Counting each pair of codes says in advance where they go, so the forward
// pass can place every suffix that it comes to, and the backward pass only reads the rising ones.

import parallel
import ./cell { Cell, prefetch_distance }
import ./packed_text { PackedText }

const max_code_count = 128

const piece_count = 16

// Whether this is the better way for a text. It fills tables that have an entry for each pair of
// codes, and if the text had fewer suffixes than that, those would be most of the work.
pub inline fn suits(text: PackedText) -> Bool {
  text.code_count <= max_code_count and text.code_count.pow(2) <= text.size
}

// The valleys have to be at the start of the order.
pub fn from_valleys<Position: Cell>(
  text: PackedText,
  valley_count: Size,
  grain: Size,
  edit order: [Position],
) {
  require order.size == text.size > 0, text.code_count <= max_code_count, grain > 0

  pairs = pair_starts(text, grain)
  (starts, ends) = (pairs[0], pairs[text.code_count])
  valley_starts = spread_valleys(text, ends, valley_count, edit order)
  var pieces = List<Piece<Position>>()
  for code in 0..text.code_count {
    var next = copy pairs[code], slot = starts[code]
    if code == 0 {
      edit first = next[text.code(text.size - 1)]
      order[first] = Position.from_int(text.size - 1)
      first += 1
    }

    while slot < next[code] {
      decreases max(order.size - slot, 0)

      end = min(next[code], slot + piece_count * grain)
      place(text, slot, end, :forward, grain, edit next, edit pieces, edit order)
      slot = end
    }

    for start in valley_starts[code]..ends[code] by piece_count * grain {
      end = min(ends[code], start + piece_count * grain)
      place(text, start, end, :forward, grain, edit next, edit pieces, edit order)
    }
  }

  for code in reverse 0..text.code_count {
    var next = copy pairs[code + 1][..=code], slot = ends[code]
    while slot > next[code] {
      start = max(next[code], slot - piece_count * grain)
      place(text, start, slot, :backward, grain, edit next, edit pieces, edit order)
      slot = start
    }
  }
}

// The suffixes that start with a and then b have the slots from result[b][a] up to result[b +
// 1][a]. The last suffix counts as having a 0 after it.
fn pair_starts(text: PackedText, grain: Size) -> List<List<Int>> {
  // Counting several codes at once, where that needs only a small table, takes fewer steps.
  bits = text.code_bits
  step = max(min(12, u64(text.size / grain).bit_width()) / bits - 1, 1)
  gram_count = text.size / step
  part_count = (gram_count / grain).clamp(1, piece_count)
  parts = parallel.filled_by(part_count, part => {
    var counts = List.filled(1 << ((step + 1) * bits), 0)
    for gram in gram_count * part / part_count..gram_count * (part + 1) / part_count {
      counts[text.key(gram * step, step + 1)] += 1
    }

    counts
  })

  var pair_counts = List.filled(1 << (2 * bits), 0)
  for at in gram_count * step..text.size { pair_counts[text.key(at, 2)] += 1 }
  for counts in parts {
    for gram, count in counts {
      for at in 0..step {
        pair_counts[(gram >> (at * bits)) % pair_counts.size] += count
      }
    }
  }

  var starts = List.filled(text.code_count + 1, List.filled(text.code_count, 0)), slot = 0
  for first in 0..text.code_count {
    starts[0][first] = slot
    for second in 0..text.code_count {
      slot += pair_counts[(first << bits) + second]
      starts[second + 1][first] = slot
    }
  }

  starts
}

// Moves the valleys to the ends of their buckets, and returns where they then start in each.
fn spread_valleys<Position: Cell>(
  text: PackedText,
  ends: [Int],
  count: Size,
  edit order: [Position],
) -> List<Int> {
  var starts = ends.list(), end: Int = count
  for code in reverse 0..text.code_count {
    start = order[..end].partition_point(valley => text.code(valley.to_int()) < code)
    starts[code] -= end - start
    if starts[code] >= end {
      copy_on_all_cores(
        order[..end][start..],
        edit order[end..][starts[code] - end..ends[code] - end],
      )
    } else {
      order.copy_items(start, starts[code], end - start)
    }

    end = start
  }

  starts
}

fn copy_on_all_cores<T: Plain>(from: [T], edit to: [T]) {
  to.parallel_chunks(1 << 16, (start, edit chunk) => chunk.copy_from(from[start..][..chunk.size]))
}

type Direction = forward | backward

// Places the suffix before each of those in start..end, at next[its first code], and moves that
// along. It leaves out any whose code is past the end of `next`.
fn place<Position: Cell>(
  text: PackedText,
  start: Size,
  end: Size,
  direction: Direction,
  grain: Size,
  edit next: [Int],
  edit pieces: List<Piece<Position>>,
  edit order: [Position],
) {
  require start <= end <= order.size

  if end - start <= grain {
    for at in 0..end - start {
      slot = if direction is :forward { start + at } else { end - 1 - at }
      suffix = order[slot].to_int() - 1
      if suffix >= 0 and edit next.get(text.code(suffix)) is some(edge) {
        order[claim_slots(edit edge, 1, direction)] = Position.from_int(suffix)
      }
    }

    return
  }

  if pieces.is_empty() {
    pieces = List.filled_by(piece_count, _ => Piece.new(text.code_count, grain))
  }

  pieces.parallel_each((number, edit piece) => {
    size = end - start
    piece.sort(
      text,
      order[start + size * number / piece_count..start + size * (number + 1) / piece_count],
    )
  })

  for code, edit edge in next {
    var bounds = [0; piece_count + 1]
    for number, piece in pieces {
      bounds[number + 1] = bounds[number] + piece.with_code(code).size
    }

    total = bounds[piece_count]
    edit slots = order[claim_slots(edit edge, total, direction)..][..total]
    if total > grain {
      parallel.parts(
        edit slots,
        bounds,
        (number, edit part) => part.copy_from(pieces[number].with_code(code)),
      )
    } else {
      for number, piece in pieces {
        slots[bounds[number]..bounds[number + 1]].copy_from(piece.with_code(code))
      }
    }
  }
}

// Moves a bucket's edge past `count` slots, and returns the first of them.
inline fn claim_slots(edit edge: Int, count: Int, direction: Direction) -> Int {
  match direction {
    :forward => {
      edge += count
      edge - count
    }
    :backward => {
      edge -= count
      edge
    }
  }
}

// Some suffixes, sorted by their first codes. Each code's go from code * stride up to ends[code].
type Piece<Position: Cell> { stride: Size, suffixes: List<Position>, ends: List<Int> }

fn Piece.new(code_count: Size, capacity: Size) -> Piece<Position> {
  stride = capacity + 48  // A power of two would make the codes compete for places in the cache.
  Piece {
    stride,
    suffixes: List.filled(code_count * stride, Position.from_int(0)),
    ends: List.filled(code_count, 0),
  }
}

// Fills the piece with the suffixes that start just before these.
fn Piece.sort(edit self, text: PackedText, later: [Position]) {
  var ends = [0; max_code_count]
  for code in 0..@ends.size { ends[code] = code * @stride }
  edit suffixes = @suffixes[..]
  for at, position in later {
    if later.get(at + prefetch_distance) is some(ahead) { text.prefetch(ahead.to_int()) }
    suffix = position.to_int() - 1
    if suffix < 0 { continue }
    edit end = ends[text.code(suffix)]
    suffixes[end] = Position.from_int(suffix)
    end += 1
  }

  @ends.copy_from(ends[..@ends.size])
}

fn Piece.with_code(self, code: Int) -> [Position] { @suffixes[code * @stride..@ends[code]] }
