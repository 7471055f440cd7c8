// Compares whole suffixes, within a budget.
//
// A copied stretch makes many pairs of suffixes that are the same distance apart, and that first
// differ where the copy ends. Remembering that place saves reading the stretch again for each pair.

import ./packed_text { PackedText, window_bits }

// A comparison is refused once the budget is spent. Reading a window costs 1.
pub type Comparer { pub budget: Int, stretches: List<Stretch> }

// The text's bits from start up to end are the same as those `distance` bits later, and the next
// one isn't.
type Stretch { distance: Int = 0, start: Int = 0, end: Int = 0, is_first_smaller: Bool = false }

const max_stretch_count = 1 << 13

// Each job fills a table of its own, so a small job gets a small one, which costs little beside the
// windows that it may read. The table's size only affects speed.
const budget_per_stretch = 256

// A stretch that's shorter is quick to read again, and would only push out a longer one.
const min_stretch_bits = 8 * window_bits

pub fn Comparer.new(budget: Size) -> Comparer {
  count = min(budget / budget_per_stretch + 1, max_stretch_count)
  Comparer { budget, stretches: List.filled(count, Stretch {}) }
}

// Whether the suffix at a is smaller than the one at b, given that they share `depth` bits. They
// have to differ somewhere, even with zeros after them, as two valleys do.
pub inline fn Comparer.is_before(
  edit self,
  text: PackedText,
  a: Size,
  b: Size,
  depth: Int,
) -> Bool? {
  start = min(a, b) * text.code_bits + depth
  (try @is_first_smaller(text, start, (a - b).abs() * text.code_bits)) == (a < b)
}

inline fn Comparer.is_first_smaller(
  edit self,
  text: PackedText,
  start: Int,
  distance: Int,
) -> Bool? {
  hash = u64(distance) *% 0x9e37_79b9_7f4a_7c15
  edit known = @stretches[Int(hash.mul_high(u64(@stretches.size)))]
  var at = start
  while known.distance != distance or at < known.start or at > known.end {
    if @budget <= 0 { return none }
    @budget -= 1
    (first, second) = (text.window_or_zeros(at), text.window_or_zeros(at + distance))
    shared = (first ^ second).leading_zeros()
    if shared < window_bits {
      if at - start >= min_stretch_bits {
        known = Stretch { distance, start, end: at + shared, is_first_smaller: first < second }
      }

      return first < second
    }

    at += window_bits
  }

  known.start = min(known.start, start)
  known.is_first_smaller
}
