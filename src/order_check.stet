// Checks a suffix array in linear time, as in Burkhardt and Kärkkäinen's "Fast Lightweight Suffix
// Array Construction and Checking". The sort isn't proved, but this is, so tests can hold the sort
// to just what the other proofs assume, at any size. Building doesn't call it, since its reads are
// all over memory, and it takes longer than the sort does.

import ./cell { Cell }
import ./packed_text { PackedText }
import ./suffix_order { is_before, is_sorted }

pub fn is_suffix_array<Position: Cell>(text: PackedText, order: [Position]) -> Bool {
  claim if result { is_sorted(text, order) }

  if order.size != text.size or order.any(suffix => suffix.to_int() >= text.size) { return false }

  // The empty suffix has the rank 0, and the others count from 1.
  var ranks = List.filled(text.size + 1, 0)
  for slot, suffix in order {
    invariant ranks.size == text.size + 1 and ranks[text.size] == 0

    ranks[suffix.to_int()] = slot + 1
  }

  for suffix in 0..text.size {
    invariant every seen in 0..suffix { has_rank(order, seen, ranks[seen]) }

    if not has_rank(order, suffix, ranks[suffix]) { return false }
  }

  for slot, suffix in order {
    if ranks[suffix.to_int()] != slot + 1 { return false }
    if slot > 0 and not seems_before(text, ranks, order[slot - 1].to_int(), suffix.to_int()) {
      return false
    }
  }

  prove every slot in 1..order.size {
    is_before(text, order[slot - 1].to_int(), order[slot].to_int())
  } by {
    ranks_are_right(text, order, ranks, order[slot - 1].to_int(), order[slot].to_int())
  }

  true
}

inline fn has_rank<Position: Cell>(order: [Position], suffix: Int, rank: Int) -> Bool {
  0 < rank <= order.size and order[rank - 1].to_int() == suffix
}

// Compares two suffixes by their first codes, and then by the ranks of what's left.
inline fn seems_before(text: PackedText, ranks: [Int], a: Size, b: Size) -> Bool {
  claim result == is_smaller(text, ranks, a, b)

  (text.code(a), ranks[a + 1]) < (text.code(b), ranks[b + 1])
}

spec fn is_smaller(text: PackedText, ranks: [Int], a: Int, b: Int) -> Bool {
  if text.code_at(a) != text.code_at(b) { return text.code_at(a) < text.code_at(b) }
  (ranks.get(a + 1) else 0) < (ranks.get(b + 1) else 0)
}

spec fn passes<Position: Cell>(text: PackedText, order: [Position], ranks: [Int]) -> Bool {
  order.size == text.size == ranks.size - 1
    and ranks[text.size] == 0
    and (every suffix in 0..text.size { has_rank(order, suffix, ranks[suffix]) })
    and every slot in 1..order.size {
      is_smaller(text, ranks, order[slot - 1].to_int(), order[slot].to_int())
    }
}

// Only neighbours are compared, but that puts every two slots in order.
proof fn earlier_is_smaller<Position: Cell>(
  text: PackedText,
  order: [Position],
  ranks: [Int],
  early: Int,
  late: Int,
) {
  require passes(text, order, ranks), 0 <= early < late < order.size
  decreases late
  claim is_smaller(text, ranks, order[early].to_int(), order[late].to_int())

  if early < late - 1 { earlier_is_smaller(text, order, ranks, early, late - 1) }
}

// By induction from the text's end, a smaller rank means a smaller suffix.
proof fn ranks_are_right<Position: Cell>(
  text: PackedText,
  order: [Position],
  ranks: [Int],
  a: Int,
  b: Int,
) {
  require passes(text, order, ranks), 0 <= a <= text.size, 0 <= b <= text.size, ranks[a] < ranks[b]
  decreases text.size - a
  claim is_before(text, a, b)

  if a < text.size {
    // Either a's first code is the smaller, or what's left of it has the smaller rank.
    earlier_is_smaller(text, order, ranks, ranks[a] - 1, ranks[b] - 1)
    if text.code_at(a) == text.code_at(b) { ranks_are_right(text, order, ranks, a + 1, b + 1) }
  }
}
