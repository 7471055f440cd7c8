// Sorts the suffixes of a text in linear time, by induced sorting (SA-IS, from Nong, Zhang and
// Chan's "Two Efficient Algorithms for Linear Time Suffix Array Construction").
//
// A suffix is *rising* (the paper's S) if it's smaller than the suffix that starts one place later,
// and *falling* (L) otherwise. A *valley* (LMS) is a rising suffix just after a falling one. The
// suffixes that start with one code make up a *bucket*, in which the falling ones come first. Once
// the valleys are in order, two passes put all the other suffixes in order. The valleys are at most
// half of the suffixes, and are sorted by the same method.

import ./cell { Cell, prefetch_distance }

// Returns where each suffix starts, from the smallest suffix to the largest. Position has to be
// able to hold the text's size.
pub fn sort_suffixes<Code: Cell, Position: Cell>(text: [Code], code_count: Size) -> List<Position> {
  require text.all(code => code.to_int() < code_count)

  var order = List.filled(text.size, Position.from_int(0))
  sort_into(text, code_count, edit order)
  order
}

// The order has to start as zeros. Throughout, 0 also marks an empty slot. That's safe because the
// passes only use a suffix to place the one before it, and the suffix at 0 has none.
fn sort_into<Code: Cell, Position: Cell>(text: [Code], code_count: Size, edit order: [Position]) {
  require order.size == text.size
  decreases (order.size, 1)

  if text.size < 2 { return }
  bounds = bucket_bounds<Code, Position>(text, code_count)

  // Inducing from the valleys in any order sorts them by their segments, where a segment runs from
  // a valley's first code to the next valley's.
  var ends = copy bounds[1..], valley_count = 0
  each_valley_backward(text, valley => {
    push_back(edit order, edit ends[text[valley].to_int()], valley)
    valley_count += 1
  })

  if valley_count > 1 {
    induce_falling(text, bounds, edit order)
    induce_rising(text, bounds, edit order, gather_valleys: true)
    sort_valleys(text, valley_count, edit order)
    spread_valleys(text, bounds, valley_count, edit order)
  }

  induce_falling(text, bounds, edit order)
  induce_rising(text, bounds, edit order, gather_valleys: false)
}

// A code's bucket runs from result[code] up to result[code + 1].
fn bucket_bounds<Code: Cell, Position: Cell>(text: [Code], code_count: Size) -> List<Position> {
  var bounds = List.filled(code_count + 1, Position.from_int(0))
  for code in text {
    edit count = bounds[code.to_int() + 1]
    count = Position.from_int(count.to_int() + 1)
  }

  for code in 0..code_count {
    bounds[code + 1] = Position.from_int(bounds[code + 1].to_int() + bounds[code].to_int())
  }

  bounds
}

// Visits where each valley starts, from the last one to the first.
inline fn each_valley_backward<Code: Cell>(text: [Code], visit: fn(Int)) {
  var is_rising = false  // The last suffix is larger than the empty one.
  for at in reverse 1..text.size {
    previous_is_rising = (text[at - 1] < text[at]) | ((text[at - 1] == text[at]) & is_rising)
    if is_rising & (not previous_is_rising) { visit(at) }
    is_rising = previous_is_rising
  }
}

// Puts a suffix in the first free slot of a bucket that's being filled from its start.
inline fn push_front<Position: Cell>(edit order: [Position], edit start: Position, suffix: Int) {
  slot = start.to_int()
  order[slot] = Position.from_int(suffix)
  start = Position.from_int(slot + 1)
}

// Puts a suffix in the last free slot of a bucket that's being filled from its end.
inline fn push_back<Position: Cell>(edit order: [Position], edit end: Position, suffix: Int) {
  slot = end.to_int() - 1
  order[slot] = Position.from_int(suffix)
  end = Position.from_int(slot)
}

inline fn prefetch_suffix<Code: Cell, Position: Cell>(text: [Code], order: [Position], slot: Int) {
  if order.get(slot) is some(suffix) { text.prefetch(suffix.to_int() - 1) }
}

// Places the falling suffixes, given an order that has only valleys.
fn induce_falling<Code: Cell, Position: Cell>(
  text: [Code],
  bounds: [Position],
  edit order: [Position],
) {
  var starts = copy bounds
  last = text.size - 1
  push_front(edit order, edit starts[text[last].to_int()], last)
  for slot in 0..order.size {
    prefetch_suffix(text, order, slot + prefetch_distance)
    suffix = order[slot].to_int()

    // This suffix is falling or a valley, so an equal code before it means a falling suffix.
    if suffix > 0 and text[suffix - 1] >= text[suffix] {
      push_front(edit order, edit starts[text[suffix - 1].to_int()], suffix - 1)
    }
  }
}

// Places the rising suffixes, given the falling ones. With gather_valleys, it also lists the
// valleys at the end of the order, over the slots that it has finished with.
inline fn induce_rising<Code: Cell, Position: Cell>(
  text: [Code],
  bounds: [Position],
  edit order: [Position],
  gather_valleys: Bool,
) {
  var ends = copy bounds[1..], gathered_start = Position.from_int(order.size)
  for slot in reverse 0..order.size {
    prefetch_suffix(text, order, slot - prefetch_distance)
    suffix = order[slot].to_int()
    if suffix == 0 { continue }
    (previous, code) = (text[suffix - 1], text[suffix])

    // This pass has placed only rising suffixes, so no table of their kinds is needed.
    is_rising = slot >= ends[code.to_int()].to_int()
    if (previous < code) | ((previous == code) & is_rising) {
      push_back(edit order, edit ends[previous.to_int()], suffix - 1)
    } else if gather_valleys and is_rising {
      push_back(edit order, edit gathered_start, suffix)
    }
  }
}

// Takes the valleys at the end of the order, sorted by their segments, and leaves them at its
// start, sorted as whole suffixes.
fn sort_valleys<Code: Cell, Position: Cell>(text: [Code], count: Int, edit order: [Position]) {
  require 1 < count <= order.size / 2
  decreases (order.size, 0)

  rest = order.size - count
  name_count = name_segments(text, order[rest..], edit order[..rest])
  if name_count == count { return order.copy_items(rest, 0, count) }

  // Some segments are equal. The names, in the text's order, make a shorter text whose suffixes
  // sort as the valleys do.
  var next = rest
  for slot in 0..text.size / 2 {
    name = order[slot].to_int()
    if name > 0 {
      order[next] = Position.from_int(name - 1)
      next += 1
    }
  }

  order[..count].fill(Position.from_int(0))

  // allow(deep-input): each level's text is at most half as long, so there are fewer than 64.
  sort_into(order[rest..], name_count, edit order[..rest][..count])

  // Turn each position in the shorter text back into its valley.
  each_valley_backward(text, valley => {
    next -= 1
    order[next] = Position.from_int(valley)
  })

  for slot in 0..count { order[slot] = order[rest + order[slot].to_int()] }
}

// Numbers the valleys' segments from 1, with one name for those that are equal, and returns how
// many names there are. No two valleys are adjacent, so a valley's name can go in names[valley /
// 2]. The other slots become 0.
fn name_segments<Code: Cell, Position: Cell>(
  text: [Code],
  sorted_valleys: [Position],
  edit names: [Position],
) -> Size {
  // A slot first holds its segment's size. The last segment runs off the end of the text and so
  // equals no other, which a size of 0 stands for.
  names.fill(Position.from_int(0))
  var next_valley: Int? = none
  each_valley_backward(text, valley => {
    if next_valley is some(next) { names[valley / 2] = Position.from_int(next + 1 - valley) }
    next_valley = valley
  })

  var name_count = 0, previous = text[..0]
  for slot, position in sorted_valleys {
    if sorted_valleys.get(slot + prefetch_distance) is some(ahead) {
      text.prefetch(ahead.to_int())
      names.prefetch(ahead.to_int() / 2)
    }

    valley = position.to_int()
    segment = text[valley..valley + names[valley / 2].to_int()]
    if segment.is_empty() or segment != previous { name_count += 1 }
    names[valley / 2] = Position.from_int(name_count)
    previous = segment
  }

  name_count
}

// Moves the sorted valleys from the start of the order to the ends of their buckets, and empties
// every other slot.
fn spread_valleys<Code: Cell, Position: Cell>(
  text: [Code],
  bounds: [Position],
  count: Int,
  edit order: [Position],
) {
  var ends = copy bounds[1..]
  order[count..].fill(Position.from_int(0))
  for slot in reverse 0..count {
    prefetch_suffix(text, order, slot - prefetch_distance)
    valley = replace(edit order[slot], Position.from_int(0)).to_int()
    push_back(edit order, edit ends[text[valley].to_int()], valley)
  }
}
