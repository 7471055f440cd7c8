// Puts all of a text's suffixes in order, given its valleys in order.
//
// The suffixes that start with one code make up a *bucket*, in which the falling ones come first.
// One pass forward places the falling suffixes, and one pass backward places the rising ones. Each
// suffix is placed when the pass reaches the one that starts just after it.

import ./cell { Cell, accumulate, increment, prefetch_distance, push_back, push_front }
import ./packed_text { PackedText }

// The valleys have to be at the start of the order.
pub fn from_valleys<Position: Cell>(text: PackedText, valley_count: Size, edit order: [Position]) {
  require order.size == text.size > 0

  bounds = bucket_bounds<Position>(text)
  spread_valleys(text, bounds, valley_count, edit order)
  induce_falling(text, bounds, edit order)
  induce_rising(text, bounds, edit order)
}

// A code's bucket runs from result[code] up to result[code + 1].
fn bucket_bounds<Position: Cell>(text: PackedText) -> List<Position> {
  var bounds = List.filled(text.code_count + 1, Position.from_int(0))
  for at in 0..text.size { increment(edit bounds[text.code(at) + 1]) }
  accumulate(edit bounds)
  bounds
}

// Moves the valleys to the ends of their buckets, and puts 0 in every other slot. That can stand
// for an empty slot because the suffix at 0 has none before it to place.
fn spread_valleys<Position: Cell>(
  text: PackedText,
  bounds: [Position],
  count: Size,
  edit order: [Position],
) {
  var ends = copy bounds[1..]
  order[count..].fill(Position.from_int(0))
  for slot in reverse 0..count {
    if order.get(slot - prefetch_distance) is some(ahead) { text.prefetch(ahead.to_int()) }
    valley = replace(edit order[slot], Position.from_int(0)).to_int()
    push_back(edit order, edit ends[text.code(valley)], valley)
  }
}

fn induce_falling<Position: Cell>(text: PackedText, bounds: [Position], edit order: [Position]) {
  var starts = copy bounds
  last = text.size - 1
  push_front(edit order, edit starts[text.code(last)], last)
  for slot in 0..order.size {
    if order.get(slot + prefetch_distance) is some(ahead) { text.prefetch(ahead.to_int() - 1) }
    suffix = order[slot].to_int()
    if suffix == 0 { continue }

    // This suffix is falling or a valley, so an equal code before it means a falling suffix.
    previous = text.code(suffix - 1)
    if previous >= text.code(suffix) { push_front(edit order, edit starts[previous], suffix - 1) }
  }
}

fn induce_rising<Position: Cell>(text: PackedText, bounds: [Position], edit order: [Position]) {
  var ends = copy bounds[1..]
  for slot in reverse 0..order.size {
    if order.get(slot - prefetch_distance) is some(ahead) { text.prefetch(ahead.to_int() - 1) }
    suffix = order[slot].to_int()
    if suffix == 0 { continue }

    // This pass has placed only rising suffixes, so no table of their kinds is needed.
    (previous, code) = (text.code(suffix - 1), text.code(suffix))
    is_rising = slot >= ends[code].to_int()
    if previous < code + Int(is_rising) { push_back(edit order, edit ends[previous], suffix - 1) }
  }
}
