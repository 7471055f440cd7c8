// Sorts valleys by their first codes, on all cores.
//
// Induced sorting only needs them sorted by their *segments*, each of which runs to the next
// valley. But in most texts a few more codes tell nearly all valleys apart, which leaves little for
// recursion to do. Reading past the segments comes out of a budget, so the time stays linear.

import parallel
import sorted/numbers
import ./cell { Cell, accumulate, increment, max_vector_sort_size, prefetch_distance, push_back }
import ./copies { Comparer }
import ./packed_text { PackedText, window_bits }
import ./tuning { Tuning }
import ./valleys { each_valley_backward, next_valley }

// Two or more slots whose valleys have the same segment, and aren't yet in order.
pub data Tie<Position: Cell> { start: Position, end: Position }

const max_part_count = 16
const max_digit_bits = 16

// Puts the valleys at the start of the order, and returns how many there are, and the ties in
// order.
pub fn sort_valleys<Position: Cell>(
  text: PackedText,
  tuning: Tuning,
  edit order: [Position],
) -> (Size, List<Tie<Position>>) {
  require order.size == text.size > 0

  // A valley's first bits are its digit. Each part of the text sorts its own valleys by those.
  digit_bits = (u64(text.size).bit_width() - 8).clamp(1, max_digit_bits)
  part_count = min(text.size.ceil_div(tuning.grain), max_part_count)
  cuts = List.filled_by(part_count + 1, part => (text.size - 1) * part / part_count)
  bounds = parallel.filled_by(part_count, part => {
    digit_bounds<Position>(text, cuts[part], cuts[part + 1], digit_bits)
  })

  var part_starts: List<Int> = [0]
  for part, own in bounds {
    part_starts.push(part_starts[part] + own[1 << digit_bits].to_int())
  }

  count = part_starts[part_count]
  parallel.parts(edit order[count..], part_starts, (part, edit valleys) => {
    var ends = copy bounds[part][1..]
    each_valley_backward(text, cuts[part], cuts[part + 1], valley => {
      push_back(edit valleys, edit ends[digit_at(text, valley, digit_bits)], valley)
    })
  })

  ties = sort_digits(text, tuning, order[count..], part_starts, bounds, edit order[..count])
  (count, ties)
}

inline fn digit_at(text: PackedText, valley: Size, digit_bits: Int) -> Int {
  Int(text.window(valley * text.code_bits) >> (64 - digit_bits))
}

// For each digit, returns how many of the valleys in this part of the text have a smaller one.
fn digit_bounds<Position: Cell>(
  text: PackedText,
  start: Size,
  end: Size,
  digit_bits: Int,
) -> List<Position> {
  require 1 <= digit_bits <= max_digit_bits

  var bounds = List.filled((1 << digit_bits) + 1, Position.from_int(0))
  each_valley_backward(text, start, end, valley => {
    increment(edit bounds[digit_at(text, valley, digit_bits) + 1])
  })

  accumulate(edit bounds)
  bounds
}

const max_job_count = 32

// Collects each digit's valleys from all the parts, and sorts them. A job does a range of digits.
fn sort_digits<Position: Cell>(
  text: PackedText,
  tuning: Tuning,
  parts: [Position],
  part_starts: [Int],
  bounds: [List<Position>],
  edit valleys: [Position],
) -> List<Tie<Position>> {
  var job_starts: List<Int> = [0], job_digits: List<Int> = [0]
  for digit in 1..bounds[0].size {
    start = bounds.sum(own => Int(own[digit].to_int()))
    size = start - job_starts[job_starts.size - 1]
    if size >= max(valleys.size / max_job_count, tuning.grain) or digit == bounds[0].size - 1 {
      job_starts.push(start)
      job_digits.push(digit)
    }
  }

  digit_bits = (bounds[0].size - 1).trailing_zeros()
  ties = parallel.map_parts(edit valleys, job_starts, (job, edit own_valleys) => {
    comparer = Comparer.new(own_valleys.size * tuning.budget_per_valley)
    var sorter = Sorter<Position> { comparer, first_slot: job_starts[job] }, end = 0
    for digit in job_digits[job]..job_digits[job + 1] {
      start = end
      for part, own in bounds {
        found = parts[part_starts[part]..][own[digit].to_int()..own[digit + 1].to_int()]
        own_valleys[end..end + found.size].copy_from(found)
        end += found.size
      }

      if end - start > 1 {
        sorter.sort(text, Group { start, end, depth: digit_bits }, edit own_valleys)
      }
    }

    take sorter.ties
  })

  ties.flatten()
}

// Valleys that have their first `depth` bits in common.
type Group { start: Size, end: Size, depth: Int, round: Size = 0 }

type Sorter<Position: Cell> {
  comparer: Comparer,
  first_slot: Size,
  ties: List<Tie<Position>> = [],
  groups: List<Group> = [],
  items: List<u64> = [],
}

const max_insertion_size = 8

// Splitting a group takes about as long as reading this many windows for each of its valleys.
const split_cost = 3

// Whether the groups are apart and start no earlier than `start`, with the first in the order on
// top.
spec fn is_stacked(groups: [Group], start: Int) -> Bool {
  (every group in groups { start <= group.start < group.end })
    and every at in 1..groups.size { groups[at].end <= groups[at - 1].start }
}

fn Sorter.sort(edit self, text: PackedText, all: Group, edit valleys: [Position]) {
  require @groups.is_empty(), all.start < all.end
  claim terminates

  text_bits = text.size * text.code_bits
  @groups.push(all)
  while @groups.pop() is some(group) {
    invariant is_stacked(@groups, 0)
    decreases (
      if @groups.last() is some(top) { max(valleys.size - top.start, 0) + 1 } else { 0 },
      if @groups.last() is some(top) { max(text_bits - top.depth, 0) } else { 0 },
    )

    if group.depth >= text_bits { panic("two valleys differ before the text ends") }
    edit members = valleys[group.start..group.end]
    if members.size <= max_insertion_size and @insertion_sort(text, group.depth, edit members) {
      continue
    }

    // A group that still has much of the text would keep one core busy, and seldom comes apart.
    is_huge = members.size > max(text.size / 8, 1 << 16)

    // Looking for the segment's end reads it from its start, so that's done less and less often.
    may_stop = (is_huge or @comparer.budget <= 0) and u64(group.round).is_power_of_two()
    if may_stop and has_whole_segment(text, members[0].to_int(), group.depth) {
      (start, end) = (@first_slot + group.start, @first_slot + group.end)
      @ties.push(Tie { start: Position.from_int(start), end: Position.from_int(end) })
    } else {
      @comparer.budget -= split_cost * members.size
      @split(text, group, edit members)
    }
  }
}

// Whether a valley's first `depth` bits show where its segment ends.
fn has_whole_segment(text: PackedText, valley: Size, depth: Int) -> Bool {
  next_valley(text, valley, min(valley + depth / text.code_bits, text.size)) is not none
}

// Returns false if the budget runs out first.
inline fn Sorter.insertion_sort(
  edit self,
  text: PackedText,
  depth: Int,
  edit members: [Position],
) -> Bool {
  for sorted in 1..members.size {
    for at in reverse 0..sorted {
      (earlier, later) = (members[at].to_int(), members[at + 1].to_int())
      is_in_order = @comparer.is_before(text, earlier, later, depth) else return false
      if is_in_order { break }
      members.swap(at, at + 1)
    }
  }

  true
}

// Sorts a group by its next bits, and adds a new group for each run that has the same ones.
fn Sorter.split(edit self, text: PackedText, group: Group, edit members: [Position]) {
  require members.size == group.end - group.start
  claim if is_stacked(old @groups, group.end) { is_stacked(@groups, group.start) }
  claim @groups.size >= old @groups.size and @groups[..old @groups.size] == old @groups
  claim every added in @groups[old @groups.size..] { added.depth > group.depth }

  // An item has those bits, and then the valley's position.
  position_bits = max(u64(text.size).bit_width(), 64 - window_bits)
  position_mask = (u64(1) << position_bits) - 1
  @items.grow_to(members.size, 0)
  edit items = @items[..members.size]
  for at, valley in members {
    if members.get(at + prefetch_distance) is some(ahead) { text.prefetch(ahead.to_int()) }
    window = text.window_or_zeros(valley.to_int() * text.code_bits + group.depth)
    items[at] = (window & ~position_mask) | u64(valley.to_int())
  }

  sort_items(edit items)
  for at, item in items { members[at] = Position.from_int(Int(item & position_mask)) }

  var end = items.size
  while end > 1 {
    invariant if is_stacked(old @groups, group.end) { is_stacked(@groups, group.start + end) }

    var start = end - 1
    while start > 0 and (items[start - 1] ^ items[start]) <= position_mask { start -= 1 }
    if end - start > 1 {
      @groups.push(Group {
        start: group.start + start,
        end: group.start + end,
        depth: group.depth + 64 - position_bits,
        round: group.round + 1,
      })
    }

    end = start
  }
}

// The last bit is part of a position, so its order doesn't matter. Without it, an item fits an Int.
fn sort_items(edit items: [u64]) {
  claim is_permutation(items, old items)
  claim every at in 1..items.size { items[at - 1] >> 1 <= items[at] >> 1 }

  if items.size <= max_vector_sort_size { return numbers.sort_u64s(edit items) }
  items.sort_by_int(item => Int(item >> 1))
}
