// Sorts the suffixes of a text in linear time, by induced sorting (SA-IS, from Nong, Zhang and
// Chan's "Two Efficient Algorithms for Linear Time Suffix Array Construction").
//
// Once the valleys are in order, two passes put all the other suffixes in order. Most valleys are
// told apart by their first codes, and the rest are sorted by the same method, on a shorter text.

import parallel
import ./cell { Cell, prefetch_distance }
import ./induce
import ./induce_few
import ./marks { Marks }
import ./order_check { is_suffix_array }
import ./packed_text { PackedText }
import ./tuning { Tuning }
import ./valley_sort { Tie, sort_valleys }
import ./valleys { next_valley }

// Returns where each suffix starts, from the smallest suffix to the largest. Position has to be
// able to hold the text's size.
pub fn sort_suffixes<Position: Cell>(
  text: PackedText,
  tuning: Tuning = Tuning {},
) -> List<Position> {
  tested claim is_suffix_array(text, result)

  var order = List.filled(text.size, Position.from_int(0))
  if text.size > 0 { sort_into(text, tuning, edit order) }
  order
}

fn sort_into<Position: Cell>(text: PackedText, tuning: Tuning, edit order: [Position]) {
  require order.size == text.size > 0
  decreases (order.size, 1)

  (valley_count, ties) = sort_valleys(text, tuning, edit order)
  if not ties.is_empty() { break_ties(text, tuning, ties, valley_count, edit order) }
  if induce_few.suits(text) {
    induce_few.from_valleys(text, valley_count, tuning.grain, edit order)
  } else {
    induce.from_valleys(text, valley_count, edit order)
  }
}

// Finishes sorting the valleys at the start of the order, using the rest of it as scratch space.
//
// Each valley gets a name, which is shared by those that tie. The names, in the text's order, make
// a shorter text whose suffixes sort as the valleys do. No comparison there gets past a name that
// isn't shared, so it only needs the tied valleys, and the one after each.
fn break_ties<Position: Cell>(
  text: PackedText,
  tuning: Tuning,
  take ties: List<Tie<Position>>,
  count: Size,
  edit order: [Position],
) {
  require 1 < count <= order.size / 2
  decreases (order.size, 0)

  needed = needed_valleys(text, order[..count], ties)
  slots = needed_slots(needed, order[..count], tuning.grain)
  rest = order.size - slots.size
  shorter = name_valleys(needed, slots, ties, order[..rest], edit order[rest..])

  // allow(deep-input): each level's text is at most half as long, so there are fewer than 64.
  sort_into(shorter, tuning, edit order[count..][rest - count..])

  // Turn each position in the shorter text back into its valley.
  var valleys = List<Position>()
  valleys.reserve_exact(slots.size)
  needed.each(valley => valleys.push(Position.from_int(valley)))
  order[rest..].parallel_each((_, edit suffix) => { suffix = valleys[suffix.to_int()] })
  for at, slot in slots { order[slot.to_int()] = order[rest + at] }
}

// Marks the position of each tied valley, and of the valley after it.
fn needed_valleys<Position: Cell>(
  text: PackedText,
  valleys: [Position],
  ties: [Tie<Position>],
) -> Marks {
  segment_sizes = parallel.filled_by(ties.size, at => {
    if ties.get(at + prefetch_distance) is some(ahead) {
      text.prefetch(valleys[ahead.start.to_int()].to_int())
    }

    valley = valleys[ties[at].start.to_int()].to_int()
    next = next_valley(text, valley, text.size) else panic("tied valleys share a whole segment")
    Position.from_int(next - valley)
  })

  var needed = Marks.new(text.size)
  for at, tie in ties {
    for valley in valleys[tie.start.to_int()..tie.end.to_int()] {
      needed.add(valley.to_int())
      needed.add(valley.to_int() + segment_sizes[at].to_int())
    }
  }

  needed
}

// Returns the slots of the needed valleys, in ascending order.
fn needed_slots<Position: Cell>(needed: Marks, valleys: [Position], grain: Size) -> List<Position> {
  chunks = parallel.filled_by(valleys.size.ceil_div(grain), chunk => {
    own = valleys.chunk_up_to(chunk, grain)
    var slots = List.filled(own.size, Position.from_int(0)), count = 0
    for at, valley in own {
      slots[count] = Position.from_int(chunk * grain + at)
      count += Int(needed.has(valley.to_int()))
    }

    slots[..count].list()
  })

  chunks.flatten()
}

// Returns the shorter text.
fn name_valleys<Position: Cell>(
  needed: Marks,
  slots: [Position],
  take ties: List<Tie<Position>>,
  valleys: [Position],
  edit names: [Position],
) -> PackedText {
  ranks = needed.ranks()
  places = parallel.map(slots, slot => Position.from_int(ranks.of(valleys[slot.to_int()].to_int())))
  var name = -1, next_tie = 0
  for at, slot in slots {
    if places.get(at + prefetch_distance) is some(ahead) { names.prefetch(ahead.to_int()) }
    if ties.get(next_tie) is some(tie) {
      name += Int(slot <= tie.start)
      next_tie += Int(slot.to_int() + 1 == tie.end.to_int())
    } else {
      name += 1
    }

    names[places[at].to_int()] = Position.from_int(name)
  }

  PackedText.of_cells(names, name + 1)
}
