part of longest

proof fn run_has_one_start<Position: Cell>(
  text: PackedText,
  order: [Position],
  run: Slots,
  length: Int,
  slot: Int,
) {
  spec first = order[run.start].to_int()

  require length >= 0, is_run(run, lengths_by_slot(text, order), length, order.size), run.has(slot)
  decreases slot

  claim agree(text, first, order[slot].to_int(), length) and stays_inside(text, first, length)

  next = max(slot, run.start + 1)
  unfold length_in(text, order, next)
  shared_is_longest(text, order[next].to_int(), order[next - 1].to_int(), length)
  if slot > run.start { run_has_one_start(text, order, run, length, slot - 1) }
}

// A run of the greatest length has all the suffixes that share that much with any one of its own.
proof fn run_is_repeat<Position: Cell>(
  text: PackedText,
  order: [Position],
  run: Slots,
  length: Int,
  own: Int,
  other: Int,
) {
  spec lengths = lengths_by_slot(text, order)
  spec a = order[own].to_int()
  spec b = order[other].to_int()

  require is_sorted(text, order), every each in lengths { each <= length }
  require is_run(run, lengths, length, order.size), run.has(own), 0 <= other < order.size

  claim run.has(other) == (shared(text, a, b) >= length)

  if run.has(other) {
    run_has_one_start(text, order, run, length, own)
    run_has_one_start(text, order, run, length, other)
    shared_is_longest(text, a, b, length)
  }

  if other < run.start { neighbours_share_more(text, order, other, run.start, own) }
  if other >= run.end {
    neighbours_share_more(text, order, own, run.end, other)
    shared_is_mutual(text, a, b)
  }
}

proof fn runs_have_every_pair<Position: Cell>(
  text: PackedText,
  order: [Position],
  length: Int,
  runs: [Slots],
  own: Int,
  other: Int,
) {
  spec lengths = lengths_by_slot(text, order)
  spec size = shared(text, order[own].to_int(), order[other].to_int())

  require is_sorted(text, order), is_longest(lengths, length, runs)
  require 0 <= own < order.size, 0 <= other < order.size, own != other

  claim size <= length and if size == length > 0 { runs.any(run => run.has(own)) }

  shared_is_mutual(text, order[own].to_int(), order[other].to_int())
  slot = if own < other { own + 1 } else { own }
  neighbours_share_more(text, order, min(own, other), slot, max(own, other))
}

pub proof fn longest_are_repeats<Position: Cell>(
  text: PackedText,
  order: [Position],
  length: Int,
  runs: [Slots],
) {
  require is_sorted(text, order), is_longest(lengths_by_slot(text, order), length, runs)
  claim every a in 0..text.size {
    every b in 0..text.size {
      if a != b {
        shared(text, a, b) <= length
          and if shared(text, a, b) == length > 0 { runs.any(run => run.has(slot_of(order, a))) }
      }
    }
  } by {
    suffix_has_slot(text, order, a)
    runs_have_every_pair(text, order, length, runs, slot_of(order, a), slot_of(order, b))
  }

  claim every run in runs {
    every a in 0..text.size {
      every b in 0..text.size {
        if run.has(slot_of(order, a)) {
          run.has(slot_of(order, b)) == (shared(text, a, b) >= length)
        }
      }
    }
  } by {
    run_is_repeat(text, order, run, length, slot_of(order, a), slot_of(order, b))
  }
}
