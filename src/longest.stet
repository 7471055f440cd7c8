// Finds the longest repeats, as the slots whose common-prefix length is the greatest.
//
// Each chunk of slots finds its own best, and those are then gathered into *runs*, one for each
// repeat. A run starts one slot before the first that has the length, since that's its neighbour.

part proofs/longest

import parallel
import ./cell { Cell, prefetch_distance }
import ./common_prefixes { CommonPrefixes, length_falls_slowly, spacing }
import ./packed_text { PackedText }
import ./search { Slots }
import ./slot_chunks { chunk_count, chunk_of, slots_per_chunk }
import ./suffix_order {
  agree, is_sorted, length_in, neighbours_share_more, shared, shared_is_longest, shared_is_mutual,
  slot_has_suffix, slot_of, stays_inside, suffix_has_slot,
}

// The greatest length in some slots, or a minimum if that's more, and the slots that have it.
data Best { length: Size, slots: List<Size> }

// Returns the greatest length, and each run of slots whose suffixes share that much, unless it's 0.
pub fn find<Position: Cell>(
  prefixes: CommonPrefixes<Position>,
  text: PackedText,
  order: [Position],
) -> (Size, List<Slots>) {
  spec lengths = lengths_by_slot(text, order)
  claim if prefixes.measures(text, order) { is_longest(lengths, result.0, result.1) }

  // Only a suffix that's a little before a long sample can share as much as the longest sample.
  at_least = max(prefixes.samples.max()?.to_int() else 0, 1)
  shortfalls = prefixes.samples[1..].map(sample => u8(min(at_least - sample.to_int(), spacing + 1)))
  prove every slot, suffix in order {
    if prefixes.measures(text, order) and lengths[slot] >= at_least {
      may_be_long(shortfalls, suffix.to_int())
    }
  } by {
    slot_has_suffix(text, order, slot)
    length_falls_slowly(text, order, suffix.to_int(), spacing - suffix.to_int() % spacing)
  }

  bests = parallel.filled_by(chunk_count(order.size), chunk => {
    best_in(prefixes, text, order, chunk_of(order.size, chunk), shortfalls, at_least)
  })

  join_bests(bests, proof_only(lengths), proof_only(at_least))
}

// Only looks at the slots that the shortfalls don't rule out.
fn best_in<Position: Cell>(
  prefixes: CommonPrefixes<Position>,
  text: PackedText,
  order: [Position],
  range: Slots,
  shortfalls: [u8],
  at_least: Size,
) -> Best {
  spec lengths = lengths_by_slot(text, order)
  spec is_ready = prefixes.measures(text, order)
    and 0 < range.start
    and range.end <= order.size
    and every slot, suffix in order {
      lengths[slot] < at_least or may_be_long(shortfalls, suffix.to_int())
    }

  claim result.length >= at_least and (result.length == at_least or not result.slots.is_empty())
  claim if is_ready { result.is_best_in(lengths, range.start, range.end) }

  var candidates = List<Size>()
  for slot in range.start..range.end {
    invariant every late, each in candidates {
      range.start <= each < slot and every early in 0..late { candidates[early] < each }
    }

    invariant if is_ready {
      every seen in range.start..slot { lengths[seen] < at_least or candidates.has(Size(seen)) }
    }

    suffix = order[slot].to_int()
    if shortfalls[suffix / spacing] <= spacing - suffix % spacing { candidates.push(slot) }
  }

  var best = Best { length: at_least, slots: [] }
  for at, slot in candidates {
    spec done = if at == 0 { range.start } else { candidates[at - 1] + 1 }

    invariant best.length >= at_least and (best.length == at_least or not best.slots.is_empty())
    invariant if is_ready { best.is_best_in(lengths, range.start, done) }

    if candidates.get(at + prefetch_distance / 2) is some(ahead) {
      text.prefetch(order[ahead].to_int())
      text.prefetch(order[ahead - 1].to_int())
    }

    length = prefixes.length(text, order, slot)
    if length > best.length { best.slots.clear() }
    best.length = max(best.length, length)
    if length == best.length { best.slots.push(slot) }
  }

  best
}

// Returns the greatest of the chunks' lengths, and its runs.
fn join_bests(
  bests: [Best],
  lengths: ProofOnly<List<Int>>,
  at_least: ProofOnly<Int>,
) -> (Size, List<Slots>) {
  spec count = Size.of(lengths.size) else 0
  spec is_ready = count == lengths.size
    and bests.size == chunk_count(count)
    and (lengths.first() else 0) == 0
    and (at_least == 1 or (at_least > 1 and any slot in 1..count { lengths[slot] == at_least }))
    and every chunk, best in bests {
      best.is_best_in(lengths, chunk_of(count, chunk).start, chunk_of(count, chunk).end)
        and best.length >= at_least
        and (best.length == at_least or not best.slots.is_empty())
    }

  claim if is_ready { is_longest(lengths, result.0, result.1) }

  var longest: Size = 0, runs = List<Slots>()
  for chunk, best in bests {
    invariant every seen in bests[..chunk] { seen.slots.is_empty() or seen.length <= longest }
    invariant longest == 0
      or any seen in bests[..chunk] { not seen.slots.is_empty() and seen.length == longest }

    if not best.slots.is_empty() { longest = max(longest, best.length) }
  }

  prove every slot in 1..count {
    if is_ready { lengths[slot] < at_least or lengths[slot] <= longest }
  } by {
    best = bests[slot / slots_per_chunk]
    prove lengths[slot] <= best.length
      and (lengths[slot] == best.length) == best.slots.has(Size(slot))
  }

  prove every best in bests {
    if is_ready and not best.slots.is_empty() {
      0 < best.slots[0] < count and lengths[best.slots[0]] == best.length
    }
  }

  if longest == 0 { return (longest, runs) }
  for chunk, best in bests {
    spec done = min(max(chunk * slots_per_chunk, 1), count)

    invariant if is_ready { are_runs(runs, lengths, longest, done) }

    spec range = Slots {
      start: Size(done),
      end: Size(max(done, min((chunk + 1) * slots_per_chunk, count))),
    }

    if best.length == longest { best.add_to(edit runs, lengths, proof_only(range)) }
  }

  (longest, runs)
}

// Adds a range's best slots, which come after all those that the runs have.
fn Best.add_to(
  self,
  edit runs: List<Slots>,
  lengths: ProofOnly<List<Int>>,
  range: ProofOnly<Slots>,
) {
  spec is_ready = range.start <= lengths.size
    and @is_best_in(lengths, range.start, range.end)
    and lengths[0] != @length
    and are_runs(old runs, lengths, @length, range.start)
  claim if is_ready { are_runs(runs, lengths, @length, range.end) }

  for at, slot in @slots {
    spec done = if at == 0 { range.start } else { @slots[at - 1] + 1 }

    invariant if is_ready { are_runs(runs, lengths, @length, done) }

    add_slot(edit runs, slot, lengths)
  }
}

inline fn add_slot(edit runs: List<Slots>, slot: Size, lengths: ProofOnly<List<Int>>) {
  claim if slot < lengths.size
      and lengths[0] != lengths[slot]
      and are_runs(old runs, lengths, lengths[slot], slot) {
    are_runs(runs, lengths, lengths[slot], slot + 1)
  }

  if edit runs.last() is some(run) and run.end == slot {
    run.end += 1
  } else {
    runs.push(Slots { start: slot - 1, end: slot + 1 })
  }
}

pub spec fn lengths_by_slot<Position: Cell>(text: PackedText, order: [Position]) -> [Int] {
  claim result.size == order.size
    and every slot, length in result { length == length_in(text, order, slot) }

  claim every length in result { 0 <= length <= text.size }

  range_list(0, order.size).map(slot => length_in(text, order, slot))
}

// Whether no slot has more than this length, and these are its runs, of which 0 has none.
pub spec fn is_longest(lengths: [Int], length: Int, runs: [Slots]) -> Bool {
  (every each in lengths { each <= length })
    and runs.is_empty() == (length == 0)
    and (length == 0 or are_runs(runs, lengths, length, lengths.size))
}

spec fn may_be_long(shortfalls: [u8], suffix: Size) -> Bool {
  shortfalls.get(suffix / spacing) is some(shortfall) and shortfall <= spacing - suffix % spacing
}

spec fn Best.is_best_in(self, lengths: [Int], start: Int, end: Int) -> Bool {
  0 < start
    and end <= lengths.size
    and (every late, slot in @slots {
      start <= slot < end and every early in 0..late { @slots[early] < slot }
    })
    and every slot in start..end {
      lengths[slot] <= @length and (lengths[slot] == @length) == @slots.has(Size(slot))
    }
}

// Whether these are, in order, the whole runs of a length among the slots before `end`.
spec fn are_runs(runs: [Slots], lengths: [Int], length: Int, end: Int) -> Bool {
  end <= lengths.size
    and (every run in runs { is_run(run, lengths, length, end) })
    and (every late, run in runs {
      every early in 0..late { runs[early].end <= run.start }
    })
    and every slot in 0..end {
      if lengths[slot] == length { runs.any(run => run.start < slot < run.end) }
    }
}

spec fn is_run(run: Slots, lengths: [Int], length: Int, end: Int) -> Bool {
  run.start + 1 < run.end <= end <= lengths.size
    and (every slot in run.start + 1..run.end { lengths[slot] == length })
    and lengths[run.start] != length
    and (run.end == end or lengths[run.end] != length)
}
