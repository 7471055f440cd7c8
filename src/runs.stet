// Gathers the slots whose common-prefix length is the greatest into runs. A run starts one slot
// before the first that has the length, since that's its neighbour.

import ./search { Slots }

// The greatest length in some slots, or a minimum if that's more, and the slots that have it.
pub data Best { length: Size, slots: List<Size> }

pub spec fn Best.is_best_in(self, lengths: [Int], start: Int, end: Int) -> Bool {
  0 < start
    and end <= lengths.size
    and (every late, slot in @slots {
      start <= slot < end and every early in 0..late { @slots[early] < slot }
    })
    and every slot in start..end {
      lengths[slot] <= @length and (lengths[slot] == @length) == @slots.has(Size(slot))
    }
}

// Whether these are, in order, the whole runs of a length among the slots before `end`.
pub spec fn are_runs(runs: [Slots], lengths: [Int], length: Int, end: Int) -> Bool {
  end <= lengths.size
    and (every run in runs { is_run(run, lengths, length, end) })
    and (every late, run in runs {
      every early in 0..late { runs[early].end <= run.start }
    })
    and every slot in 0..end {
      if lengths[slot] == length { runs.any(run => run.start < slot < run.end) }
    }
}

pub spec fn is_run(run: Slots, lengths: [Int], length: Int, end: Int) -> Bool {
  run.start + 1 < run.end <= end <= lengths.size
    and (every slot in run.start + 1..run.end { lengths[slot] == length })
    and lengths[run.start] != length
    and (run.end == end or lengths[run.end] != length)
}

// Adds a range's best slots, which come after all those that the runs have.
pub fn Best.add_to(
  self,
  edit runs: List<Slots>,
  lengths: ProofOnly<List<Int>>,
  range: ProofOnly<Slots>,
) {
  spec is_ready = range.start <= lengths.size
    and @is_best_in(lengths, range.start, range.end)
    and lengths[0] != @length
    and are_runs(old runs, lengths, @length, range.start)
  claim if is_ready { are_runs(runs, lengths, @length, range.end) }

  for at, slot in @slots {
    spec done = if at == 0 { range.start } else { @slots[at - 1] + 1 }

    invariant if is_ready { are_runs(runs, lengths, @length, done) }

    add_slot(edit runs, slot, lengths)
  }
}

inline fn add_slot(edit runs: List<Slots>, slot: Size, lengths: ProofOnly<List<Int>>) {
  claim if slot < lengths.size
      and lengths[0] != lengths[slot]
      and are_runs(old runs, lengths, lengths[slot], slot) {
    are_runs(runs, lengths, lengths[slot], slot + 1)
  }

  if edit runs.last() is some(run) and run.end == slot {
    run.end += 1
  } else {
    runs.push(Slots { start: slot - 1, end: slot + 1 })
  }
}

// Slots that don't have the length change nothing.
pub proof fn runs_skip(runs: [Slots], lengths: [Int], length: Int, start: Int, end: Int) {
  require are_runs(runs, lengths, length, start), 0 <= start <= end <= lengths.size
  require every slot in start..end { lengths[slot] != length }
  claim are_runs(runs, lengths, length, end)
}
