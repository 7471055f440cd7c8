// Lists both kinds of repeat, and locates a maximal one.

part of tables

// Returns the length of the longest repeats, and the slots for each of them.
pub fn Tables.longest_repeats(self) -> (Size, List<Slots>) {
  claim if @has_sorted_suffixes() { @are_longest(result.0, result.1) } by {
    if self is :short_text(columns) {
      longest_are_repeats(columns.text, columns.order, result.0, result.1)
    }

    if self is :long_text(columns) {
      longest_are_repeats(columns.text, columns.order, result.0, result.1)
    }
  }

  match self {
    :short_text(columns) => longest.find(columns.common_prefixes, columns.text, columns.order)
    :long_text(columns) => longest.find(columns.common_prefixes, columns.text, columns.order)
  }
}

pub fn Tables.maximal_repeats(self, layout: Layout, wanted: Wanted) -> List<MaximalRepeat> {
  claim every repeat in result { @owns(repeat) }
  claim if @is_sorted_for(layout) { @lists(result, layout, wanted) }

  match self {
    :short_text(columns) => columns.maximal_repeats(layout, wanted)
    :long_text(columns) => columns.maximal_repeats(layout, wanted)
  }
}

fn Columns.maximal_repeats(self, layout: Layout, wanted: Wanted) -> List<MaximalRepeat> {
  maximal.list(@text, @order, @common_prefixes, layout, wanted, @fingerprint)
}

pub fn Tables.locate_repeat(self, repeat: MaximalRepeat, layout: Layout) -> List<Occurrence> {
  claim @owns(repeat)
  claim if @is_sorted_for(layout) { @are_places_of(slots_of_repeat(repeat), layout, result) }

  @occurrences(repeat.slots_in(@fingerprint()), layout)
}

fn Tables.fingerprint(self) -> u64 {
  match self {
    :short_text(columns) => columns.fingerprint
    :long_text(columns) => columns.fingerprint
  }
}

// Whether a run's suffixes share a length with each other, and with no others.
pub spec fn Tables.is_repeat(self, run: Slots, length: Int) -> Bool {
  every a in 0..@text().size {
    every b in 0..@text().size {
      if run.has(@slot_for(a)) { run.has(@slot_for(b)) == (shared(@text(), a, b) >= length) }
    }
  }
}

// Whether no two suffixes share more than a length, and any that share that much are in these runs.
pub spec fn Tables.are_longest(self, length: Int, runs: [Slots]) -> Bool {
  runs.is_empty() == (length == 0)
    and (every late, run in runs {
      @is_repeat(run, length) and every early in 0..late { runs[early].end <= run.start }
    })
    and every a in 0..@text().size {
      every b in 0..@text().size {
        if a != b {
          shared(@text(), a, b) <= length
            and if shared(@text(), a, b) == length > 0 { runs.any(run => run.has(@slot_for(a))) }
        }
      }
    }
}

// Whether a repeat's slots are those of just its occurrences.
pub spec fn Tables.has_slots_of(self, repeat: MaximalRepeat, layout: Layout) -> Bool {
  slots = slots_of_repeat(repeat)
  slots.start + repeat.occurrence_count == slots.end <= @text().size
    and every other in 0..@text().size {
      slots.has(@slot_for(other))
        == (shared(@text(), first_position(repeat, layout), other) >= repeat.length)
    }
}

pub spec fn Tables.lists(self, repeats: [MaximalRepeat], layout: Layout, wanted: Wanted) -> Bool {
  are_listed(repeats, @text(), layout, wanted)
    and every repeat in repeats { @has_slots_of(repeat, layout) }
}

// Whether a repeat has this text's fingerprint.
pub spec fn Tables.owns(self, repeat: MaximalRepeat) -> Bool { is_from(repeat, @fingerprint()) }
