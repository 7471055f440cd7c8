part of tables

// How many of the positions before `end` have one of these matches.
pub spec fn Tables.count_in(self, matches: Matches, end: Int) -> Int {
  decreases max(end, 0)

  if end <= 0 {
    0
  } else {
    @count_in(matches, end - 1) + Int(@is_match(matches, end - 1))
  }
}

pub proof fn matches_count_positions(tables: Tables, matches: Matches) {
  require tables.has_sorted_suffixes(), tables.can_have(matches)
  claim tables.count_in(matches, tables.text().size) == matches.size()

  if matches is :suffixes(slots) { slots_count_positions(tables, slots) }
  if matches is :starts(starts) {
    slots_count_positions(tables, starts.separators)
    starts_count_separators(tables, starts, tables.text().size)
  }
}

proof fn starts_count_separators(tables: Tables, starts: Starts, end: Int) {
  require end >= 0
  decreases end
  claim tables.count_in(:starts(starts), end + 1)
    == Int(starts.has_first) + tables.count_in(:suffixes(starts.separators), end)

  if end > 0 { starts_count_separators(tables, starts, end - 1) }
}

pub proof fn slots_count_positions(tables: Tables, slots: Slots) {
  require tables.has_sorted_suffixes(), slots.end <= tables.text().size
  decreases slots.end - slots.start
  claim tables.count_in(:suffixes(slots), tables.text().size) == slots.end - slots.start

  if slots.start < slots.end {
    fewer = Slots { ..slots, end: slots.end - 1 }
    slots_count_positions(tables, fewer)
    last_slot_counts_once(tables, fewer, tables.text().size)
  }
}

spec fn Tables.suffix_in(self, slot: Int) -> Int {
  match self {
    :short_text(columns) => columns.order.get(slot)?.to_int() else 0
    :long_text(columns) => columns.order.get(slot)?.to_int() else 0
  }
}

proof fn slot_has_one_position(tables: Tables, slot: Int, position: Int) {
  require tables.has_sorted_suffixes(),
    0 <= slot < tables.text().size,
    0 <= position < tables.text().size
  claim (tables.slot_for(position) == slot) == (tables.suffix_in(slot) == position)

  if tables is :short_text(columns) { slot_has_suffix(columns.text, columns.order, slot) }
  if tables is :long_text(columns) { slot_has_suffix(columns.text, columns.order, slot) }
}

proof fn last_slot_counts_once(tables: Tables, slots: Slots, end: Int) {
  require tables.has_sorted_suffixes(),
    slots.end < tables.text().size,
    0 <= end <= tables.text().size
  decreases end
  claim tables.count_in(:suffixes(Slots { ..slots, end: slots.end + 1 }), end)
    == tables.count_in(:suffixes(slots), end) + Int(tables.suffix_in(slots.end) < end)

  if end > 0 {
    last_slot_counts_once(tables, slots, end - 1)
    slot_has_one_position(tables, slots.end, end - 1)
  }
}

proof fn starts_are_located(
  tables: Tables,
  starts: Starts,
  layout: Layout,
  ends: [Occurrence],
  places: [Occurrence],
) {
  require tables.is_sorted_for(layout)
  require tables.can_have(:starts(starts)), tables.can_locate(:starts(starts), layout)
  require tables.are_places_of(starts.separators, layout, ends),
    are_starts_after(places, ends, starts.has_first)
  claim tables.are_located(:starts(starts), layout, places)

  prove every end in ends { ends.has(end) and layout.is_inner_end(end) }
  prove every at, end in ends {
    places[at + Int(starts.has_first)].sequence == end.sequence + 1
  }

  prove every place: Occurrence {
    if layout.has(place) and tables.is_match(:starts(starts), layout.position(place)) {
      places.has(place)
    }
  } by {
    if place.offset > 0 {
      prove ends.has(Occurrence { ..place, offset: place.offset - 1 })
    } else if place.sequence > 0 {
      prove ends.has(Occurrence {
        sequence: place.sequence - 1,
        offset: layout.length(place.sequence - 1),
      })
    }
  }
}
