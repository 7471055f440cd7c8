// Turns slots of the order into places in the sequences.

part of tables

// Returns where the matches start, in the text's order.
pub fn Tables.locate(self, matches: Matches, layout: Layout) -> List<Occurrence> {
  spec is_ready = @is_sorted_for(layout) and @can_have(matches) and @can_locate(matches, layout)
  claim if is_ready { @are_located(matches, layout, result) }

  match matches {
    :suffixes(slots) => @occurrences(slots, layout)
    :starts(starts) => {
      var places = @occurrences(starts.separators, layout)
      spec ends = places
      move_to_starts(edit places, starts.has_first)
      proof if is_ready { starts_are_located(self, starts, layout, ends, places) }
      places
    }
  }
}

// Moves each sequence's end to the next one's start, and adds the first sequence's if it's wanted.
fn move_to_starts(edit places: List<Occurrence>, has_first: Bool) {
  claim are_starts_after(places, old places, has_first)

  for edit place in places {
    place = Occurrence { sequence: place.sequence + 1, offset: 0 }
  }

  if has_first { places.insert(0, Occurrence { sequence: 0, offset: 0 }) }
}

// Returns where the suffixes in these slots start, in the text's order.
pub fn Tables.occurrences(self, slots: Slots, layout: Layout) -> List<Occurrence> {
  claim result.size == slots.size()
  claim if @is_sorted_for(layout) { @are_places_of(slots, layout, result) }

  match self {
    :short_text(columns) => columns.occurrences(slots, layout)
    :long_text(columns) => columns.occurrences(slots, layout)
  }
}

fn Columns.occurrences(self, slots: Slots, layout: Layout) -> List<Occurrence> {
  claim result.size == slots.size()
  claim if @is_sorted_for(layout) { are_ascending(layout, result) }
  claim every place: Occurrence {
    if @is_sorted_for(layout) {
      result.has(place)
        == (layout.has(place) and slots.has(slot_of(@order, layout.position(place))))
    }
  }

  suffixes = @order[slots.start..slots.end]
  prove every late in 0..suffixes.size {
    every early in 0..late {
      if @is_sorted_for(layout) { suffixes[early].to_int() != suffixes[late].to_int() }
    }
  } by {
    slots_compare(@text, @order, slots.start + early, slots.start + late)
  }

  prove every position in 0..@text.size {
    if @is_sorted_for(layout) {
      slots.has(slot_of(@order, position)) == suffixes.any(suffix => suffix.to_int() == position)
    }
  } by {
    suffix_has_slot(@text, @order, position)
    if suffixes.find_where(suffix => suffix.to_int() == position) is some(at) {
      slots_compare(@text, @order, slots.start + at, slot_of(@order, position))
    }
  }

  occurrences_of(suffixes, layout)
}

fn occurrences_of<Position: Cell>(suffixes: [Position], layout: Layout) -> List<Occurrence> {
  claim result.size == suffixes.size
  claim if suffixes.all_distinct(suffix => suffix.to_int()) { are_ascending(layout, result) }
  claim every place: Occurrence {
    result.has(place)
      == (layout.has(place) and suffixes.any(suffix => suffix.to_int() == layout.position(place)))
  }

  prove every a: Occurrence {
    every b: Occurrence {
      if layout.has(a) and layout.has(b) and layout.position(a) == layout.position(b) { a == b }
    }
  }

  if suffixes is [only] { return [layout.occurrence_at(only.to_int())] }
  var positions = suffixes.list()
  Position.sort_all(edit positions)
  places = positions.map(position => layout.occurrence_at(position.to_int()))

  places
}

// Whether any separators among the matches are at the ends of sequences that another follows.
pub spec fn Tables.can_locate(self, matches: Matches, layout: Layout) -> Bool {
  every place: Occurrence {
    if matches is :starts(starts)
        and layout.has(place)
        and starts.separators.has(@slot_for(layout.position(place))) {
      layout.is_inner_end(place)
    }
  }
}

// Whether these are just the places of the suffixes in some slots, in the text's order.
pub spec fn Tables.are_places_of(self, slots: Slots, layout: Layout, places: [Occurrence]) -> Bool {
  are_ascending(layout, places) and every place: Occurrence {
    places.has(place) == (layout.has(place) and slots.has(@slot_for(layout.position(place))))
  }
}

// The same, for the places of some matches.
pub spec fn Tables.are_located(
  self,
  matches: Matches,
  layout: Layout,
  places: [Occurrence],
) -> Bool {
  are_ascending(layout, places) and every place: Occurrence {
    places.has(place) == (layout.has(place) and @is_match(matches, layout.position(place)))
  }
}

pub spec fn are_ascending(layout: Layout, places: [Occurrence]) -> Bool {
  (every place in places { layout.has(place) }) and every at in 1..places.size {
    layout.position(places[at - 1]) < layout.position(places[at])
  }
}

spec fn are_starts_after(places: [Occurrence], ends: [Occurrence], has_first: Bool) -> Bool {
  places.size == Int(has_first) + ends.size and every at, place in places {
    place.offset == 0
      and place.sequence
        == if at < Int(has_first) { 0 } else { ends[at - Int(has_first)].sequence + 1 }
  }
}
