// The index's long lists of codes and positions, at whichever width they need.

import ./alphabet { Alphabet, rank_symbols }
import ./anchors { Anchor, Matches, Starts, is_anchored }
import ./cell { Cell }
import ./common_prefixes { CommonPrefixes }
import ./guide { Guide }
import ./induced_sort { sort_suffixes }
import ./intervals { Wanted }
import ./layout { Layout, Occurrence, places_compare }
import ./longest { longest_are_repeats }
import ./lookup
import ./maximal { MaximalRepeat, are_listed, first_position, is_from, slots_of_repeat }
import ./packed_text { PackedText }
import ./ranking { check_strict }
import ./search { Slots }
import ./suffix_order {
  agree, is_sorted, shared, slot_has_suffix, slot_of, slots_compare, stays_inside, suffix_has_slot,
}
import ./symbol_order { is_ranked, spellings_agree, spells }

type Columns<Position: Cell> {
  text: PackedText,

  // The suffix array: where each suffix starts, from the smallest suffix to the largest.
  order: List<Position>,
  common_prefixes: CommonPrefixes<Position>,
  guide: Guide<Position>,

  // The text's fingerprint, which marks the repeats that are listed from it.
  fingerprint: u64,
}
  claim @guide.fits(@text, @order)
  claim if is_sorted(@text, @order) { @common_prefixes.fits(@text, @order) }

// The columns are kept in the narrowest numbers that will hold them.
pub type Tables = short_text(Columns<u32>) | long_text(Columns<Size>)

pub spec fn Tables.text(self) -> PackedText {
  match self {
    :short_text(columns) => columns.text
    :long_text(columns) => columns.text
  }
}

pub spec fn Tables.has_sorted_suffixes(self) -> Bool {
  match self {
    :short_text(columns) => is_sorted(columns.text, columns.order)
    :long_text(columns) => is_sorted(columns.text, columns.order)
  }
}

// Whether the suffixes are sorted, and the layout is that of a text of this size.
pub spec fn Tables.is_sorted_for(self, layout: Layout) -> Bool {
  match self {
    :short_text(columns) => columns.is_sorted_for(layout)
    :long_text(columns) => columns.is_sorted_for(layout)
  }
}

spec fn Columns.is_sorted_for(self, layout: Layout) -> Bool {
  is_sorted(@text, @order) and layout.size == @text.size
}

// The slot of the suffix that starts at a position.
pub spec fn Tables.slot_for(self, position: Int) -> Int {
  match self {
    :short_text(columns) => slot_of(columns.order, position)
    :long_text(columns) => slot_of(columns.order, position)
  }
}

pub spec fn Tables.is_match(self, matches: Matches, position: Int) -> Bool {
  match self {
    :short_text(columns) => matches.has(columns.order, position)
    :long_text(columns) => matches.has(columns.order, position)
  }
}

pub spec fn Tables.can_have(self, matches: Matches) -> Bool {
  match self {
    :short_text(columns) => matches.fit(columns.text, columns.order)
    :long_text(columns) => matches.fit(columns.text, columns.order)
  }
}

// How many of the positions before `end` have one of these matches.
pub spec fn Tables.count_in(self, matches: Matches, end: Int) -> Int {
  decreases max(end, 0)

  if end <= 0 {
    0
  } else {
    @count_in(matches, end - 1) + Int(@is_match(matches, end - 1))
  }
}

pub proof fn matches_count_positions(tables: Tables, matches: Matches) {
  require tables.has_sorted_suffixes(), tables.can_have(matches)
  claim tables.count_in(matches, tables.text().size) == matches.size()

  if matches is :suffixes(slots) { slots_count_positions(tables, slots) }
  if matches is :starts(starts) {
    slots_count_positions(tables, starts.separators)
    starts_count_separators(tables, starts, tables.text().size)
  }
}

proof fn starts_count_separators(tables: Tables, starts: Starts, end: Int) {
  require end >= 0
  decreases end
  claim tables.count_in(:starts(starts), end + 1)
    == Int(starts.has_first) + tables.count_in(:suffixes(starts.separators), end)

  if end > 0 { starts_count_separators(tables, starts, end - 1) }
}

pub proof fn slots_count_positions(tables: Tables, slots: Slots) {
  require tables.has_sorted_suffixes(), slots.end <= tables.text().size
  decreases slots.end - slots.start
  claim tables.count_in(:suffixes(slots), tables.text().size) == slots.end - slots.start

  if slots.start < slots.end {
    fewer = Slots { ..slots, end: slots.end - 1 }
    slots_count_positions(tables, fewer)
    last_slot_counts_once(tables, fewer, tables.text().size)
  }
}

spec fn Tables.suffix_in(self, slot: Int) -> Int {
  match self {
    :short_text(columns) => columns.order.get(slot)?.to_int() else 0
    :long_text(columns) => columns.order.get(slot)?.to_int() else 0
  }
}

proof fn slot_has_one_position(tables: Tables, slot: Int, position: Int) {
  require tables.has_sorted_suffixes(),
    0 <= slot < tables.text().size,
    0 <= position < tables.text().size
  claim (tables.slot_for(position) == slot) == (tables.suffix_in(slot) == position)

  if tables is :short_text(columns) { slot_has_suffix(columns.text, columns.order, slot) }
  if tables is :long_text(columns) { slot_has_suffix(columns.text, columns.order, slot) }
}

proof fn last_slot_counts_once(tables: Tables, slots: Slots, end: Int) {
  require tables.has_sorted_suffixes(),
    slots.end < tables.text().size,
    0 <= end <= tables.text().size
  decreases end
  claim tables.count_in(:suffixes(Slots { ..slots, end: slots.end + 1 }), end)
    == tables.count_in(:suffixes(slots), end) + Int(tables.suffix_in(slots.end) < end)

  if end > 0 {
    last_slot_counts_once(tables, slots, end - 1)
    slot_has_one_position(tables, slots.end, end - 1)
  }
}

pub spec fn Tables.is_searchable<Symbol>(self, alphabet: Alphabet<Symbol>) -> Bool {
  match self {
    :short_text(columns) => columns.is_searchable(alphabet)
    :long_text(columns) => columns.is_searchable(alphabet)
  }
}

spec fn Columns.is_searchable<Position: Cell, Symbol>(self, alphabet: Alphabet<Symbol>) -> Bool {
  is_sorted(@text, @order)
    and @text.ends_with_separator()
    and @text.code_count == alphabet.symbols().size + 1
}

// Whether these are just the positions where the text spells a fragment, and the anchor allows it.
pub spec fn Tables.are_matches<Symbol>(
  self,
  alphabet: Alphabet<Symbol>,
  matches: Matches,
  fragment: [Symbol],
  before: fn(Symbol, Symbol) -> Bool,
  anchor: Anchor,
) -> Bool {
  every position in 0..@text().size {
    @is_match(matches, position)
      == (spells(alphabet.symbols(), @text(), position, fragment, before)
        and is_anchored(@text(), position, fragment.size, anchor))
  }
}

// Whether these are just the places of the suffixes in some slots, in the text's order.
pub spec fn Tables.are_places_of(self, slots: Slots, layout: Layout, places: [Occurrence]) -> Bool {
  are_ascending(layout, places) and every place: Occurrence {
    places.has(place) == (layout.has(place) and slots.has(@slot_for(layout.position(place))))
  }
}

// The same, for the places of some matches.
pub spec fn Tables.are_located(
  self,
  matches: Matches,
  layout: Layout,
  places: [Occurrence],
) -> Bool {
  are_ascending(layout, places) and every place: Occurrence {
    places.has(place) == (layout.has(place) and @is_match(matches, layout.position(place)))
  }
}

pub spec fn are_ascending(layout: Layout, places: [Occurrence]) -> Bool {
  (every place in places { layout.has(place) }) and every at in 1..places.size {
    layout.position(places[at - 1]) < layout.position(places[at])
  }
}

// Ranks the sequences' symbols, and sorts their suffixes. A text of more than max_short_size codes
// gets 64-bit numbers. Tests lower that size, to reach the case without billions of symbols.
pub fn build<Symbol: Copy>(
  sequences: [List<Symbol>],
  before: fn(Symbol, Symbol) -> Bool,
  max_short_size: u32 = u32.max_value(),
) -> (Alphabet<Symbol>, Tables) {
  (alphabet, text) = rank_symbols(sequences, max_short_size, before)
  (alphabet, Tables.new(text, max_short_size))
}

fn Tables.new(take text: PackedText, max_short_size: u32) -> Tables {
  if text.size > max_short_size {
    :long_text(Columns.new(text))
  } else {
    :short_text(Columns.new(text))
  }
}

fn Columns.new(take text: PackedText) -> Columns<Position> {
  order = sort_suffixes<Position>(text)
  common_prefixes = CommonPrefixes.new(text, order)
  guide = Guide.new(text, order)
  fingerprint = text.fingerprint()
  Columns { text, order, common_prefixes, guide, fingerprint }
}

fn Tables.fingerprint(self) -> u64 {
  match self {
    :short_text(columns) => columns.fingerprint
    :long_text(columns) => columns.fingerprint
  }
}

// Finds the fragment wherever the anchor allows it.
pub fn Tables.find<Symbol>(
  self,
  alphabet: Alphabet<Symbol>,
  fragment: [Symbol],
  before: fn(Symbol, Symbol) -> Bool,
  anchor: Anchor,
) -> Matches {
  claim if @is_searchable(alphabet) { @can_have(result) }

  // Whatever the comparison does, no match runs into the next sequence.
  claim if @is_searchable(alphabet) {
    every position in 0..@text().size {
      if @is_match(result, position) { stays_inside(@text(), position, fragment.size) }
    }
  }

  claim if @is_searchable(alphabet) and is_ranked(alphabet.symbols(), before) {
    @are_matches(alphabet, result, fragment, before, anchor)
  }

  matches = match self {
    :short_text(columns) => columns.find(alphabet, fragment, before, anchor)
    :long_text(columns) => columns.find(alphabet, fragment, before, anchor)
  }

  if matches.size() == 0 and fragment.first() is some(symbol) { check_strict(symbol, before) }
  matches
}

fn Columns.find<Position: Cell, Symbol>(
  self,
  alphabet: Alphabet<Symbol>,
  fragment: [Symbol],
  before: fn(Symbol, Symbol) -> Bool,
  anchor: Anchor,
) -> Matches {
  claim if @is_searchable(alphabet) { result.fit(@text, @order) }
  claim if @is_searchable(alphabet) {
    every position in 0..@text.size {
      if result.has(@order, position) { stays_inside(@text, position, fragment.size) }
    }
  }

  claim if @is_searchable(alphabet) and is_ranked(alphabet.symbols(), before) {
    every position in 0..@text.size {
      result.has(@order, position)
        == (spells(alphabet.symbols(), @text, position, fragment, before)
          and is_anchored(@text, position, fragment.size, anchor))
    }
  }

  prove every position in 0..@text.size {
    if @is_searchable(alphabet) {
      @order.get(slot_of(@order, position)) is some(suffix) and suffix.to_int() == position
    }
  } by {
    suffix_has_slot(@text, @order, position)
  }

  slots = match alphabet {
    :few(few) => lookup.with_few_symbols(few, @text, @order, @guide, fragment, before)
    :many(tree) => lookup.with_many_symbols(tree, @text, @order, @guide, fragment, before)
  }

  prove every own in slots.start..slots.end {
    every slot, suffix in @order {
      if @is_searchable(alphabet) and is_ranked(alphabet.symbols(), before) {
        slots.has(slot) == agree(@text, @order[own].to_int(), suffix.to_int(), fragment.size)
      }
    }
  } by {
    spellings_agree(
      alphabet.symbols(),
      @text,
      @order[own].to_int(),
      suffix.to_int(),
      fragment,
      before,
    )
  }

  anchors.keep(@text, @order, slots, fragment.size, anchor)
}

// Whether any separators among the matches are at the ends of sequences that another follows.
pub spec fn Tables.can_locate(self, matches: Matches, layout: Layout) -> Bool {
  every place: Occurrence {
    if matches is :starts(starts)
        and layout.has(place)
        and starts.separators.has(@slot_for(layout.position(place))) {
      layout.is_inner_end(place)
    }
  }
}

// Returns where the matches start, in the text's order.
pub fn Tables.locate(self, matches: Matches, layout: Layout) -> List<Occurrence> {
  spec is_ready = @is_sorted_for(layout) and @can_have(matches) and @can_locate(matches, layout)
  claim if is_ready { @are_located(matches, layout, result) }

  match matches {
    :suffixes(slots) => @occurrences(slots, layout)
    :starts(starts) => {
      var places = @occurrences(starts.separators, layout)
      spec ends = places
      move_to_starts(edit places, starts.has_first)
      proof if is_ready { starts_are_located(self, starts, layout, ends, places) }
      places
    }
  }
}

// Moves each sequence's end to the next one's start, and adds the first sequence's if it's wanted.
fn move_to_starts(edit places: List<Occurrence>, has_first: Bool) {
  claim are_starts_after(places, old places, has_first)

  for edit place in places {
    place = Occurrence { sequence: place.sequence + 1, offset: 0 }
  }

  if has_first { places.insert(0, Occurrence { sequence: 0, offset: 0 }) }
}

spec fn are_starts_after(places: [Occurrence], ends: [Occurrence], has_first: Bool) -> Bool {
  places.size == Int(has_first) + ends.size and every at, place in places {
    place.offset == 0
      and place.sequence
        == if at < Int(has_first) { 0 } else { ends[at - Int(has_first)].sequence + 1 }
  }
}

proof fn starts_are_located(
  tables: Tables,
  starts: Starts,
  layout: Layout,
  ends: [Occurrence],
  places: [Occurrence],
) {
  require tables.is_sorted_for(layout)
  require tables.can_have(:starts(starts)), tables.can_locate(:starts(starts), layout)
  require tables.are_places_of(starts.separators, layout, ends),
    are_starts_after(places, ends, starts.has_first)
  claim tables.are_located(:starts(starts), layout, places)

  prove every end in ends { ends.has(end) and layout.is_inner_end(end) }
  prove every at, end in ends {
    places[at + Int(starts.has_first)].sequence == end.sequence + 1
  }

  prove every place: Occurrence {
    if layout.has(place) and tables.is_match(:starts(starts), layout.position(place)) {
      places.has(place)
    }
  } by {
    if place.offset > 0 {
      prove ends.has(Occurrence { ..place, offset: place.offset - 1 })
    } else if place.sequence > 0 {
      prove ends.has(Occurrence {
        sequence: place.sequence - 1,
        offset: layout.length(place.sequence - 1),
      })
    }
  }
}

// Returns where the suffixes in these slots start, in the text's order.
pub fn Tables.occurrences(self, slots: Slots, layout: Layout) -> List<Occurrence> {
  claim result.size == slots.size()
  claim if @is_sorted_for(layout) { @are_places_of(slots, layout, result) }

  match self {
    :short_text(columns) => columns.occurrences(slots, layout)
    :long_text(columns) => columns.occurrences(slots, layout)
  }
}

fn Columns.occurrences(self, slots: Slots, layout: Layout) -> List<Occurrence> {
  claim result.size == slots.size()
  claim if @is_sorted_for(layout) { are_ascending(layout, result) }
  claim every place: Occurrence {
    if @is_sorted_for(layout) {
      result.has(place)
        == (layout.has(place) and slots.has(slot_of(@order, layout.position(place))))
    }
  }

  suffixes = @order[slots.start..slots.end]
  prove every late in 0..suffixes.size {
    every early in 0..late {
      if @is_sorted_for(layout) { suffixes[early].to_int() != suffixes[late].to_int() }
    }
  } by {
    slots_compare(@text, @order, slots.start + early, slots.start + late)
  }

  prove every position in 0..@text.size {
    if @is_sorted_for(layout) {
      slots.has(slot_of(@order, position)) == suffixes.any(suffix => suffix.to_int() == position)
    }
  } by {
    suffix_has_slot(@text, @order, position)
    if suffixes.find_where(suffix => suffix.to_int() == position) is some(at) {
      slots_compare(@text, @order, slots.start + at, slot_of(@order, position))
    }
  }

  occurrences_of(suffixes, layout)
}

fn occurrences_of<Position: Cell>(suffixes: [Position], layout: Layout) -> List<Occurrence> {
  claim result.size == suffixes.size
  claim if suffixes.all_distinct(suffix => suffix.to_int()) { are_ascending(layout, result) }
  claim every place: Occurrence {
    result.has(place)
      == (layout.has(place) and suffixes.any(suffix => suffix.to_int() == layout.position(place)))
  }

  prove every a: Occurrence {
    every b: Occurrence {
      if layout.has(a) and layout.has(b) and layout.position(a) == layout.position(b) { a == b }
    }
  }

  if suffixes is [only] { return [layout.occurrence_at(only.to_int())] }
  var positions = suffixes.list()
  Position.sort_all(edit positions)
  places = positions.map(position => layout.occurrence_at(position.to_int()))

  places
}

// Whether a run's suffixes share a length with each other, and with no others.
pub spec fn Tables.is_repeat(self, run: Slots, length: Int) -> Bool {
  every a in 0..@text().size {
    every b in 0..@text().size {
      if run.has(@slot_for(a)) { run.has(@slot_for(b)) == (shared(@text(), a, b) >= length) }
    }
  }
}

// Whether no two suffixes share more than a length, and any that share that much are in these runs.
pub spec fn Tables.are_longest(self, length: Int, runs: [Slots]) -> Bool {
  runs.is_empty() == (length == 0)
    and (every late, run in runs {
      @is_repeat(run, length) and every early in 0..late { runs[early].end <= run.start }
    })
    and every a in 0..@text().size {
      every b in 0..@text().size {
        if a != b {
          shared(@text(), a, b) <= length
            and if shared(@text(), a, b) == length > 0 { runs.any(run => run.has(@slot_for(a))) }
        }
      }
    }
}

// Returns the length of the longest repeats, and the slots for each of them.
pub fn Tables.longest_repeats(self) -> (Size, List<Slots>) {
  claim if @has_sorted_suffixes() { @are_longest(result.0, result.1) } by {
    if self is :short_text(columns) {
      longest_are_repeats(columns.text, columns.order, result.0, result.1)
    }

    if self is :long_text(columns) {
      longest_are_repeats(columns.text, columns.order, result.0, result.1)
    }
  }

  match self {
    :short_text(columns) => longest.find(columns.common_prefixes, columns.text, columns.order)
    :long_text(columns) => longest.find(columns.common_prefixes, columns.text, columns.order)
  }
}

// Whether a repeat's slots are those of just its occurrences.
pub spec fn Tables.has_slots_of(self, repeat: MaximalRepeat, layout: Layout) -> Bool {
  slots = slots_of_repeat(repeat)
  slots.start + repeat.occurrence_count == slots.end <= @text().size
    and every other in 0..@text().size {
      slots.has(@slot_for(other))
        == (shared(@text(), first_position(repeat, layout), other) >= repeat.length)
    }
}

pub spec fn Tables.lists(self, repeats: [MaximalRepeat], layout: Layout, wanted: Wanted) -> Bool {
  are_listed(repeats, @text(), layout, wanted)
    and every repeat in repeats { @has_slots_of(repeat, layout) }
}

// Whether a repeat has this text's fingerprint.
pub spec fn Tables.owns(self, repeat: MaximalRepeat) -> Bool { is_from(repeat, @fingerprint()) }

pub fn Tables.maximal_repeats(self, layout: Layout, wanted: Wanted) -> List<MaximalRepeat> {
  claim every repeat in result { @owns(repeat) }
  claim if @is_sorted_for(layout) { @lists(result, layout, wanted) }

  match self {
    :short_text(columns) => columns.maximal_repeats(layout, wanted)
    :long_text(columns) => columns.maximal_repeats(layout, wanted)
  }
}

fn Columns.maximal_repeats(self, layout: Layout, wanted: Wanted) -> List<MaximalRepeat> {
  maximal.list(@text, @order, @common_prefixes, layout, wanted, @fingerprint)
}

pub fn Tables.locate_repeat(self, repeat: MaximalRepeat, layout: Layout) -> List<Occurrence> {
  claim @owns(repeat)
  claim if @is_sorted_for(layout) { @are_places_of(slots_of_repeat(repeat), layout, result) }

  @occurrences(repeat.slots_in(@fingerprint()), layout)
}
