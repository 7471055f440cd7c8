// The index's long lists of codes and positions, at whichever width they need.

import ./alphabet { Alphabet, rank_symbols }
import ./cell { Cell }
import ./common_prefixes { CommonPrefixes }
import ./guide { Guide }
import ./induced_sort { sort_suffixes }
import ./layout { Layout, Occurrence }
import ./lookup
import ./packed_text { PackedText }
import ./ranking { check_strict }
import ./search { Slots }

type Columns<Position: Cell> {
  text: PackedText,

  // The suffix array: where each suffix starts, from the smallest suffix to the largest.
  order: List<Position>,
  common_prefixes: CommonPrefixes<Position>,
  guide: Guide<Position>,
}

// The columns are kept in the narrowest numbers that will hold them.
pub type Tables = short_text(Columns<u32>) | long_text(Columns<Size>)

// Ranks the sequences' symbols, and sorts their suffixes. A text of more than max_short_size codes
// gets 64-bit numbers. Tests lower that size, to reach the case without billions of symbols.
pub fn build<Symbol: Copy>(
  sequences: [List<Symbol>],
  before: fn(Symbol, Symbol) -> Bool,
  max_short_size: u32 = u32.max_value(),
) -> (Alphabet<Symbol>, Tables) {
  (alphabet, text) = rank_symbols(sequences, max_short_size, before)
  (alphabet, Tables.new(text, max_short_size))
}

fn Tables.new(take text: PackedText, max_short_size: u32) -> Tables {
  if text.size > max_short_size {
    :long_text(Columns.new(text))
  } else {
    :short_text(Columns.new(text))
  }
}

fn Columns.new(take text: PackedText) -> Columns<Position> {
  order = sort_suffixes<Position>(text)
  common_prefixes = CommonPrefixes.new(text, order)
  guide = Guide.new(text, order)
  Columns { text, order, common_prefixes, guide }
}

// Returns the slots whose suffixes start with the fragment.
pub fn Tables.find<Symbol>(
  self,
  alphabet: Alphabet<Symbol>,
  fragment: [Symbol],
  before: fn(Symbol, Symbol) -> Bool,
) -> Slots {
  slots = match self {
    :short_text(columns) => columns.find(alphabet, fragment, before)
    :long_text(columns) => columns.find(alphabet, fragment, before)
  }

  if slots.size() == 0 and fragment.first() is some(symbol) { check_strict(symbol, before) }
  slots
}

fn Columns.find<Position: Cell, Symbol>(
  self,
  alphabet: Alphabet<Symbol>,
  fragment: [Symbol],
  before: fn(Symbol, Symbol) -> Bool,
) -> Slots {
  match alphabet {
    :few(few) => lookup.with_few_symbols(few, @text, @order, @guide, fragment, before)
    :many(tree) => lookup.with_many_symbols(tree, @text, @order, @guide, fragment, before)
  }
}

// Returns where the suffixes in these slots start, in the text's order.
pub fn Tables.occurrences(self, slots: Slots, layout: Layout) -> List<Occurrence> {
  match self {
    :short_text(columns) => occurrences_of(columns.order[slots.start..slots.end], layout)
    :long_text(columns) => occurrences_of(columns.order[slots.start..slots.end], layout)
  }
}

fn occurrences_of<Position: Cell>(suffixes: [Position], layout: Layout) -> List<Occurrence> {
  if suffixes is [only] { return [layout.occurrence_at(only.to_int())] }
  var positions = suffixes.list()
  Position.sort_all(edit positions)
  positions.map(position => layout.occurrence_at(position.to_int()))
}

// Returns the length of the longest repeats, and the slots for each of them.
pub fn Tables.longest_repeats(self) -> (Size, List<Slots>) {
  match self {
    :short_text(columns) => columns.common_prefixes.longest(columns.text, columns.order)
    :long_text(columns) => columns.common_prefixes.longest(columns.text, columns.order)
  }
}
