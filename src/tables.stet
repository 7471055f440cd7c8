// The index's long lists of codes and positions, at whichever width they need. This file builds
// them, and each kind of query has a part in tables/.

part proofs/tables, tables/finding, tables/locating, tables/repeats

import ./alphabet { Alphabet, rank_symbols }
import ./anchors { Anchor, Matches, Starts, is_anchored }
import ./cell { Cell }
import ./common_prefixes { CommonPrefixes }
import ./guide { Guide }
import ./induced_sort { sort_suffixes }
import ./intervals { Wanted }
import ./layout { Layout, Occurrence, places_compare }
import ./longest { longest_are_repeats }
import ./lookup
import ./maximal { MaximalRepeat, are_listed, first_position, is_from, slots_of_repeat }
import ./packed_text { PackedText }
import ./ranking { check_strict }
import ./search { Slots }
import ./suffix_order {
  agree, is_sorted, shared, slot_has_suffix, slot_of, slots_compare, stays_inside, suffix_has_slot,
}
import ./symbol_order { is_ranked, spellings_agree, spells }

type Columns<Position: Cell> {
  text: PackedText,

  // The suffix array: where each suffix starts, from the smallest suffix to the largest.
  order: List<Position>,
  common_prefixes: CommonPrefixes<Position>,
  guide: Guide<Position>,

  // The text's fingerprint, which marks the repeats that are listed from it.
  fingerprint: u64,
}
  claim @guide.fits(@text, @order)
  claim if is_sorted(@text, @order) { @common_prefixes.fits(@text, @order) }

// The columns are kept in the narrowest numbers that will hold them.
pub type Tables = short_text(Columns<u32>) | long_text(Columns<Size>)

// Ranks the sequences' symbols, and sorts their suffixes. A text of more than max_short_size codes
// gets 64-bit numbers. Tests lower that size, to reach the case without billions of symbols.
pub fn build<Symbol: Copy>(
  sequences: [List<Symbol>],
  before: fn(Symbol, Symbol) -> Bool,
  max_short_size: u32 = u32.max_value(),
) -> (Alphabet<Symbol>, Tables) {
  (alphabet, text) = rank_symbols(sequences, max_short_size, before)
  (alphabet, Tables.new(text, max_short_size))
}

fn Tables.new(take text: PackedText, max_short_size: u32) -> Tables {
  if text.size > max_short_size {
    :long_text(Columns.new(text))
  } else {
    :short_text(Columns.new(text))
  }
}

fn Columns.new(take text: PackedText) -> Columns<Position> {
  order = sort_suffixes<Position>(text)
  common_prefixes = CommonPrefixes.new(text, order)
  guide = Guide.new(text, order)
  fingerprint = text.fingerprint()
  Columns { text, order, common_prefixes, guide, fingerprint }
}

pub spec fn Tables.text(self) -> PackedText {
  match self {
    :short_text(columns) => columns.text
    :long_text(columns) => columns.text
  }
}

pub spec fn Tables.has_sorted_suffixes(self) -> Bool {
  match self {
    :short_text(columns) => is_sorted(columns.text, columns.order)
    :long_text(columns) => is_sorted(columns.text, columns.order)
  }
}

// Whether the suffixes are sorted, and the layout is that of a text of this size.
pub spec fn Tables.is_sorted_for(self, layout: Layout) -> Bool {
  match self {
    :short_text(columns) => columns.is_sorted_for(layout)
    :long_text(columns) => columns.is_sorted_for(layout)
  }
}

spec fn Columns.is_sorted_for(self, layout: Layout) -> Bool {
  is_sorted(@text, @order) and layout.size == @text.size
}

// The slot of the suffix that starts at a position.
pub spec fn Tables.slot_for(self, position: Int) -> Int {
  match self {
    :short_text(columns) => slot_of(columns.order, position)
    :long_text(columns) => slot_of(columns.order, position)
  }
}
