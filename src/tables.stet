// The part of the index that deals only in codes and positions, whatever the symbols were.

import ./alphabet { Alphabet, rank_symbols }
import ./cell { Cell, prefetch_distance }
import ./common_prefixes { sort_and_measure }
import ./packed_text { PackedText }
import ./ranking { check_strict }
import ./search { Slots, narrow, no_slots }

type Columns<Position: Cell> {
  text: PackedText,

  // The suffix array: where each suffix starts, from the smallest suffix to the largest.
  order: List<Position>,

  // For each position, the length of the prefix that its suffix shares with the one before it in
  // the order.
  shared: List<Position>,
}

// The columns are kept in the narrowest numbers that will hold them.
pub type Tables = short_text(Columns<u32>) | long_text(Columns<Size>)

// Ranks the sequences' symbols, and sorts their suffixes. A text of more than max_short_size codes
// gets 64-bit numbers. Tests lower that size, to reach the case without billions of symbols.
pub fn build<Symbol: Copy>(
  sequences: [List<Symbol>],
  before: fn(Symbol, Symbol) -> Bool,
  max_short_size: u32 = u32.max_value(),
) -> (Alphabet<Symbol>, Tables) {
  size = sequences.sum(sequence => sequence.size + 1)
  if size > max_short_size {
    var ids = List<Size>()
    ids.reserve(size)
    (alphabet, codes) = rank_symbols(sequences, before, id => ids.push(id))
    text = to_text<Size, Size>(ids, codes)
    tables = Tables.long_text(columns_of(text, alphabet.code_count()))
    return (alphabet, tables)
  }

  var ids = List<u32>()
  ids.reserve(size)
  (alphabet, codes) = rank_symbols(sequences, before, id => ids.push(u32(id)))
  code_count = alphabet.code_count()
  tables: Tables = if code_count <= 256 {
    :short_text(columns_of(to_text<u32, u8>(ids, codes), code_count))
  } else {
    :short_text(columns_of(to_text<u32, u32>(ids, codes), code_count))
  }

  (alphabet, tables)
}

// This takes its lists so that they're freed before the other columns are allocated.
fn to_text<Id: Cell, Code: Cell>(take ids: List<Id>, take codes: List<Int>) -> List<Code> {
  ids.map(id => Code.from_int(codes[id.to_int()]))
}

fn columns_of<Code: Cell, Position: Cell>(text: [Code], code_count: Size) -> Columns<Position> {
  (order, shared) = sort_and_measure<Code, Position>(text, code_count)
  Columns { text: PackedText.of(text, code_count), order, shared }
}

// Returns the slots whose suffixes start with the fragment.
pub fn Tables.find<Symbol>(
  self,
  alphabet: Alphabet<Symbol>,
  fragment: [Symbol],
  before: fn(Symbol, Symbol) -> Bool,
) -> Slots {
  slots = match self {
    :short_text(columns) => columns.find(alphabet, fragment, before)
    :long_text(columns) => columns.find(alphabet, fragment, before)
  }

  if slots.size() == 0 and fragment.first() is some(symbol) { check_strict(symbol, before) }
  slots
}

// With this few suffixes left, it's quicker to check each than to look up any more symbols.
const few_suffixes = 8

fn Columns.find<Position: Cell, Symbol>(
  self,
  alphabet: Alphabet<Symbol>,
  fragment: [Symbol],
  before: fn(Symbol, Symbol) -> Bool,
) -> Slots {
  var slots = Slots { start: 0, end: @order.size }, depth = 0
  if fragment.is_empty() { return slots }
  effort = u64(@order.size).bit_width()
  slots = narrow(@text, @order, slots, 0, alphabet.estimate(fragment, effort, before))
  while slots.size() > few_suffixes {
    keys = alphabet.encode(fragment[depth..], before) else return no_slots
    slots = narrow(@text, @order, slots, depth, keys)
    depth += keys.size
    if depth == fragment.size { return slots }
  }

  rest = fragment[depth..]
  for start in slots.start..slots.end {
    position = @order[start].to_int() + depth
    if not alphabet.occurs_at(@text, position, rest, before) { continue }
    var end = start + 1
    while end < slots.end and @text.is_same(position, @order[end].to_int() + depth, rest.size) {
      end += 1
    }

    return Slots { start, end }
  }

  no_slots
}

// Returns where the suffixes in these slots start, in ascending order.
pub fn Tables.positions(self, slots: Slots) -> List<Size> {
  match self {
    :short_text(columns) => ascending(columns.order[slots.start..slots.end])
    :long_text(columns) => ascending(columns.order[slots.start..slots.end])
  }
}

fn ascending<Position: Cell>(suffixes: [Position]) -> List<Size> {
  var positions = suffixes.map(suffix => suffix.to_int())
  positions.sort_by_int(position => position)  // A radix sort keeps the cost linear.
  positions
}

// Returns the length of the longest repeats, and a list of positions for each of them. Each list is
// ascending, and the lists are ordered by their first positions.
pub fn Tables.longest_repeats(self) -> (Size, List<List<Size>>) {
  match self {
    :short_text(columns) => columns.longest_repeats()
    :long_text(columns) => columns.longest_repeats()
  }
}

fn Columns.longest_repeats(self) -> (Size, List<List<Size>>) {
  longest = @shared.max() else return (0, [])
  if longest.to_int() == 0 { return (0, []) }

  // A repeat is a run of two or more slots, each sharing that length with the one before it.
  var repeats = List<List<Size>>(), run_start = 0
  for slot in 1..=@order.size {
    if @order.get(slot + prefetch_distance) is some(ahead) { @shared.prefetch(ahead.to_int()) }
    if slot < @order.size and @shared[@order[slot].to_int()] == longest { continue }
    if slot - run_start > 1 { repeats.push(ascending(@order[run_start..slot])) }
    run_start = slot
  }

  repeats.sort_by_int(positions => positions[0])
  (longest.to_int(), repeats)
}
