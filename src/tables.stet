// The part of the index that deals only in codes and positions, whatever the symbols were.

import ./alphabet { Alphabet, rank_symbols }
import ./cell { Cell, prefetch_distance }
import ./common_prefixes { sort_and_measure }
import ./search

type Columns<Code: Cell, Position: Cell> {
  text: List<Code>,

  // The suffix array: where each suffix starts, from the smallest suffix to the largest.
  order: List<Position>,

  // For each position, the length of the prefix that its suffix shares with the one before it in
  // the order.
  shared: List<Position>,
}

// The columns are kept in the narrowest numbers that will hold them.
pub type Tables =
  | few_codes(Columns<u8, u32>)
  | many_codes(Columns<u32, u32>)
  | long_text(Columns<Size, Size>)

// Ranks the sequences' symbols, and sorts their suffixes. A text of more than max_short_size codes
// gets 64-bit numbers. Tests lower that size, to reach the case without billions of symbols.
pub fn build<Symbol: Copy>(
  sequences: [List<Symbol>],
  before: fn(Symbol, Symbol) -> Bool,
  max_short_size: u32 = u32.max_value(),
) -> (Alphabet<Symbol>, Tables) {
  size = sequences.sum(sequence => sequence.size + 1)
  if size > max_short_size {
    var ids = List<Size>()
    ids.reserve(size)
    (alphabet, codes) = rank_symbols(sequences, before, id => ids.push(id))
    text = to_text<Size, Size>(ids, codes)
    tables = Tables.long_text(Columns.new(text, alphabet.code_count()))
    return (alphabet, tables)
  }

  var ids = List<u32>()
  ids.reserve(size)
  (alphabet, codes) = rank_symbols(sequences, before, id => ids.push(u32(id)))
  code_count = alphabet.code_count()
  tables: Tables = if code_count <= 256 {
    :few_codes(Columns.new(to_text<u32, u8>(ids, codes), code_count))
  } else {
    :many_codes(Columns.new(to_text<u32, u32>(ids, codes), code_count))
  }

  (alphabet, tables)
}

// This takes its lists so that they're freed before the other columns are allocated.
fn to_text<Id: Cell, Code: Cell>(take ids: List<Id>, take codes: List<Int>) -> List<Code> {
  ids.map(id => Code.from_int(codes[id.to_int()]))
}

fn Columns.new(take text: List<Code>, code_count: Size) -> Columns<Code, Position> {
  (order, shared) = sort_and_measure<Code, Position>(text, code_count)
  Columns { text, order, shared }
}

// Returns how many suffixes start with these codes.
pub fn Tables.count(self, fragment: [Int]) -> Size {
  match self {
    :few_codes(columns) => columns.count(fragment)
    :many_codes(columns) => columns.count(fragment)
    :long_text(columns) => columns.count(fragment)
  }
}

fn Columns.count(self, fragment: [Int]) -> Size {
  (start, end) = search.matching_slots(@text, @order, fragment)
  end - start
}

// Returns where the suffixes that start with these codes are in the text, in ascending order.
pub fn Tables.locate(self, fragment: [Int]) -> List<Size> {
  match self {
    :few_codes(columns) => columns.locate(fragment)
    :many_codes(columns) => columns.locate(fragment)
    :long_text(columns) => columns.locate(fragment)
  }
}

fn Columns.locate(self, fragment: [Int]) -> List<Size> {
  (start, end) = search.matching_slots(@text, @order, fragment)
  ascending(@order[start..end])
}

fn ascending<Position: Cell>(suffixes: [Position]) -> List<Size> {
  var positions = suffixes.map(suffix => suffix.to_int())
  positions.sort_by_int(position => position)  // A radix sort keeps the cost linear.
  positions
}

// Returns the length of the longest repeats, and a list of positions for each of them. Each list is
// ascending, and the lists are ordered by their first positions.
pub fn Tables.longest_repeats(self) -> (Size, List<List<Size>>) {
  match self {
    :few_codes(columns) => columns.longest_repeats()
    :many_codes(columns) => columns.longest_repeats()
    :long_text(columns) => columns.longest_repeats()
  }
}

fn Columns.longest_repeats(self) -> (Size, List<List<Size>>) {
  longest = @shared.max() else return (0, [])
  if longest.to_int() == 0 { return (0, []) }

  // A repeat is a run of two or more slots, each sharing that length with the one before it.
  var repeats = List<List<Size>>(), run_start = 0
  for slot in 1..=@order.size {
    if @order.get(slot + prefetch_distance) is some(ahead) { @shared.prefetch(ahead.to_int()) }
    if slot < @order.size and @shared[@order[slot].to_int()] == longest { continue }
    if slot - run_start > 1 { repeats.push(ascending(@order[run_start..slot])) }
    run_start = slot
  }

  repeats.sort_by_int(positions => positions[0])
  (longest.to_int(), repeats)
}
