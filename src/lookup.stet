// Finds the suffixes that start with a fragment of the user's symbols. Symbols are turned into
// codes a key at a time, and only until the answer is known.

import ./cell { Cell }
import ./codes { KeyRange, separator, unknown }
import ./few_symbols { FewSymbols, row_size }
import ./guide { Guide }
import ./packed_text { PackedText }
import ./search { Slots, narrow, no_slots }
import ./symbol_tree { SymbolTree }

pub fn with_few_symbols<Position: Cell, Symbol>(
  few: FewSymbols<Symbol>,
  text: PackedText,
  order: [Position],
  guide: Guide<Position>,
  fragment: [Symbol],
  before: fn(Symbol, Symbol) -> Bool,
) -> Slots {
  size = min(min(row_size, text.window_size), fragment.size)
  var slots = Slots { start: 0, end: order.size }, matched = 0
  while matched < fragment.size and slots.size() > 0 {
    // The last key overlaps the one before it, since a whole row is quicker to encode than a part.
    depth = min(matched, fragment.size - size)
    key = few.key(fragment[depth..depth + size], before) else return no_slots
    keys = KeyRange { size, low: key, high: key }
    if matched == 0 { slots = guide.slots(text, order, keys) }
    slots = narrow(text, order, slots, depth, keys)
    matched = depth + size
  }

  slots
}

// With this few suffixes left, it's quicker to check each than to look up any more symbols.
const few_suffixes = 8

// This narrows the slots by the symbols' floors, which are their codes if they have any. Whether
// they do is only checked at the end, against a suffix that's left.
pub fn with_many_symbols<Position: Cell, Symbol>(
  tree: SymbolTree<Symbol>,
  text: PackedText,
  order: [Position],
  guide: Guide<Position>,
  fragment: [Symbol],
  before: fn(Symbol, Symbol) -> Bool,
) -> Slots {
  var slots = Slots { start: 0, end: order.size }, depth = 0
  while depth < fragment.size and slots.size() > few_suffixes {
    (keys, exact_count) =
      estimate(tree, text, fragment[depth..], slots.size(), before) else return no_slots
    if depth == 0 { slots = guide.slots(text, order, keys) }
    slots = narrow(text, order, slots, depth, keys)
    depth += exact_count
  }

  for start in slots.start..slots.end {
    position = order[start].to_int()
    is_match = occurs_at(tree, text, position, fragment, before)
    if depth == fragment.size {
      return if is_match { slots } else { no_slots }
    }

    if not is_match { continue }
    var end = start + 1
    while end < slots.end and text.is_same(position, order[end].to_int(), fragment.size) {
      end += 1
    }

    return Slots { start, end }
  }

  no_slots
}

// Returns a range that has the key of the first symbols' floors, and how many of those floors are
// known exactly, which is at least one. Returns none if it sees that a symbol has no code.
//
// The last steps to a rare symbol's floor are the slow ones, so this stops once it has learned
// about enough to tell suffix_count suffixes apart.
fn estimate<Symbol>(
  tree: SymbolTree<Symbol>,
  text: PackedText,
  symbols: [Symbol],
  suffix_count: Size,
  before: fn(Symbol, Symbol) -> Bool,
) -> (KeyRange, Size)? {
  var keys = KeyRange { size: 0, low: 0, high: 0 }, halvings = 0
  enough = u64(suffix_count).bit_width()
  for at, symbol in symbols.first_items(text.window_size) {
    limit = if at == 0 { Int.max_value() } else { enough }
    floors = tree.floor_range(symbol, limit, edit halvings, before)
    if floors.high == unknown { return none }
    known = keys.low << text.code_bits
    keys = KeyRange { size: at + 1, low: known + floors.low, high: known + floors.high }
    if floors.low < floors.high { return (keys, at) }
    if halvings >= enough { break }
  }

  (keys, keys.size)
}

// Whether the fragment occurs at this position. Checking a code takes two comparisons, which is far
// fewer than finding one.
fn occurs_at<Symbol>(
  tree: SymbolTree<Symbol>,
  text: PackedText,
  position: Size,
  fragment: [Symbol],
  before: fn(Symbol, Symbol) -> Bool,
) -> Bool {
  if position + fragment.size >= text.size { return false }
  for at in position..position + fragment.size { tree.prefetch(text.code(at)) }
  for at, symbol in fragment {
    code = text.code(position + at)
    if code == separator { return false }
    if before(symbol, tree.symbol(code)) or before(tree.symbol(code), symbol) { return false }
  }

  true
}
