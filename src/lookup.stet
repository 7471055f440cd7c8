// Finds the suffixes that start with a fragment of the user's symbols. Symbols are turned into
// codes a key at a time, and only until the answer is known.

part proofs/lookup

import ./cell { Cell }
import ./codes { KeyRange, all_fit, codes_in, digits_compare, key_of, separator, unknown }
import ./few_symbols { FewSymbols, row_size }
import ./guide { Guide }
import ./packed_text { PackedText, key_grows, key_has_codes }
import ./search { Slots, is_shared, narrow, no_slots, sorted_is_in_order }
import ./suffix_order {
  agree, agreements_join, is_sorted, middle_agrees, same_keys_agree, stays_inside,
}
import ./symbol_order {
  floor_divides, floor_of, has_code, is_code_of, is_ranked, spellings_agree, spells,
}
import ./symbol_tree { SymbolTree }

// Whether none of these suffixes comes to a separator within `length` codes.
pub spec fn slots_stay_inside<Position: Cell>(
  text: PackedText,
  order: [Position],
  slots: Slots,
  length: Int,
) -> Bool {
  slots.end <= order.size
    and every slot in slots.start..slots.end { stays_inside(text, order[slot].to_int(), length) }
}

// Whether the suffixes are sorted, and the guide is theirs.
spec fn is_guided<Position: Cell>(
  text: PackedText,
  order: [Position],
  guide: Guide<Position>,
) -> Bool {
  is_sorted(text, order) and guide.fits(text, order)
}

// Whether these are all the slots whose suffixes start with the fragment, and no others.
pub spec fn are_matches<Position: Cell, Symbol>(
  alphabet: [Symbol],
  text: PackedText,
  order: [Position],
  slots: Slots,
  fragment: [Symbol],
  before: fn(Symbol, Symbol) -> Bool,
) -> Bool {
  every slot, suffix in order {
    slots.has(slot) == spells(alphabet, text, suffix.to_int(), fragment, before)
  }
}

pub fn with_few_symbols<Position: Cell, Symbol>(
  few: FewSymbols<Symbol>,
  text: PackedText,
  order: [Position],
  guide: Guide<Position>,
  fragment: [Symbol],
  before: fn(Symbol, Symbol) -> Bool,
) -> Slots {
  spec alphabet = few.symbols()
  spec can_search_few = is_guided(text, order, guide) and text.code_count == alphabet.size + 1
  claim if can_search_few { slots_stay_inside(text, order, result, fragment.size) }
  claim if can_search_few and is_ranked(alphabet, before) {
    are_matches(alphabet, text, order, result, fragment, before)
  }

  size = min(min(row_size, text.window_size), fragment.size)
  var slots = Slots { start: 0, end: order.size }, matched = 0
  while matched < fragment.size and slots.size() > 0 {
    invariant matched == 0 or size <= matched <= fragment.size
    invariant if can_search_few { have_one_start(text, order, slots, matched) }
    invariant if can_search_few and is_ranked(alphabet, before) {
      every slot, suffix in order {
        slots.has(slot) == starts_as(alphabet, text, suffix.to_int(), fragment, matched, before)
      }
    }

    // The last key overlaps the one before it, since a whole row is quicker to encode than a part.
    depth = min(matched, fragment.size - size)
    key = few.key(fragment[depth..depth + size], before) else {
      prove every at in depth..depth + size {
        if is_ranked(alphabet, before) and not has_code(alphabet, fragment[at], before) {
          every suffix in order {
            not spells(alphabet, text, suffix.to_int(), fragment, before)
          }
        }
      } by {
        floor_divides(alphabet, fragment[at], before)
      }

      return no_slots
    }

    slots = refine(text, order, guide, slots, depth, KeyRange { size, low: key, high: key })
    spec codes = codes_in(key, size, few.code_bits())
    proof if can_search_few {
      prove few.code_bits() == text.code_bits
      key_lengthens_start(text, order, slots, depth, codes)
    }

    prove every slot, suffix in order {
      if can_search_few and is_ranked(alphabet, before) {
        slots.has(slot)
          == starts_as(alphabet, text, suffix.to_int(), fragment, depth + size, before)
      }
    } by {
      key_extends_start(alphabet, text, suffix.to_int(), fragment, depth, codes, before)
    }

    matched = depth + size
  }

  slots
}

// Keeps the slots whose suffixes have one of the keys after their first `depth` codes. The first
// step of a search starts from the guide instead.
inline fn refine<Position: Cell>(
  text: PackedText,
  order: [Position],
  guide: Guide<Position>,
  slots: Slots,
  depth: Size,
  keys: KeyRange,
) -> Slots {
  claim result.end <= order.size
  claim if is_guided(text, order, guide) and is_shared(text, order, slots, depth) {
    every slot, suffix in order {
      result.has(slot)
        == ((depth == 0 or slots.has(slot))
          and keys.has(text.key_at(suffix.to_int() + depth, keys.size)))
    }
  }

  start = if depth == 0 { guide.slots(text, order, keys) } else { slots }
  proof if is_guided(text, order, guide) and is_shared(text, order, slots, depth) {
    sorted_is_in_order(text, order, start, depth, keys.size)
  }

  narrow(text, order, start, depth, keys)
}

// With this few suffixes left, it's quicker to check each than to look up any more symbols.
const few_suffixes = 8

// This narrows the slots by the symbols' floors, which are their codes if they have any. Whether
// they do is only checked at the end, against a suffix that's left.
pub fn with_many_symbols<Position: Cell, Symbol>(
  tree: SymbolTree<Symbol>,
  text: PackedText,
  order: [Position],
  guide: Guide<Position>,
  fragment: [Symbol],
  before: fn(Symbol, Symbol) -> Bool,
) -> Slots {
  spec alphabet = tree.symbols
  spec floors = floors_of(alphabet, fragment, before)
  spec can_search_many = is_guided(text, order, guide)
    and text.code_count == alphabet.size + 1
    and text.ends_with_separator()
  claim if can_search_many { slots_stay_inside(text, order, result, fragment.size) }
  claim if can_search_many and is_ranked(alphabet, before) {
    are_matches(alphabet, text, order, result, fragment, before)
  }

  prove every suffix in order {
    if is_ranked(alphabet, before) and spells(alphabet, text, suffix.to_int(), fragment, before) {
      has_codes(text, suffix.to_int(), floors, floors.size) and not floors.has(unknown)
    }
  } by {
    match_has_floors(alphabet, text, suffix.to_int(), fragment, before)
  }

  var slots = Slots { start: 0, end: order.size }, depth = 0
  while depth < fragment.size and slots.size() > few_suffixes {
    invariant if can_search_many and is_ranked(alphabet, before) {
      every slot, suffix in order {
        if slots.has(slot) {
          has_codes(text, suffix.to_int(), floors, depth)
        } else {
          not has_codes(text, suffix.to_int(), floors, floors.size)
        }
      }
    }

    decreases fragment.size - depth

    prove floors_of(alphabet, fragment[depth..], before) == floors[depth..]
    (keys, exact_count) =
      estimate(tree, text, fragment[depth..], slots.size(), before) else return no_slots
    slots = refine(text, order, guide, slots, depth, keys)
    proof if can_search_many {
      range_lengthens_start(text, order, slots, depth, keys, exact_count)
    }

    prove every slot, suffix in order {
      if can_search_many and is_ranked(alphabet, before) {
        if slots.has(slot) {
          has_codes(text, suffix.to_int(), floors, depth + exact_count)
        } else {
          not has_codes(text, suffix.to_int(), floors, floors.size)
        }
      }
    } by {
      range_follows_codes(text, suffix.to_int(), floors, depth, keys, exact_count)
    }

    depth += exact_count
  }

  matches_among(tree, text, order, slots, depth, fragment, before)
}

// Returns those of the slots that match, given that they share their first `depth` codes.
inline fn matches_among<Position: Cell, Symbol>(
  tree: SymbolTree<Symbol>,
  text: PackedText,
  order: [Position],
  slots: Slots,
  depth: Size,
  fragment: [Symbol],
  before: fn(Symbol, Symbol) -> Bool,
) -> Slots {
  spec alphabet = tree.symbols
  spec is_ready =
    is_sorted(text, order) and text.ends_with_separator() and is_shared(text, order, slots, depth)
  claim if is_ready { slots_stay_inside(text, order, result, fragment.size) }
  claim if is_ready and is_ranked(alphabet, before) {
    every slot, suffix in order {
      result.has(slot)
        == (slots.has(slot) and spells(alphabet, text, suffix.to_int(), fragment, before))
    }
  }

  for start in slots.start..slots.end {
    invariant if is_ready {
      every slot in slots.start..start {
        not spells(alphabet, text, order[slot].to_int(), fragment, before)
      }
    }

    invariant depth != fragment.size or start == slots.start

    position = order[start].to_int()
    is_match = occurs_at(tree, text, position, fragment, before)
    prove every suffix in order {
      if is_ready and is_ranked(alphabet, before) and is_match {
        spells(alphabet, text, suffix.to_int(), fragment, before)
          == agree(text, position, suffix.to_int(), fragment.size)
      }
    } by {
      spellings_agree(alphabet, text, position, suffix.to_int(), fragment, before)
    }

    if depth == fragment.size {
      return if is_match { slots } else { no_slots }
    }

    if not is_match { continue }
    var end = start + 1
    while end < slots.end and text.is_same(position, order[end].to_int(), fragment.size) {
      invariant start < end <= slots.end

      end += 1
    }

    prove every slot in end..slots.end {
      if is_ready {
        not agree(text, position, order[slot].to_int(), fragment.size)
      }
    } by {
      middle_agrees(text, order, start, end, slot, fragment.size)
    }

    return Slots { start, end }
  }

  no_slots
}

// Returns a range that has the key of the first symbols' floors, and how many of those floors are
// known exactly, which is at least one. Returns none if it sees that a symbol has no code.
//
// The last steps to a rare symbol's floor are the slow ones, so this stops once it has learned
// about enough to tell suffix_count suffixes apart.
fn estimate<Symbol>(
  tree: SymbolTree<Symbol>,
  text: PackedText,
  symbols: [Symbol],
  suffix_count: Size,
  before: fn(Symbol, Symbol) -> Bool,
) -> (KeyRange, Size)? {
  spec floors = floors_of(tree.symbols, symbols, before)
  spec is_coded = text.code_count == tree.symbols.size + 1
  require not symbols.is_empty()
  claim if result is some((keys, count)) { 0 < count <= keys.size <= symbols.size }
  claim if is_coded and result is some((keys, count)) { fixes_codes(keys, count, text.code_bits) }
  claim if is_ranked(tree.symbols, before) {
    if result is some((keys, _)) {
      keys.has(key_of(floors[..keys.size], text.code_bits))
    } else {
      floors.has(unknown)
    }
  }

  var keys = KeyRange { size: 0, low: 0, high: 0 }, halvings = 0
  enough = u64(suffix_count).bit_width()
  for at, symbol in symbols.first_items(text.window_size) {
    invariant keys.size == at and keys.low == keys.high and (at > 0 or halvings == 0)
    invariant if is_ranked(tree.symbols, before) {
      keys.low == key_of(floors[..at], text.code_bits)
    }

    limit = if at == 0 { Int.max_value() } else { enough }
    range = tree.floor_range(symbol, limit, edit halvings, before)
    if range.high == unknown { return none }
    proof if is_coded {
      index_splits(keys.low, range.low, 1 << text.code_bits)
      index_splits(keys.low, range.high, 1 << text.code_bits)
    }

    known = keys.low << text.code_bits
    keys = KeyRange { size: at + 1, low: known + range.low, high: known + range.high }
    if range.low < range.high { return (keys, at) }
    if halvings >= enough { break }
  }

  (keys, keys.size)
}

// Whether the fragment occurs at this position. Checking a code takes two comparisons, which is far
// fewer than finding one.
fn occurs_at<Symbol>(
  tree: SymbolTree<Symbol>,
  text: PackedText,
  position: Size,
  fragment: [Symbol],
  before: fn(Symbol, Symbol) -> Bool,
) -> Bool {
  claim if result { stays_inside(text, position, fragment.size) }
  claim if position < text.size and text.ends_with_separator() {
    result == spells(tree.symbols, text, position, fragment, before)
  }

  if position + fragment.size >= text.size { return false }
  for at in position..position + fragment.size { tree.prefetch(text.code(at)) }
  for at, symbol in fragment {
    code = text.code(position + at)
    if code == separator { return false }
    if before(symbol, tree.symbol(code)) or before(tree.symbol(code), symbol) { return false }
  }

  true
}
