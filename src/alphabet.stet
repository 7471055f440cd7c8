// Turns the user's symbols into codes.

import ./codes { KeyRange, first_symbol_code, separator, unknown }
import ./few_symbols { FewSymbols, row_size }
import ./packed_text { PackedText, bits_for, window_bits }
import ./ranking
import ./symbol_tree { SymbolTree }

// The different symbols of some sequences, in order. Symbols that tie share one code.
pub type Alphabet<Symbol> = few(FewSymbols<Symbol>) | many(SymbolTree<Symbol>)

// Returns the sequences' alphabet, and their text.
pub fn rank_symbols<Symbol: Copy>(
  sequences: [List<Symbol>],
  max_short_size: u32,
  before: fn(Symbol, Symbol) -> Bool,
) -> (Alphabet<Symbol>, PackedText) {
  size = sequences.sum(sequence => sequence.size + 1)
  if few_symbols.rank(sequences, size, before) is some((few, codes)) {
    text = PackedText.of(codes, few.last_code + 1)
    return (:few(few), text)
  }

  if size > max_short_size {
    var ids = List<Size>()
    ids.reserve_exact(size)
    (tree, codes) = ranking.rank(sequences, before, id => ids.push(id))
    text = PackedText.filled_by(size, first_symbol_code + tree.size(), at => codes[ids[at]])
    return (:many(tree), text)
  }

  var ids = List<u32>()
  ids.reserve_exact(size)
  (tree, codes) = ranking.rank(sequences, before, id => ids.push(u32(id)))
  text = PackedText.filled_by(size, first_symbol_code + tree.size(), at => codes[ids[at]])
  (:many(tree), text)
}

// How many codes there are, including the separator.
pub fn Alphabet.code_count(self) -> Size {
  match self {
    :few(few) => few.last_code + 1
    :many(tree) => first_symbol_code + tree.size()
  }
}

// Returns the key for as many of the first symbols as it can take at once, or none if one of those
// has no code. No symbol has the separator's code, so a match can't run past a sequence's end.
pub fn Alphabet.encode(self, symbols: [Symbol], before: fn(Symbol, Symbol) -> Bool) -> KeyRange? {
  match self {
    :few(few) => {
      first = symbols.first_items(min(row_size, window_bits / bits_for(few.last_code + 1)))
      key = try few.key(first, before)
      KeyRange { size: first.size, low: key, high: key }
    }
    :many(tree) => {
      bits = bits_for(@code_count())
      first = symbols.first_items(window_bits / bits)
      var key = 0
      for symbol in first {
        code = tree.find(symbol, before)
        if code == unknown { return none }
        key = (key << bits) + code
      }

      KeyRange { size: first.size, low: key, high: key }
    }
  }
}

// Returns a range that has the key that `encode` would give, if it gives one. This stops after
// learning about `effort` bits. A text has only so many suffixes to tell apart, and the last steps
// to a rare symbol's code are the slow ones.
pub fn estimate<Symbol>(
  tree: SymbolTree<Symbol>,
  symbols: [Symbol],
  effort: Int,
  before: fn(Symbol, Symbol) -> Bool,
) -> KeyRange {
  bits = bits_for(first_symbol_code + tree.size())
  var low = 0, high = 0, effort_left = effort
  first = symbols.first_items(window_bits / bits)
  for symbol in first {
    floors = tree.floor_range(symbol, edit effort_left, before)
    low = (low << bits) + floors.low
    high = (high << bits) + floors.high
  }

  KeyRange { size: first.size, low, high }
}

// Whether the fragment occurs at this position. Checking a code takes two comparisons, which is far
// fewer than finding one.
pub fn occurs_at<Symbol>(
  tree: SymbolTree<Symbol>,
  text: PackedText,
  position: Size,
  fragment: [Symbol],
  before: fn(Symbol, Symbol) -> Bool,
) -> Bool {
  if position + fragment.size >= text.size { return false }
  for at in position..position + fragment.size { tree.prefetch(text.code(at)) }
  for at, symbol in fragment {
    code = text.code(position + at)
    if code == separator { return false }
    if before(symbol, tree.symbol(code)) or before(tree.symbol(code), symbol) { return false }
  }

  true
}
