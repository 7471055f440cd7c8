// Turns the user's symbols into codes.

import ./codes { KeyRange, first_symbol_code, separator, unknown }
import ./packed_text { CodeBits, PackedText, bits_for, window_bits }
import ./ranking
import ./symbol_tree { SymbolTree }

// The different symbols of some sequences, in order. Symbols that tie share one entry.
pub type Alphabet<Symbol> { tree: SymbolTree<Symbol> }

// How many codes there are, including the separator.
pub fn Alphabet.code_count(self) -> Size { first_symbol_code + @tree.size() }

fn Alphabet.code_bits(self) -> CodeBits { bits_for(@code_count()) }

// Returns the key for as many of the first symbols as fit in one, or none if one of those has no
// code. No symbol has the separator's code, so nothing that matches a key runs past a sequence's
// end.
pub fn Alphabet.encode(self, symbols: [Symbol], before: fn(Symbol, Symbol) -> Bool) -> KeyRange? {
  var key = 0
  first = symbols.first_items(window_bits / @code_bits())
  for symbol in first {
    code = @tree.find(symbol, before)
    if code == unknown { return none }
    key = (key << @code_bits()) + code
  }

  KeyRange { size: first.size, low: key, high: key }
}

// Returns a range that has the key that `encode` would give, if it gives one. This stops after
// learning about `effort` bits. A text has only so many suffixes to tell apart, and the last steps
// to a rare symbol's code are the slow ones.
pub fn Alphabet.estimate(
  self,
  symbols: [Symbol],
  effort: Int,
  before: fn(Symbol, Symbol) -> Bool,
) -> KeyRange {
  var low = 0, high = 0, effort_left = effort
  first = symbols.first_items(window_bits / @code_bits())
  for symbol in first {
    floors = @tree.floor_range(symbol, edit effort_left, before)
    low = (low << @code_bits()) + floors.low
    high = (high << @code_bits()) + floors.high
  }

  KeyRange { size: first.size, low, high }
}

// Whether the fragment occurs at this position. Checking a code takes two comparisons, which is far
// fewer than finding one.
pub fn Alphabet.occurs_at(
  self,
  text: PackedText,
  position: Size,
  fragment: [Symbol],
  before: fn(Symbol, Symbol) -> Bool,
) -> Bool {
  if position + fragment.size >= text.size { return false }
  for at in position..position + fragment.size { @tree.prefetch(text.code(at)) }
  for at, symbol in fragment {
    code = text.code(position + at)
    if code == separator { return false }
    if before(symbol, @tree.symbol(code)) or before(@tree.symbol(code), symbol) { return false }
  }

  true
}

// Returns the sequences' alphabet, and the code for each id that `emit` was given.
pub fn rank_symbols<Symbol: Copy>(
  sequences: [List<Symbol>],
  before: fn(Symbol, Symbol) -> Bool,
  emit: fn(Int),
) -> (Alphabet<Symbol>, List<Int>) {
  (tree, codes) = ranking.rank(sequences, before, emit)
  (Alphabet { tree }, codes)
}
