// Turns the user's symbols into codes.

import ./codes { first_symbol_code, separator, unknown }
import ./ranking { check_strict }
import ./symbol_tree { SymbolTree }

// The different symbols of some sequences, in order. Symbols that tie share one entry.
pub type Alphabet<Symbol> { tree: SymbolTree<Symbol> }

// How many codes there are, including the separator.
pub fn Alphabet.code_count(self) -> Size { first_symbol_code + @tree.size() }

// Returns a fragment's codes, or none if it has a symbol that the sequences don't.
pub fn Alphabet.encode(self, fragment: [Symbol], before: fn(Symbol, Symbol) -> Bool) -> List<Int>? {
  tested claim if result is some(codes) { codes.size == fragment.size and not codes.has(separator) }

  var codes = List<Int>()
  codes.reserve(fragment.size)
  for symbol in fragment {
    code = @tree.find(symbol, before)
    if code == unknown {
      check_strict(symbol, before)
      return none
    }

    codes.push(code)
  }

  codes
}

// Returns the sequences' alphabet, and the code for each id that `emit` was given.
pub fn rank_symbols<Symbol: Copy>(
  sequences: [List<Symbol>],
  before: fn(Symbol, Symbol) -> Bool,
  emit: fn(Int),
) -> (Alphabet<Symbol>, List<Int>) {
  (tree, codes) = ranking.rank(sequences, before, emit)
  (Alphabet { tree }, codes)
}
