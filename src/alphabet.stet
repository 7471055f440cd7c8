// Turns the user's symbols into codes.

import ./codes { first_symbol_code }
import ./few_symbols { FewSymbols }
import ./packed_text { PackedText }
import ./ranking
import ./symbol_tree { SymbolTree }

// The different symbols of some sequences, in order. Symbols that tie share one code.
pub type Alphabet<Symbol> = few(FewSymbols<Symbol>) | many(SymbolTree<Symbol>)

// Returns the sequences' alphabet, and their text.
pub fn rank_symbols<Symbol: Copy>(
  sequences: [List<Symbol>],
  max_short_size: u32,
  before: fn(Symbol, Symbol) -> Bool,
) -> (Alphabet<Symbol>, PackedText) {
  size = sequences.sum(sequence => sequence.size + 1)
  if few_symbols.rank(sequences, size, before) is some((few, codes)) {
    text = PackedText.of(codes, few.last_code + 1)
    return (:few(few), text)
  }

  if size > max_short_size {
    var ids = List<Size>()
    ids.reserve_exact(size)
    (tree, codes) = ranking.rank(sequences, before, id => ids.push(id))
    text = PackedText.of_ids(ids, codes, first_symbol_code + tree.size())
    return (:many(tree), text)
  }

  var ids = List<u32>()
  ids.reserve_exact(size)
  (tree, codes) = ranking.rank(sequences, before, id => ids.push(u32(id)))
  text = PackedText.of_ids(ids, codes, first_symbol_code + tree.size())
  (:many(tree), text)
}
