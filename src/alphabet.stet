// Turns the user's symbols into codes.

import ./codes { first_symbol_code, separator }
import ./few_symbols { FewSymbols }
import ./ids { Ids }
import ./packed_text { PackedText }
import ./ranking
import ./symbol_order {
  is_ascending, is_consistent, joined, sequence_is_joined, spells, stands_for, start_of,
}
import ./symbol_tree { SymbolTree }

// The different symbols of some sequences, in order. Symbols that tie share one code.
pub type Alphabet<Symbol> = few(FewSymbols<Symbol>) | many(SymbolTree<Symbol>)

pub spec fn Alphabet.symbols(self) -> [Symbol] {
  match self {
    :few(few) => few.symbols()
    :many(tree) => tree.symbols
  }
}

// Whether the alphabet is in order, and the text has each sequence's codes and then a separator.
pub spec fn is_text_of<Symbol>(
  alphabet: [Symbol],
  text: PackedText,
  sequences: [List<Symbol>],
  before: fn(Symbol, Symbol) -> Bool,
) -> Bool {
  is_ascending(alphabet, before)
    and text.code_count == first_symbol_code + alphabet.size
    and text.size == start_of(sequences, sequences.size)
    and every number, sequence in sequences {
      spells(alphabet, text, start_of(sequences, number), sequence, before)
        and text.code_at(start_of(sequences, number) + sequence.size) == separator
    }
}

// Returns the sequences' alphabet, and their text.
pub fn rank_symbols<Symbol: Copy>(
  sequences: [List<Symbol>],
  max_short_size: u32,
  before: fn(Symbol, Symbol) -> Bool,
) -> (Alphabet<Symbol>, PackedText) {
  claim if is_consistent(before) { is_text_of(result.0.symbols(), result.1, sequences, before) }

  if few_symbols.rank(sequences, before) is some((few, codes)) {
    text = PackedText.of(codes, few.last_code + 1)
    proof if is_consistent(before) {
      joined_text_has_sequences(few.symbols(), text, sequences, before)
    }

    return (:few(few), text)
  }

  var ids = Ids.new(sequences.sum(sequence => sequence.size + 1), max_short_size)
  (tree, codes) = ranking.rank(sequences, edit ids, before)
  text = ids.packed(codes, first_symbol_code + tree.size())
  proof if is_consistent(before) {
    joined_text_has_sequences(tree.symbols, text, sequences, before)
  }

  (:many(tree), text)
}

proof fn joined_text_has_sequences<Symbol>(
  alphabet: [Symbol],
  text: PackedText,
  sequences: [List<Symbol>],
  before: fn(Symbol, Symbol) -> Bool,
) {
  require every at, item in joined(sequences, sequences.size) {
    stands_for(alphabet, text.code_at(at), item, before)
  }

  claim every number, sequence in sequences {
    spells(alphabet, text, start_of(sequences, number), sequence, before)
      and text.code_at(start_of(sequences, number) + sequence.size) == separator
  } by {
    sequence_is_joined(sequences, number, sequences.size)
  }
}
