// What codes mean in terms of the user's symbols. This module is only for claims, and none of it is
// compiled. An *alphabet* here is a list of symbols, of which the first has the code 1.

import ./codes { first_symbol_code, separator }
import ./packed_text { PackedText }
import ./suffix_order { agree }

// Whether a comparison is one that a sort could use. Of two symbols, at most one comes before the
// other, and if one does, any third comes after the first or before the second.
pub spec fn is_consistent<Symbol>(before: fn(Symbol, Symbol) -> Bool) -> Bool {
  opaque

  every a: Symbol {
    every b: Symbol {
      if before(a, b) {
        not before(b, a) and every c: Symbol { before(a, c) or before(c, b) }
      }
    }
  }
}

pub spec fn ties<Symbol>(a: Symbol, b: Symbol, before: fn(Symbol, Symbol) -> Bool) -> Bool {
  not before(a, b) and not before(b, a)
}

pub spec fn is_ascending<Symbol>(alphabet: [Symbol], before: fn(Symbol, Symbol) -> Bool) -> Bool {
  every at in 1..alphabet.size { before(alphabet[at - 1], alphabet[at]) }
}

pub spec fn is_ranked<Symbol>(alphabet: [Symbol], before: fn(Symbol, Symbol) -> Bool) -> Bool {
  opaque

  is_consistent(before) and is_ascending(alphabet, before)
}

// No symbol has the separator's code.
pub spec fn is_code_of<Symbol>(
  alphabet: [Symbol],
  code: Int,
  symbol: Symbol,
  before: fn(Symbol, Symbol) -> Bool,
) -> Bool {
  first_symbol_code <= code <= alphabet.size
    and ties(alphabet[code - first_symbol_code], symbol, before)
}

// Whether a text has a fragment's codes at a position.
pub spec fn spells<Symbol>(
  alphabet: [Symbol],
  text: PackedText,
  position: Int,
  fragment: [Symbol],
  before: fn(Symbol, Symbol) -> Bool,
) -> Bool {
  every at, symbol in fragment {
    is_code_of(alphabet, text.code_at(position + at), symbol, before)
  }
}

// The code of the last symbol that doesn't come after this one, or 0.
pub spec fn floor_of<Symbol>(
  alphabet: [Symbol],
  symbol: Symbol,
  before: fn(Symbol, Symbol) -> Bool,
) -> Int {
  opaque

  claim 0 <= result <= alphabet.size

  alphabet.find_where(each => before(symbol, each)) else alphabet.size
}

pub spec fn has_code<Symbol>(
  alphabet: [Symbol],
  symbol: Symbol,
  before: fn(Symbol, Symbol) -> Bool,
) -> Bool {
  is_code_of(alphabet, floor_of(alphabet, symbol, before), symbol, before)
}

pub proof fn third_fits_in<Symbol>(
  a: Symbol,
  b: Symbol,
  c: Symbol,
  before: fn(Symbol, Symbol) -> Bool,
) {
  require is_consistent(before)
  claim if before(a, b) { not before(b, a) and (before(a, c) or before(c, b)) }
}

pub proof fn earlier_comes_before<Symbol>(
  alphabet: [Symbol],
  early: Int,
  late: Int,
  before: fn(Symbol, Symbol) -> Bool,
) {
  require is_ranked(alphabet, before), 0 <= early < late < alphabet.size
  decreases late
  claim before(alphabet[early], alphabet[late])

  if early < late - 1 { earlier_comes_before(alphabet, early, late - 1, before) }
}

// One comparison says which side of a code a symbol's floor is on. Only its floor can be its code.
pub proof fn floor_divides<Symbol>(
  alphabet: [Symbol],
  symbol: Symbol,
  before: fn(Symbol, Symbol) -> Bool,
) {
  spec floor = floor_of(alphabet, symbol, before)

  require is_ranked(alphabet, before)

  claim every at, each in alphabet { (at < floor) == not before(symbol, each) }
  claim every at, each in alphabet {
    if at + 1 < floor { before(each, symbol) }
  }
}

// Where a fragment is, the text has its floors. So it's wherever those same codes are.
pub proof fn spellings_agree<Symbol>(
  alphabet: [Symbol],
  text: PackedText,
  a: Int,
  b: Int,
  fragment: [Symbol],
  before: fn(Symbol, Symbol) -> Bool,
) {
  require is_ranked(alphabet, before), spells(alphabet, text, a, fragment, before)
  claim spells(alphabet, text, b, fragment, before) == agree(text, a, b, fragment.size)

  prove every at, symbol in fragment {
    is_code_of(alphabet, text.code_at(b + at), symbol, before)
      == (text.code_at(a + at) == text.code_at(b + at))
  } by {
    floor_divides(alphabet, symbol, before)
  }
}

pub proof fn tie_shares_code<Symbol>(
  alphabet: [Symbol],
  code: Int,
  a: Symbol,
  b: Symbol,
  before: fn(Symbol, Symbol) -> Bool,
) {
  require is_consistent(before), is_code_of(alphabet, code, a, before)
  claim is_code_of(alphabet, code, b, before) == ties(a, b, before)
}

// The first `count` sequences one after another, with none for the separator after each.
pub spec fn joined<Symbol>(sequences: [List<Symbol>], count: Int) -> [Symbol?] {
  require 0 <= count <= sequences.size
  decreases count
  claim result.size == start_of(sequences, count)

  if count == 0 { return [] }
  joined(sequences, count - 1) + sequences[count - 1].map(symbol => some(symbol)) + [none]
}

// Where a sequence starts in the text.
pub spec fn start_of<Symbol>(sequences: [List<Symbol>], number: Int) -> Int {
  require 0 <= number <= sequences.size

  sequences[..number].sum(sequence => sequence.size + 1)
}

pub proof fn sequence_is_joined<Symbol>(sequences: [List<Symbol>], number: Int, count: Int) {
  spec start = start_of(sequences, number)
  spec sequence = sequences[number]

  require 0 <= number < count <= sequences.size
  decreases count

  claim 0 <= start and start + sequence.size + 1 == start_of(sequences, number + 1)
  claim start + sequence.size < start_of(sequences, count)
  claim every at in start..start + sequence.size {
    identical(joined(sequences, count)[at], some(sequence[at - start]))
  }

  claim joined(sequences, count)[start + sequence.size] is none

  if number < count - 1 { sequence_is_joined(sequences, number, count - 1) }
}

// Whether a code is right for one item of the joined sequences.
pub spec fn stands_for<Symbol>(
  alphabet: [Symbol],
  code: Int,
  item: Symbol?,
  before: fn(Symbol, Symbol) -> Bool,
) -> Bool {
  if item is some(symbol) { is_code_of(alphabet, code, symbol, before) } else { code == separator }
}

// A symbol that has no code belongs strictly between its floor and the next.
pub proof fn newcomer_fits_in<Symbol>(
  alphabet: [Symbol],
  symbol: Symbol,
  before: fn(Symbol, Symbol) -> Bool,
) {
  spec floor = floor_of(alphabet, symbol, before)

  require is_ranked(alphabet, before), not has_code(alphabet, symbol, before)

  claim floor == 0 or before(alphabet[floor - 1], symbol)
  claim floor == alphabet.size or before(symbol, alphabet[floor])
  claim is_consistent(before) and is_ascending(alphabet, before) and ties(symbol, symbol, before)
}

// The claims that ask for a consistent comparison aren't empty: they take in one that has ties.
pub proof fn comparing_keys_is_consistent() { claim is_consistent(has_fewer_tens) }

fn has_fewer_tens(a: Int, b: Int) -> Bool { a / 10 < b / 10 }
