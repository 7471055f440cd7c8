// Turns the user's symbols into codes. This is the only module that compares symbols.

import ./cell { Cell }
import ./codes { first_symbol_code, separator }

// The different symbols of some sequences, in order. Symbols that tie share one entry.
pub type Alphabet<Symbol> { symbols: List<Symbol> }

// How many codes there are, including the separator.
pub fn Alphabet.code_count(self) -> Size { first_symbol_code + @symbols.size }

// Returns a fragment's codes, or none if it has a symbol that the sequences don't.
pub fn Alphabet.encode(self, fragment: [Symbol], before: fn(Symbol, Symbol) -> Bool) -> List<Int>? {
  var codes = List<Int>()
  codes.reserve(fragment.size)
  for symbol in fragment {
    codes.push(first_symbol_code + try find(@symbols, symbol, before))
  }

  codes
}

// Returns the sequences' alphabet, and their text: each one's codes, and then a separator. Code has
// to be able to hold the text's size.
//
// Sorting every symbol would be wasteful when few are different, as in a genome. So each is looked
// up among those already sorted, and only the ones that aren't found are sorted, in batches.
pub fn rank_symbols<Symbol: Copy, Code: Cell>(
  sequences: [List<Symbol>],
  before: fn(Symbol, Symbol) -> Bool,
) -> (Alphabet<Symbol>, List<Code>) {
  var ranking = Ranking<Symbol, Code> { same_as: [Code.from_int(separator)] }, text = List<Code>()
  text.reserve(text_size(sequences))
  for sequence in sequences {
    for symbol in sequence { text.push(ranking.id_for(symbol, before)) }
    text.push(Code.from_int(separator))
  }

  ranking.sort(before)
  codes = ranking.codes_by_id()
  for edit id in text { id = codes[id.to_int()] }
  (Alphabet { symbols: take ranking.symbols }, text)
}

// The size of the text that rank_symbols returns.
pub fn text_size<Symbol>(sequences: [List<Symbol>]) -> Size {
  sequences.sum(sequence => sequence.size + 1)
}

// A symbol's code isn't known until all have been seen, so it first gets an id.
type Ranking<Symbol, Id: Cell> {
  // The first sorted_count of these are in order, with no ties. The rest are the current batch.
  symbols: List<Symbol> = [],
  sorted_count: Size = 0,

  // The id of each of those symbols.
  ids: List<Id> = [],

  // A batch can give one symbol several ids. For each id, this is the one that was kept.
  same_as: List<Id>,
}

inline fn Ranking.id_for<Symbol: Copy, Id: Cell>(
  edit self,
  symbol: Symbol,
  before: fn(Symbol, Symbol) -> Bool,
) -> Id {
  from symbol

  if find(@symbols[..@sorted_count], symbol, before) is some(at) { return @ids[at] }
  id = Id.from_int(@same_as.size)
  @symbols.push(symbol)
  @ids.push(id)
  @same_as.push(id)

  // Waiting until the batch is as large as the sorted part keeps the total cost to that of one
  // sort.
  if @symbols.size > 2 * @sorted_count { @sort(before) }
  id
}

// Sorts the batch in with the other symbols, and keeps only the first of any that tie.
fn Ranking.sort<Symbol: Copy, Id: Cell>(edit self, before: fn(Symbol, Symbol) -> Bool) {
  var symbols = List<Symbol>(), ids = List<Id>()
  for at in @symbols.sorted_indexes(before) {
    if symbols.last() is some(last) and not before(last, @symbols[at]) {
      @same_as[@ids[at].to_int()] = ids[ids.size - 1]
    } else {
      symbols.push(@symbols[at])
      ids.push(@ids[at])
    }
  }

  @sorted_count = symbols.size
  @symbols = symbols
  @ids = ids
}

// Returns the code for each id. Every symbol has to have been sorted.
fn Ranking.codes_by_id(self) -> List<Id> {
  var codes = List.filled(@same_as.size, Id.from_int(separator))
  for rank, id in @ids { codes[id.to_int()] = Id.from_int(first_symbol_code + rank) }

  // The id that's kept is the earliest, so its code is ready by the time that it's needed.
  for id, kept in @same_as { codes[id] = codes[kept.to_int()] }
  codes
}

// Returns the position of the sorted symbol that ties with this one, if there is one.
inline fn find<Symbol>(
  sorted: [Symbol],
  symbol: Symbol,
  before: fn(Symbol, Symbol) -> Bool,
) -> Int? {
  at = sorted.partition_point(other => before(other, symbol))
  if at < sorted.size and not before(symbol, sorted[at]) { return at }

  // With such a comparison no symbol would ever be found, and every count would silently be 0.
  if before(symbol, symbol) {
    panic("a symbol can't come before itself: compare with <, not <=")
  }

  none
}
