// Turns the user's symbols into codes. This is the only module that compares symbols.

import ./codes { first_symbol_code, separator }

// The different symbols of some sequences, in order. Symbols that tie share one entry.
pub type Alphabet<Symbol> { symbols: List<Symbol> }

// How many codes there are, including the separator.
pub fn Alphabet.code_count(self) -> Size { first_symbol_code + @symbols.size }

// Returns a fragment's codes, or none if it has a symbol that the sequences don't.
pub fn Alphabet.encode(self, fragment: [Symbol], before: fn(Symbol, Symbol) -> Bool) -> List<Int>? {
  var codes = List<Int>()
  codes.reserve(fragment.size)
  for symbol in fragment {
    codes.push(first_symbol_code + try find(@symbols, symbol, before))
  }

  codes
}

// Returns the sequences' alphabet. A symbol's code isn't known until all have been seen, so `emit`
// is given an id for each code of the text, and the list that's returned has the code for each id.
// No id is as large as the text's size.
//
// Sorting every symbol would be wasteful when few are different, as in a genome. So each is looked
// up among those already sorted, and only the ones that aren't found are sorted, in batches.
pub fn rank_symbols<Symbol: Copy>(
  sequences: [List<Symbol>],
  before: fn(Symbol, Symbol) -> Bool,
  emit: fn(Int),
) -> (Alphabet<Symbol>, List<Int>) {
  var ranking = Ranking<Symbol> {}
  for sequence in sequences {
    for symbol in sequence { emit(ranking.id_for(symbol, before)) }
    emit(separator_id)
  }

  ranking.sort(before)
  codes = ranking.codes_by_id()
  (Alphabet { symbols: take ranking.symbols }, codes)
}

const separator_id = 0

type Ranking<Symbol> {
  // The first sorted_count of these are in order, with no ties. The rest are the current batch.
  symbols: List<Symbol> = [],
  sorted_count: Size = 0,

  // The id of each of those symbols.
  ids: List<Int> = [],

  // A batch can give one symbol several ids. For each id, this is the one that was kept.
  same_as: List<Int> = [separator_id],
}

inline fn Ranking.id_for<Symbol: Copy>(
  edit self,
  symbol: Symbol,
  before: fn(Symbol, Symbol) -> Bool,
) -> Int {
  from symbol

  if find(@symbols[..@sorted_count], symbol, before) is some(at) { return @ids[at] }
  id = @same_as.size
  @symbols.push(symbol)
  @ids.push(id)
  @same_as.push(id)

  // Waiting until the batch is as large as the sorted part keeps the total cost to that of a sort.
  if @symbols.size > 2 * @sorted_count { @sort(before) }
  id
}

// Sorts the batch in with the other symbols, and keeps only the first of any that tie.
fn Ranking.sort<Symbol: Copy>(edit self, before: fn(Symbol, Symbol) -> Bool) {
  var symbols = List<Symbol>(), ids = List<Int>()
  for at in @symbols.sorted_indexes(before) {
    if symbols.last() is some(last) and not before(last, @symbols[at]) {
      @same_as[@ids[at]] = ids[ids.size - 1]
    } else {
      symbols.push(@symbols[at])
      ids.push(@ids[at])
    }
  }

  @sorted_count = symbols.size
  @symbols = symbols
  @ids = ids
}

// Returns the code for each id. Every symbol has to have been sorted.
fn Ranking.codes_by_id(self) -> List<Int> {
  var kept_codes = List.filled(@same_as.size, separator)
  for rank, id in @ids { kept_codes[id] = first_symbol_code + rank }
  @same_as.map(kept => kept_codes[kept])
}

// Returns the position of the sorted symbol that ties with this one, if there is one.
inline fn find<Symbol>(
  sorted: [Symbol],
  symbol: Symbol,
  before: fn(Symbol, Symbol) -> Bool,
) -> Int? {
  at = sorted.partition_point(other => before(other, symbol))
  if at < sorted.size and not before(symbol, sorted[at]) { return at }

  // With such a comparison no symbol would ever be found, and every count would silently be 0.
  if before(symbol, symbol) {
    panic("a symbol can't come before itself: compare with <, not <=")
  }

  none
}
