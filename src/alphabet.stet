// Turns the user's symbols into codes. This is the only module that compares symbols.

import ./codes { first_symbol_code, separator }

// The different symbols of some sequences, in order. Symbols that tie share one entry.
pub type Alphabet<Symbol> { entries: List<Entry<Symbol>> }

// How many codes there are, including the separator.
pub fn Alphabet.code_count(self) -> Size { first_symbol_code + @entries.size }

// Returns a fragment's codes, or none if it has a symbol that the sequences don't.
pub fn Alphabet.encode(self, fragment: [Symbol], before: fn(Symbol, Symbol) -> Bool) -> List<Int>? {
  claim if result is some(codes) { codes.size == fragment.size and not codes.has(separator) }

  var codes = List<Int>()
  codes.reserve(fragment.size)
  for symbol in fragment {
    codes.push(first_symbol_code + try find(@entries, symbol, before))
  }

  codes
}

// Returns the sequences' alphabet. A symbol's code isn't known until all have been seen, so `emit`
// is given an id for each code of the text, and the list that's returned has the code for each id.
// No id is as large as the text's size.
//
// Sorting every symbol would be wasteful when few are different, as in a genome. So each is looked
// up among those already sorted, and only the ones that aren't found are sorted, in batches.
pub fn rank_symbols<Symbol: Copy>(
  sequences: [List<Symbol>],
  before: fn(Symbol, Symbol) -> Bool,
  emit: fn(Int),
) -> (Alphabet<Symbol>, List<Int>) {
  var ranking = Ranking<Symbol> {}
  for sequence in sequences {
    for symbol in sequence { emit(ranking.id_for(symbol, before)) }
    emit(separator_id)
  }

  ranking.sort(before)
  codes = ranking.codes_by_id()
  (Alphabet { entries: take ranking.entries }, codes)
}

const separator_id = 0

type Entry<Symbol> { symbol: Symbol, id: Int }

type Ranking<Symbol> {
  // The first sorted_count of these are in order, with no ties. The rest are the current batch.
  entries: List<Entry<Symbol>> = [],
  sorted_count: Size = 0,

  // A batch can give one symbol several ids. For each id, this is the one that was kept.
  same_as: List<Int> = [separator_id],

  // While most symbols are new, looking each one up first would cost more than it saves.
  are_most_new: Bool = false,
  seen_since_sort: Size = 0,
}

inline fn Ranking.id_for<Symbol: Copy>(
  edit self,
  symbol: Symbol,
  before: fn(Symbol, Symbol) -> Bool,
) -> Int {
  from symbol

  @seen_since_sort += 1
  if not @are_most_new and find(@entries[..@sorted_count], symbol, before) is some(rank) {
    return @entries[rank].id
  }

  id = @same_as.size
  @entries.push(Entry { symbol, id })
  @same_as.push(id)

  // Waiting until the batch is as large as the sorted part keeps the total cost to that of a sort.
  if @entries.size > 2 * @sorted_count { @sort(before) }
  id
}

// Sorts the batch in with the other symbols, and keeps only the first of any that tie.
fn Ranking.sort(edit self, before: fn(Symbol, Symbol) -> Bool) {
  @entries.sort_with((a, b) => before(a.symbol, b.symbol))
  var kept = 0
  for at in 0..@entries.size {
    if kept > 0 and not before(@entries[kept - 1].symbol, @entries[at].symbol) {
      @same_as[@entries[at].id] = @entries[kept - 1].id
    } else {
      @entries.swap(kept, at)
      kept += 1
    }
  }

  @entries.truncate(kept)
  @are_most_new = 2 * (kept - @sorted_count) > @seen_since_sort
  @sorted_count = kept
  @seen_since_sort = 0
}

// Returns the code for each id. Every symbol has to have been sorted.
fn Ranking.codes_by_id(self) -> List<Int> {
  var kept_codes = List.filled(@same_as.size, separator)
  for rank, entry in @entries { kept_codes[entry.id] = first_symbol_code + rank }
  @same_as.map(kept => kept_codes[kept])
}

// Returns the position of the sorted symbol that ties with this one, if there is one.
inline fn find<Symbol>(
  sorted: [Entry<Symbol>],
  symbol: Symbol,
  before: fn(Symbol, Symbol) -> Bool,
) -> Int? {
  at = sorted.partition_point(entry => before(entry.symbol, symbol))
  if at < sorted.size and not before(symbol, sorted[at].symbol) { return at }

  // With such a comparison no symbol would ever be found, and every count would silently be 0.
  if before(symbol, symbol) {
    panic("a symbol can't come before itself: compare with <, not <=")
  }

  none
}
