// Ranks symbols of many kinds. Sorting them all would be wasteful when most are repeats. So each is
// looked up among those already sorted, and only the ones that aren't found are sorted, in rounds.

import ./codes { first_symbol_code, separator }
import ./symbol_tree { Answer, Search, SymbolTree }

// Returns the different symbols. A symbol's code isn't known until all have been seen, so `emit` is
// given an id for each code of the text, and the list that's returned has the code for each id. No
// id is as large as the text's size.
pub fn rank<Symbol: Copy>(
  sequences: [List<Symbol>],
  before: fn(Symbol, Symbol) -> Bool,
  emit: fn(Int),
) -> (SymbolTree<Symbol>, List<Int>) {
  var ranking = Ranking<Symbol> { tree: SymbolTree.new([], [0]) }
  var number = 0, offset = 0, seen = 0, seen_at_merge = 0
  while number < sequences.size {
    // The first batches are short, since a tree that has seen little finds little.
    batch_size = min(seen + 16, max_batch_size)
    var searches = List<Search<Symbol>>(), size = 0
    searches.reserve(batch_size)
    while number < sequences.size and size < batch_size {
      piece = sequences[number][offset..].first_items(batch_size - size)
      for at in 0..piece.size {
        searches.push(Search { symbol: piece[at..=at], number: size + at })
      }

      size += piece.size
      offset += piece.size
      if offset == sequences[number].size { (number, offset, size) = (number + 1, 0, size + 1) }
    }

    var ids = List.filled(size, separator_id)
    for at, answer in ranking.tree.find_all(edit searches, before) {
      ids[searches[at].number] = ranking.id_for(searches[at].symbol[0], answer, before)
    }

    for id in ids { emit(id) }

    // Merging only when the work since the last time has paid for it keeps the cost to a sort's.
    seen += size
    is_due = ranking.newcomers.size > ranking.tree.size() or seen > 4 * seen_at_merge
    if is_due or number == sequences.size {
      ranking.merge(before)
      seen_at_merge = seen
    }
  }

  codes = ranking.codes_by_id()
  (take ranking.tree, codes)
}

// With such a comparison no symbol would ever be found, and every count would silently be 0. So
// call this for a symbol that isn't found.
pub inline fn check_strict<Symbol>(symbol: Symbol, before: fn(Symbol, Symbol) -> Bool) {
  if before(symbol, symbol) {
    panic("a symbol can't come before itself: compare with <, not <=")
  }
}

const max_batch_size = 1 << 17
const separator_id = 0

type Tally { id: Int = separator_id, count: Int = 0 }

// Says where newcomers[at] belongs: just after the tree's symbol with this code.
type Gap { at: Int, floor: Int }

type Ranking<Symbol> {
  tree: SymbolTree<Symbol>,

  // There's one for each code.
  tallies: List<Tally> = [Tally {}],

  // The symbols that weren't found in this round.
  newcomers: List<Symbol> = [],
  gaps: List<Gap> = [],

  // A round can give one symbol several ids. For each id, this is the one that was kept.
  same_as: List<Int> = [separator_id],
}

inline fn Ranking.id_for<Symbol: Copy>(
  edit self,
  symbol: Symbol,
  answer: Answer,
  before: fn(Symbol, Symbol) -> Bool,
) -> Int {
  from symbol

  if answer.is_found {
    @tallies[answer.floor].count += 1
    return @tallies[answer.floor].id
  }

  check_strict(symbol, before)
  id = @same_as.size
  @same_as.push(id)
  @gaps.push(Gap { at: @newcomers.size, floor: answer.floor })
  @newcomers.push(symbol)
  id
}

// Rebuilds the tree with the newcomers in it, keeping only the first of any that tie.
fn Ranking.merge<Symbol: Copy>(edit self, before: fn(Symbol, Symbol) -> Bool) {
  @sort_gaps(before)
  var symbols = List<Symbol>(), tallies = List<Tally>(), next = 0
  symbols.reserve_exact(@tallies.size + @newcomers.size)
  tallies.reserve_exact(@tallies.size + @newcomers.size)
  first_id = @same_as.size - @newcomers.size
  for code, tally in @tallies {
    // Copying the symbols, and not moving them, puts the memory that they own in order too.
    if code != separator { symbols.push(@tree.symbols[code - first_symbol_code]) }
    tallies.push(tally)

    first = next
    while @gaps.get(next) is some(gap) and gap.floor == code {
      if next == first or before(@newcomers[@gaps[next - 1].at], @newcomers[gap.at]) {
        symbols.push(@newcomers[gap.at])
        tallies.push(Tally { id: first_id + gap.at })
      }

      edit kept = tallies[tallies.size - 1]
      kept.count += 1
      @same_as[first_id + gap.at] = kept.id
      next += 1
    }
  }

  @gaps = []
  @newcomers = []
  @tallies = tallies
  @tree = SymbolTree.new(symbols, @tallies.map(tally => tally.count))
}

// Puts the gaps in their newcomers' order. Only those in the same gap have to be compared.
fn Ranking.sort_gaps(edit self, before: fn(Symbol, Symbol) -> Bool) {
  @gaps.sort_by_int(gap => gap.floor)
  var end = 0
  while end < @gaps.size {
    start = end
    while end < @gaps.size and @gaps[end].floor == @gaps[start].floor { end += 1 }
    if end - start == 1 { continue }
    @gaps[start..end].sort_with((a, b) => before(@newcomers[a.at], @newcomers[b.at]))
  }
}

// Returns the code for each id. There can't be any newcomers left.
fn Ranking.codes_by_id(self) -> List<Int> {
  var kept_codes = List.filled(@same_as.size, separator)
  for code, tally in @tallies { kept_codes[tally.id] = code }
  @same_as.map(kept => kept_codes[kept])
}
