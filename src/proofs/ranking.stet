part of ranking

// Whether two items of the joined sequences are both separators, or are symbols that tie.
spec fn are_alike<Symbol>(a: Symbol?, b: Symbol?, before: fn(Symbol, Symbol) -> Bool) -> Bool {
  if a is some(first) { b is some(second) and ties(first, second, before) } else { b is none }
}

proof fn alike_share_code<Symbol>(
  alphabet: [Symbol],
  code: Int,
  a: Symbol?,
  b: Symbol?,
  before: fn(Symbol, Symbol) -> Bool,
) {
  require is_consistent(before), stands_for(alphabet, code, a, before)
  claim stands_for(alphabet, code, b, before) == are_alike(a, b, before)
}

// Whether an id stands for an item.
spec fn is_id_of<Symbol>(
  meanings: [Meaning<Symbol>],
  id: Int,
  item: Symbol?,
  before: fn(Symbol, Symbol) -> Bool,
) -> Bool {
  0 <= id < meanings.size and are_alike(meanings[id].item, item, before)
}

// Whether each code's tally has an id for that code's symbol.
spec fn are_tallies<Symbol>(
  tallies: [Tally],
  symbols: [Symbol],
  meanings: [Meaning<Symbol>],
  before: fn(Symbol, Symbol) -> Bool,
) -> Bool {
  every code, tally in tallies {
    0 <= tally.id < meanings.size and stands_for(symbols, code, meanings[tally.id].item, before)
  }
}

// Whether an id leads to one that a tally has, and that means the same.
spec fn is_settled<Symbol>(
  id: Int,
  same_as: [Int],
  tallies: [Tally],
  meanings: [Meaning<Symbol>],
  before: fn(Symbol, Symbol) -> Bool,
) -> Bool {
  0 <= id < same_as.size == meanings.size
    and tallies.any(tally => tally.id == same_as[id])
    and is_id_of(meanings, same_as[id], meanings[id].item, before)
}

spec fn is_gap<Symbol>(
  gap: Gap,
  newcomers: [Symbol],
  symbols: [Symbol],
  before: fn(Symbol, Symbol) -> Bool,
) -> Bool {
  0 <= gap.at < newcomers.size
    and gap.floor == floor_of(symbols, newcomers[gap.at], before)
    and not has_code(symbols, newcomers[gap.at], before)
}

spec fn Ranking.is_valid(self, before: fn(Symbol, Symbol) -> Bool) -> Bool {
  first_id = @same_as.size - @newcomers.size
  is_ranked(@tree.symbols, before)
    and @tallies.size == @tree.symbols.size + 1
    and 0 < first_id
    and @same_as.size == @meanings.size
    and @meanings[separator_id].item is none
    and are_tallies(@tallies, @tree.symbols, @meanings, before)
    and (every id in 0..first_id { is_settled(id, @same_as, @tallies, @meanings, before) })
    and (every id in first_id..@same_as.size {
      identical(@meanings[id].item, some(@newcomers[id - first_id]))
    })
    and (every gap in @gaps { is_gap(gap, @newcomers, @tree.symbols, before) })
    and every at in 0..@newcomers.size { @gaps.any(gap => gap.at == at) }
}

spec fn is_in_gap_order<Symbol>(
  a: Gap,
  b: Gap,
  newcomers: [Symbol],
  before: fn(Symbol, Symbol) -> Bool,
) -> Bool {
  a.floor != b.floor
    or not (0 <= a.at < newcomers.size and 0 <= b.at < newcomers.size)
    or not before(newcomers[b.at], newcomers[a.at])
}

// Whether these are the searches for the first `size` items, each numbered by its place.
spec fn are_searches<Symbol>(searches: [Search<Symbol>], items: [Symbol?], size: Int) -> Bool {
  size <= items.size
    and (every search in searches {
      0 <= search.number < size and identical(items[search.number], some(search.symbol[0]))
    })
    and every at in 0..size {
      items[at] is none or searches.any(search => search.number == at)
    }
}
