// Ranks symbols of many kinds. Sorting them all would be wasteful when most are repeats. So each is
// looked up among those already sorted, and only the ones that aren't found are sorted, in rounds.

part proofs/ranking

import ./codes { first_symbol_code, separator }
import ./ids { Ids }
import ./symbol_order {
  floor_divides, floor_of, has_code, is_ascending, is_consistent, is_ranked, joined,
  newcomer_fits_in, sequence_is_joined, stands_for, start_of, third_fits_in, tie_shares_code, ties,
}
import ./symbol_tree { Answer, Search, SymbolTree }

// Returns the different symbols. A symbol's code isn't known until all have been seen, so `ids` is
// given an id for each code of the text, and the list that's returned has the code for each id. No
// id is as large as the text's size. Tests lower the batches' size, to have many in a short text.
pub fn rank<Symbol: Copy>(
  sequences: [List<Symbol>],
  edit ids: Ids,
  before: fn(Symbol, Symbol) -> Bool,
  max_batch_size: Size = 1 << 17,
) -> (SymbolTree<Symbol>, List<Int>) {
  spec items = joined(sequences, sequences.size)
  require ids.is_empty(), max_batch_size > 0
  claim terminates
  claim ids.numbers().size == items.size
  claim if is_consistent(before) {
    is_ascending(result.0.symbols, before) and every at, item in items {
      result.1.get(ids.numbers()[at]) is some(code)
        and stands_for(result.0.symbols, code, item, before)
    }
  }

  var ranking = Ranking<Symbol> {
    tree: SymbolTree.new([], [0]),
    meanings: proof_only([Meaning { item: none }]),
  }

  var next = Place {}, seen = 0, seen_at_merge = 0
  while next.number < sequences.size {
    invariant next.is_in(sequences)
      and seen == ids.numbers().size
      and seen == next.position(sequences) <= items.size
    invariant next.number < sequences.size or ranking.newcomers.is_empty()
    invariant if is_consistent(before) {
      ranking.is_valid(before)
        and every at, id in ids.numbers() { is_id_of(ranking.meanings, id, items[at], before) }
    }

    decreases items.size - seen

    // The first batches are short, since a tree that has seen little finds little.
    spec start = seen
    (unsorted, size) = next.take_batch(sequences, min(seen + 16, max_batch_size))
    var searches = unsorted, batch = List.filled(size, separator_id)
    spec (tree, meanings, in_order) = (ranking.tree, ranking.meanings, searches)
    answers = ranking.tree.find_all(edit searches, before)
    prove are_searches(searches, items[start..], size) by {
      permutation_has_same_items(searches, in_order)
    }

    for done, answer in answers {
      invariant batch.size == size and ranking.extends(meanings) and identical(ranking.tree, tree)
      invariant if is_consistent(before) {
        ranking.is_valid(before) and every at, id in batch {
          if items[start + at] is none or searches[..done].any(search => search.number == at) {
            is_id_of(ranking.meanings, id, items[start + at], before)
          }
        }
      }

      batch[searches[done].number] = ranking.id_for(searches[done].symbol[0], answer, before)
    }

    ids.extend(batch)
    seen += size

    // Merging only when the work since the last time has paid for it keeps the cost to a sort's.
    is_due = ranking.newcomers.size > ranking.tree.size() or seen > 4 * seen_at_merge
    if is_due or next.number == sequences.size {
      ranking.merge(before)
      seen_at_merge = seen
    }
  }

  codes_by_id = ranking.codes_by_id()
  prove every at, item in items {
    if is_consistent(before) {
      codes_by_id.get(ids.numbers()[at]) is some(code)
        and stands_for(ranking.tree.symbols, code, item, before)
    }
  } by {
    id = ids.numbers()[at]
    prove is_settled(id, ranking.same_as, ranking.tallies, ranking.meanings, before)
    alike_share_code(
      ranking.tree.symbols,
      codes_by_id[id],
      ranking.meanings[ranking.same_as[id]].item,
      ranking.meanings[id].item,
      before,
    )
  }

  (take ranking.tree, codes_by_id)
}

// Where the next batch starts: in which sequence, and how far along.
type Place { number: Size = 0, offset: Size = 0 }

spec fn Place.is_in<Symbol>(self, sequences: [List<Symbol>]) -> Bool {
  @number <= sequences.size
    and @offset <= (if @number < sequences.size { sequences[@number].size } else { 0 })
}

spec fn Place.position<Symbol>(self, sequences: [List<Symbol>]) -> Int {
  require @number <= sequences.size

  start_of(sequences, @number) + @offset
}

// Moves past about `limit` codes of the text. Returns a search for each that isn't a separator, and
// how many codes there were.
fn Place.take_batch<Symbol>(
  edit self,
  sequences: [List<Symbol>],
  limit: Size,
) -> (List<Search<Symbol>>, Size) {
  spec items = joined(sequences, sequences.size)
  spec start = (old self).position(sequences)
  require limit > 0, @number < sequences.size
  proved require @is_in(sequences)
  from sequences
  claim @is_in(sequences) and result.1 > 0 and @position(sequences) == start + result.1
  claim 0 <= start and are_searches(result.0, items[start..], result.1)

  var searches = List<Search<Symbol>>(), size = 0
  searches.reserve(limit)
  while @number < sequences.size and size < limit {
    invariant @is_in(sequences) and @position(sequences) == start + size and size >= 0
    invariant are_searches(searches, items[start..], size)
      and (size > 0 or @number < sequences.size)
    decreases max(limit - size, 0)

    proof sequence_is_joined(sequences, @number, sequences.size)
    piece = sequences[@number][@offset..].first_items(limit - size)
    for at in 0..piece.size {
      invariant are_searches(searches, items[start..], size + at)

      searches.push(Search { symbol: piece[at..=at], number: size + at })
    }

    size += piece.size
    @offset += piece.size
    if @offset == sequences[@number].size { (@number, @offset, size) = (@number + 1, 0, size + 1) }
  }

  (searches, size)
}

// With such a comparison no symbol would ever be found, and every count would silently be 0. So
// call this for a symbol that isn't found.
pub inline fn check_strict<Symbol>(symbol: Symbol, before: fn(Symbol, Symbol) -> Bool) {
  if before(symbol, symbol) {
    panic("a symbol can't come before itself: compare with <, not <=")
  }
}

const separator_id = 0

type Tally { id: Int = separator_id, count: Int = 0 }

// Says where newcomers[at] belongs: just after the tree's symbol with this code.
type Gap { at: Int, floor: Int }

// Being in a record tells a proof that the symbol is one that code can hold.
type Meaning<Symbol> { item: Symbol? }

type Ranking<Symbol> {
  tree: SymbolTree<Symbol>,

  // There's one for each code.
  tallies: List<Tally> = [Tally {}],

  // The symbols that weren't found in this round.
  newcomers: List<Symbol> = [],
  gaps: List<Gap> = [],

  // A round can give one symbol several ids. For each id, this is the one that was kept.
  same_as: List<Int> = [separator_id],

  // The symbol that each id was made for, or none for the separator's.
  meanings: ProofOnly<List<Meaning<Symbol>>>,
}

spec fn Ranking.extends(self, meanings: [Meaning<Symbol>]) -> Bool {
  meanings.size <= @meanings.size
    and every id, meaning in meanings { identical(@meanings[id], meaning) }
}

inline fn Ranking.id_for<Symbol: Copy>(
  edit self,
  symbol: Symbol,
  answer: Answer,
  before: fn(Symbol, Symbol) -> Bool,
) -> Int {
  spec is_ready = (old self).is_valid(before) and (old @tree).is_answer(answer, symbol, before)
  from symbol
  claim @extends(old @meanings) and identical(@tree, old @tree)
  claim if is_ready {
    @is_valid(before) and is_id_of(@meanings, result, symbol, before)
  }

  if answer.is_found {
    @tallies[answer.floor].count += 1
    return @tallies[answer.floor].id
  }

  check_strict(symbol, before)
  id = @same_as.size
  @same_as.push(id)
  @gaps.push(Gap { at: @newcomers.size, floor: answer.floor })
  @newcomers.push(symbol)
  @meanings = proof_only(@meanings + [Meaning { item: symbol }])
  id
}

// Rebuilds the tree with the newcomers in it, keeping only the first of any that tie.
fn Ranking.merge<Symbol: Copy>(edit self, before: fn(Symbol, Symbol) -> Bool) {
  spec is_ready = (old self).is_valid(before)
  spec known = old @tree.symbols
  claim @newcomers.is_empty() and identical(@meanings, old @meanings)
  claim if is_ready { @is_valid(before) }

  sort_gaps(edit @gaps, @newcomers, before)
  proof permutation_has_same_items(@gaps, old @gaps)
  proof unfold is_ranked(known, before)
  prove if is_ready {
    every gap in @gaps { is_gap(gap, @newcomers, known, before) }
  }

  prove if is_ready {
    every at in 0..@newcomers.size { @gaps.any(gap => gap.at == at) }
  }

  var symbols = List<Symbol>(), tallies = List<Tally>(), next = 0
  symbols.reserve_exact(@tallies.size + @newcomers.size)
  tallies.reserve_exact(@tallies.size + @newcomers.size)
  first_id = @same_as.size - @newcomers.size
  for code, tally in @tallies {
    invariant 0 <= next <= @gaps.size and @same_as.size == old @same_as.size
    invariant if code == 0 {
      next == 0 and symbols.is_empty() and tallies.is_empty()
    } else {
      tallies.size == symbols.size + 1
    }

    invariant if is_ready {
      @has_merged(symbols, tallies, code, next, before)
        and (every id in 0..first_id { @same_as[id] == (old @same_as)[id] })
        and (next == @gaps.size or @gaps[next].floor >= code)
        and (symbols.is_empty()
          or not 0 < code <= known.size
          or before(symbols[symbols.size - 1], known[code - 1]))
    }

    // Copying the symbols, and not moving them, puts the memory that they own in order too.
    if code != separator { symbols.push(@tree.symbols[code - first_symbol_code]) }
    tallies.push(tally)
    prove tallies[tallies.size - 1].id == tally.id

    first = next
    while @gaps.get(next) is some(gap) and gap.floor == code {
      invariant first <= next <= @gaps.size
        and @same_as.size == old @same_as.size
        and tallies.size == symbols.size + 1
      invariant if is_ready {
        @has_merged(symbols, tallies, code + 1, next, before)
          and (every id in 0..first_id { @same_as[id] == (old @same_as)[id] })
          and (next == @gaps.size or @gaps[next].floor >= code)
          and (symbols.is_empty()
            or code == known.size
            or before(symbols[symbols.size - 1], known[code]))
      }

      invariant if is_ready {
        if next == first {
          if code == 0 {
            symbols.is_empty()
          } else {
            not symbols.is_empty() and identical(symbols[symbols.size - 1], known[code - 1])
          }
        } else {
          @gaps[next - 1].floor == code
            and not symbols.is_empty()
            and ties(symbols[symbols.size - 1], @newcomers[@gaps[next - 1].at], before)
        }
      }

      decreases @gaps.size - next

      proof if is_ready {
        newcomer_fits_in(known, @newcomers[gap.at], before)
        if next > first {
          (last, previous) = (symbols[symbols.size - 1], @newcomers[@gaps[next - 1].at])
          prove not before(@newcomers[gap.at], previous)
          third_fits_in(previous, @newcomers[gap.at], last, before)
          third_fits_in(last, @newcomers[gap.at], previous, before)
          third_fits_in(@newcomers[gap.at], last, previous, before)
        }
      }

      if next == first or before(@newcomers[@gaps[next - 1].at], @newcomers[gap.at]) {
        symbols.push(@newcomers[gap.at])
        tallies.push(Tally { id: first_id + gap.at })
      }

      prove if is_ready { @has_merged(symbols, tallies, code + 1, next, before) }
      prove if is_ready { ties(symbols[symbols.size - 1], @newcomers[gap.at], before) }
      spec uncounted = tallies
      last = tallies.size - 1
      tallies[last].count += 1
      prove every at, each in uncounted { tallies[at].id == each.id }
      proof if is_ready {
        alike_share_code(
          symbols,
          last,
          @meanings[tallies[last].id].item,
          @meanings[first_id + gap.at].item,
          before,
        )
      }

      @same_as[first_id + gap.at] = tallies[last].id
      prove if is_ready {
        is_settled(first_id + gap.at, @same_as, tallies, @meanings, before)
      }

      next += 1
    }
  }

  prove if is_ready { next == @gaps.size }
  prove every id in 0..@same_as.size {
    if is_ready { is_settled(id, @same_as, tallies, @meanings, before) }
  } by {
    if id < first_id {
      prove is_settled(id, old @same_as, @tallies, @meanings, before)
    }

    if id >= first_id { prove @gaps.any(gap => gap.at == id - first_id) }
  }

  @gaps = []
  @newcomers = []
  @tallies = tallies
  @tree = SymbolTree.new(symbols, @tallies.map(tally => tally.count))
  proof unfold is_ranked(@tree.symbols, before)
}

// Whether the new symbols are in order, and take in the first of the old codes and of the gaps.
spec fn Ranking.has_merged(
  self,
  symbols: [Symbol],
  tallies: [Tally],
  code_count: Int,
  gap_count: Int,
  before: fn(Symbol, Symbol) -> Bool,
) -> Bool {
  require code_count <= @tallies.size, gap_count <= @gaps.size

  first_id = @same_as.size - @newcomers.size
  is_ascending(symbols, before)
    and are_tallies(tallies, symbols, @meanings, before)
    and (every code in 0..code_count { tallies.any(tally => tally.id == @tallies[code].id) })
    and every at in 0..gap_count {
      is_settled(first_id + @gaps[at].at, @same_as, tallies, @meanings, before)
    }
}

// Puts the gaps in their newcomers' order. Only those in the same gap have to be compared.
fn sort_gaps<Symbol>(edit gaps: [Gap], newcomers: [Symbol], before: fn(Symbol, Symbol) -> Bool) {
  spec is_ready = is_consistent(before) and every gap in old gaps { 0 <= gap.at < newcomers.size }
  claim is_permutation(gaps, old gaps)
  claim every at in 1..gaps.size { gaps[at - 1].floor <= gaps[at].floor }
  claim if is_ready {
    every at in 1..gaps.size { is_in_gap_order(gaps[at - 1], gaps[at], newcomers, before) }
  }

  gaps.sort_by_int(gap => gap.floor)
  spec by_floor = gaps
  var end = 0
  while end < gaps.size {
    invariant 0 <= end <= gaps.size and is_permutation(gaps, old gaps)
    invariant every at, gap in gaps { gap.floor == by_floor[at].floor }
    invariant end == 0 or end == gaps.size or gaps[end - 1].floor != gaps[end].floor
    invariant if is_ready {
      every at in 1..end { is_in_gap_order(gaps[at - 1], gaps[at], newcomers, before) }
    }

    start = end
    while end < gaps.size and gaps[end].floor == gaps[start].floor {
      invariant start <= end <= gaps.size
        and every at in start..end { gaps[at].floor == gaps[start].floor }

      end += 1
    }

    if end - start == 1 { continue }
    spec was = gaps
    gaps[start..end].sort_with((a, b) => before(newcomers[a.at], newcomers[b.at]))
    prove every at in start..end { gaps[start..end][at - start].floor == was[start].floor }
  }
}

// Returns the code for each id. There can't be any newcomers left.
fn Ranking.codes_by_id(self) -> List<Int> {
  claim result.size == @same_as.size
  claim every id, kept in @same_as {
    if @tallies.any(tally => tally.id == kept) {
      0 <= result[id] < @tallies.size and @tallies[result[id]].id == kept
    }
  }

  var kept_codes = List.filled(@same_as.size, separator)
  for code, tally in @tallies {
    invariant every done in 0..code {
      kept_codes.get(@tallies[done].id) is some(found)
        and 0 <= found < code
        and @tallies[found].id == @tallies[done].id
    }

    kept_codes[tally.id] = code
  }

  @same_as.map(kept => kept_codes[kept])
}
