// Finds symbols of many kinds. A symbol of any type can't be hashed, so the aim is to make few
// comparisons, and to wait for little memory.
//
// A search makes one comparison at each step, and ends with a *floor*: the code of the last symbol
// that doesn't come after the one that's wanted, or `unknown`. One more says whether those two tie.
// It starts in a tree that's small enough to stay in the cache, where common symbols are found
// soonest. For a rare symbol that only gives a range of floors, and the sorted list does the rest.

import ./cell { prefetch_distance }
import ./codes { CodeRange, first_symbol_code, unknown }
import ./symbol_order { floor_divides, floor_of, has_code, is_ranked }

pub type SymbolTree<Symbol> {
  pub readonly symbols: List<Symbol>,

  // These are stored a level at a time, so that the busy ones share cache lines.
  nodes: List<Node<Symbol>>,
  leaves: List<CodeRange>,

  // The floors that each node divides between its children.
  spans: ProofOnly<List<CodeRange>>,
}
  claim @spans.size == @nodes.size and @nodes.is_empty() == @symbols.is_empty()
  claim (@spans.first() else @leaves.first()) == CodeRange { low: unknown, high: @symbols.size }
  claim every leaf in @leaves { leaf.low <= leaf.high <= @symbols.size }
  claim every at, node in @nodes { divides_span(node, at, @symbols, @spans, @leaves) }

// The floors under a child.
spec fn span_of(child: Int, spans: [CodeRange], leaves: [CodeRange]) -> CodeRange {
  require 0 < child < spans.size or -leaves.size < child <= 0

  if child > 0 { spans[child] } else { leaves[-child] }
}

// Whether a node's children come after it, and share out its floors at its symbol's code.
spec fn divides_span<Symbol>(
  node: Node<Symbol>,
  at: Int,
  symbols: [Symbol],
  spans: [CodeRange],
  leaves: [CodeRange],
) -> Bool {
  require 0 <= at < spans.size

  if not every child in node.children { at < child < spans.size or -leaves.size < child <= 0 } {
    return false
  }

  (lower, upper) =
    (span_of(node.children[0], spans, leaves), span_of(node.children[1], spans, leaves))
  spans[at].low == lower.low <= lower.high
    and lower.high + 1 == upper.low <= upper.high <= symbols.size
    and upper.high == spans[at].high
    and identical(node.symbol, symbols[upper.low - first_symbol_code])
}

// A positive child is a node's position. Any other is minus a leaf's.
type Node<Symbol> { symbol: Symbol, children: [i32; 2] }

// A range of floors gets a node if more than one search in this many is expected to end there.
const rarest_node = 16_384

// The symbols have to be in order, with no ties, and each code has a weight. A symbol that has 1/n
// of the total weight is found in about log n comparisons.
pub fn SymbolTree.new<Symbol: Copy>(
  take symbols: List<Symbol>,
  weights: [Int],
  rarest: Int = rarest_node,
) -> SymbolTree<Symbol> {
  require weights.size == first_symbol_code + symbols.size
  from symbols
  claim identical(result.symbols, symbols)

  var totals: List<Int> = [0]
  totals.reserve_exact(weights.size)
  for code, weight in weights { totals.push(totals[code] + weight) }

  var nodes = List<Node<Symbol>>(), leaves = List<CodeRange>(), waiting = Deque<CodeRange>()
  everything = CodeRange { low: unknown, high: symbols.size }
  if symbols.is_empty() { leaves.push(everything) } else { waiting.push_back(everything) }
  spec var spans = waiting.items()
  while waiting.pop_front() is some(range) {
    invariant spans.size == nodes.size + waiting.size and spans[nodes.size..] == waiting.items()
    invariant (spans.first() else leaves.first()) == everything
      and (spans.size > 0) == (symbols.size > 0)
    invariant every span in spans { span.low < span.high <= symbols.size }
    decreases waiting.items().sum(span => span.high - span.low)

    middle = weighted_middle(totals, range)
    halves = [CodeRange { ..range, high: middle - 1 }, CodeRange { ..range, low: middle }]
    var children: [i32; 2] = [0, 0]
    for side, half in halves {
      weight = totals[half.high + 1] - totals[half.low]
      if half.low < half.high and weight > totals[weights.size] / rarest {
        waiting.push_back(half)
        spec spans = spans + [half]
        children[side] = i32(nodes.size + waiting.size)
      } else {
        children[side] = i32(-leaves.size)
        leaves.push(half)
      }
    }

    nodes.push(Node { symbol: symbols[middle - first_symbol_code], children })
  }

  SymbolTree { symbols, nodes, leaves, spans: proof_only(spans) }
}

// Returns where the upper half starts, when a range of codes is split most evenly by weight.
fn weighted_middle(totals: [Int], range: CodeRange) -> Int {
  require range.low < range.high < totals.size - 1
  claim range.low < result <= range.high

  twice_half = totals[range.low] + totals[range.high + 1]
  first = range.low + 1
  at = first + totals[first..range.high].partition_point(total => 2 * total < twice_half)
  if at > first and totals[at - 1] + totals[at] > twice_half { at - 1 } else { at }
}

pub fn SymbolTree.size(self) -> Size { @symbols.size }

pub fn SymbolTree.symbol(self, code: Int) -> read Symbol { @symbols[code - first_symbol_code] }

pub inline fn SymbolTree.prefetch(self, code: Int) { @symbols.prefetch(code - first_symbol_code) }

// Returns a range that has the symbol's floor, and counts how often the range was halved. It's just
// the floor unless that count reaches the limit.
pub fn SymbolTree.floor_range(
  self,
  symbol: Symbol,
  limit: Int,
  edit halvings: Int,
  before: fn(Symbol, Symbol) -> Bool,
) -> CodeRange {
  spec floor = floor_of(@symbols, symbol, before)
  claim result.low <= result.high <= @symbols.size
  claim result.low == result.high or halvings >= limit
  claim halvings <= old halvings + @nodes.size + @symbols.size + 1
  claim if is_ranked(@symbols, before) { result.low <= floor <= result.high }

  if @nodes.is_empty() { return @leaves[0] }
  var at = 0
  loop {
    invariant 0 <= at < @nodes.size and halvings <= old halvings + at
    invariant if is_ranked(@symbols, before) { @spans[at].low <= floor <= @spans[at].high }
    decreases @nodes.size - at

    node = @nodes[at]
    for child in node.children { @nodes.prefetch(child) }
    at = node.children[Int(not before(symbol, node.symbol))]
    halvings += 1
    prove if is_ranked(@symbols, before) {
      span_of(at, @spans, @leaves).low <= floor <= span_of(at, @spans, @leaves).high
    } by {
      floor_divides(@symbols, symbol, before)
    }

    if at <= 0 { break }
  }

  // Each step makes three comparisons, so that they wait for memory together.
  var low: Int = @leaves[-at].low, size = @leaves[-at].high + 1 - low
  while size >= 4 and halvings < limit {
    invariant halvings + size <= old halvings + @nodes.size + @symbols.size + 1
    invariant if is_ranked(@symbols, before) { low <= floor < low + size }

    step = size / 4
    var passed = 0
    for probe in 1..4 { @prefetch(low + probe * step) }
    for probe in 1..4 {
      invariant if is_ranked(@symbols, before) {
        low + passed * step <= floor and (passed == probe - 1 or floor < low + (passed + 1) * step)
      }

      passed += Int(not before(symbol, @symbol(low + probe * step)))
    }

    low += passed * step
    size = if passed == 3 { size - 3 * step } else { step }
    halvings += 2
  }

  if halvings >= limit { return CodeRange { low, high: low + size - 1 } }
  var found = low
  for code in low + 1..low + size {
    invariant if is_ranked(@symbols, before) { found == min(floor, code - 1) }

    found += Int(not before(symbol, @symbol(code)))
  }

  halvings += size / 2
  CodeRange { low: found, high: found }
}

// The symbol is a slice of one, so that it can be prefetched. The number is the caller's.
pub data Search<Symbol> { symbol: [Symbol], number: Int } where symbol.size == 1

// If the symbol was found, its floor is its code.
pub data Answer { floor: Size, is_found: Bool }

pub spec fn SymbolTree.is_answer(
  self,
  answer: Answer,
  symbol: Symbol,
  before: fn(Symbol, Symbol) -> Bool,
) -> Bool {
  answer.floor == floor_of(@symbols, symbol, before)
    and answer.is_found == has_code(@symbols, symbol, before)
}

spec fn SymbolTree.brackets(
  self,
  range: CodeRange,
  search: Search<Symbol>,
  before: fn(Symbol, Symbol) -> Bool,
) -> Bool {
  range.low <= floor_of(@symbols, search.symbol[0], before) <= range.high <= @symbols.size
}

// Looks up a batch of symbols, in a third of the time that they'd take one by one. The searches are
// divided at each node as in quicksort, so that no branch depends on a comparison's answer, and no
// search waits for another's memory. That reorders them, and the answers are in the new order.
pub fn SymbolTree.find_all(
  self,
  edit searches: [Search<Symbol>],
  before: fn(Symbol, Symbol) -> Bool,
) -> List<Answer> {
  claim result.size == searches.size and is_permutation(searches, old searches)
  claim if is_ranked(@symbols, before) {
    every at, search in searches { @is_answer(result[at], search.symbol[0], before) }
  }

  var ranges = @leaves_for(edit searches, before), answers = List<Answer>()
  answers.reserve(searches.size)
  for batch in 0..searches.size.ceil_div(side_by_side) {
    invariant ranges.size == searches.size
      and answers.size == min(batch * side_by_side, searches.size)

    start = batch * side_by_side
    end = min(start + side_by_side, searches.size)
    @close_in(searches[start..end], edit ranges[start..end], before)
    for at in start..end {
      invariant if is_ranked(@symbols, before) {
        every done, answer in answers { @is_answer(answer, searches[done].symbol[0], before) }
      }

      floor = ranges[at].low
      is_found = floor != unknown and not before(@symbol(floor), searches[at].symbol[0])
      prove if is_ranked(@symbols, before) {
        @is_answer(Answer { floor, is_found }, searches[at].symbol[0], before)
      } by {
        floor_divides(@symbols, searches[at].symbol[0], before)
      }

      answers.push(Answer { floor, is_found })
    }
  }

  answers
}

// Some searches that have all come to one node.
type Group { node: i32, start: Int, end: Int }

// Takes the searches down the tree, and returns the leaf that each comes to.
fn SymbolTree.leaves_for(
  self,
  edit searches: [Search<Symbol>],
  before: fn(Symbol, Symbol) -> Bool,
) -> List<CodeRange> {
  claim result.size == searches.size and is_permutation(searches, old searches)
  claim if is_ranked(@symbols, before) {
    every at, range in result { @brackets(range, searches[at], before) }
  }

  everything = CodeRange { low: unknown, high: @symbols.size }
  var sides = List.filled(searches.size, u8(0))
  var ranges = List.filled(searches.size, everything), groups = List<Group>()
  if not @nodes.is_empty() { groups.push(Group { node: 0, start: 0, end: searches.size }) }
  while groups.pop() is some(group) {
    invariant ranges.size == searches.size and is_permutation(searches, old searches)
    invariant every late, each in groups {
      0 <= each.node < @nodes.size
        and 0 <= each.start <= each.end <= searches.size
        and (every early in 0..late { groups[early].end <= each.start })
        and every at in each.start..each.end { ranges[at] == everything }
    }

    invariant if is_ranked(@symbols, before) {
      (every at, range in ranges { @brackets(range, searches[at], before) })
        and every each in groups {
          every at in each.start..each.end { @brackets(@spans[each.node], searches[at], before) }
        }
    }

    decreases groups.sum(each => @width_of(each.node))

    node = @nodes[group.node]
    for child in node.children { @nodes.prefetch(child) }
    (start, end) = (group.start, group.end)
    spec was = searches
    middle =
      start + divide(edit searches[start..end], edit sides[..end - start], node.symbol, before)
    prove is_permutation(searches, was)
    prove if is_ranked(@symbols, before) {
      every search in searches[start..end] { @brackets(@spans[group.node], search, before) }
    } by {
      permutation_all(
        searches[start..end],
        was[start..end],
        search => @brackets(@spans[group.node], search, before),
      )
    }

    prove every at in start..end {
      if is_ranked(@symbols, before) {
        @brackets(span_of(node.children[Int(at >= middle)], @spans, @leaves), searches[at], before)
      }
    } by {
      prove identical(searches[at], searches[start..end][at - start])
      floor_divides(@symbols, searches[at].symbol[0], before)
    }

    @send_on(Group { node: node.children[0], start, end: middle }, edit groups, edit ranges)
    @send_on(Group { node: node.children[1], start: middle, end }, edit groups, edit ranges)
  }

  ranges
}

spec fn SymbolTree.width_of(self, node: Int) -> Int {
  claim result >= 0

  if @spans.get(node) is some(span) { max(span.high - span.low, 0) } else { 0 }
}

// Here the group's node is a child, which may be a leaf.
inline fn SymbolTree.send_on(
  self,
  group: Group,
  edit groups: List<Group>,
  edit ranges: [CodeRange],
) {
  if group.node <= 0 {
    ranges[group.start..group.end].fill(@leaves[-group.node])
  } else if group.start < group.end {
    groups.push(group)
  }
}

// Moves the searches for symbols that come before the pivot to the front, and counts them.
fn divide<Symbol>(
  edit searches: [Search<Symbol>],
  edit sides: [u8],
  pivot: Symbol,
  before: fn(Symbol, Symbol) -> Bool,
) -> Size {
  require sides.size == searches.size
  claim result <= searches.size and is_permutation(searches, old searches)
  claim every at, search in searches { (at < result) == before(search.symbol[0], pivot) }

  for at, search in searches {
    if searches.get(at + prefetch_distance) is some(ahead) { ahead.symbol.prefetch(0) }
    sides[at] = u8(Int(before(search.symbol[0], pivot)))
  }

  var count = 0
  for at, is_before in sides {
    invariant 0 <= count <= at and is_permutation(searches, old searches)
    invariant every done in 0..at { (done < count) == before(searches[done].symbol[0], pivot) }

    searches.swap(at, count)
    count += is_before
  }

  count
}

const side_by_side = 128

// Narrows each range to its search's floor, by binary searches that all take a step together.
fn SymbolTree.close_in(
  self,
  searches: [Search<Symbol>],
  edit ranges: [CodeRange],
  before: fn(Symbol, Symbol) -> Bool,
) {
  spec is_ready = is_ranked(@symbols, before)
    and every at, range in old ranges { @brackets(range, searches[at], before) }
  require ranges.size == searches.size <= side_by_side
  claim every range in ranges { range.low >= range.high }
  claim if is_ready {
    every at, range in ranges { @brackets(range, searches[at], before) }
  }

  var open = [u8(0); side_by_side], open_count = 0
  for at, range in ranges {
    invariant 0 <= open_count <= at and are_open(open[..open_count], ranges, at)

    @prefetch((range.low + range.high + 1) >> 1)
    searches[at].symbol.prefetch(0)
    open[open_count] = u8(at)
    open_count += Int(range.low < range.high)
  }

  spec var widest = 1 << 56
  while open_count > 0 {
    invariant 0 <= open_count <= ranges.size and are_open(open[..open_count], ranges, ranges.size)
    invariant widest >= 0 and every range in ranges { range.high - range.low <= widest }

    decreases widest

    spec listed = open[..open_count]
    spec was = ranges
    var kept = 0
    for next in 0..open_count {
      spec done = if next == 0 { 0 } else { listed[next - 1] + 1 }

      invariant 0 <= kept <= next
        and every later in next..open_count { open[later] == listed[later] }
      invariant are_open(open[..kept], ranges, done)
      invariant every at, range in ranges {
        if at < done { range.high - range.low < widest } else { range == was[at] }
      }

      invariant if is_ready {
        every at, range in ranges { @brackets(range, searches[at], before) }
      }

      at = open[next]
      prove every skipped in done..at { ranges[skipped].low >= ranges[skipped].high }
      edit range = ranges[at]
      @halve(edit range, searches[at], before)
      open[kept] = at
      kept += Int(range.low < range.high)
    }

    spec widest = widest - 1
    open_count = kept
  }
}

// Whether these are, in order, just the positions before `end` that have several floors.
spec fn are_open(open: [u8], ranges: [CodeRange], end: Int) -> Bool {
  end <= ranges.size
    and (every late, at in open {
      at < end and ranges[at].low < ranges[at].high and every early in 0..late { open[early] < at }
    })
    and every at in 0..end {
      if ranges[at].low < ranges[at].high { open.any(each => each == at) }
    }
}

inline fn SymbolTree.halve(
  self,
  edit range: CodeRange,
  search: Search<Symbol>,
  before: fn(Symbol, Symbol) -> Bool,
) {
  claim if old range.low < old range.high {
    range.high - range.low < old range.high - old range.low
  }

  claim if is_ranked(@symbols, before)
      and old range.low < old range.high
      and @brackets(old range, search, before) {
    @brackets(range, search, before)
  } by {
    floor_divides(@symbols, search.symbol[0], before)
  }

  middle = (range.low + range.high + 1) >> 1
  is_before = Int(before(search.symbol[0], @symbol(middle)))
  range.low = middle + is_before * (range.low - middle)
  range.high += is_before * (middle - 1 - range.high)
  @prefetch((range.low + range.high + 1) >> 1)
}
