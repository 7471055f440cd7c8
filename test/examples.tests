// Worked examples of each public call. The comparisons with a naive scan are in suffixes.tests.

import sim
import suffixes { Anchor, MaximalRepeat, SuffixArray }
import tasks
import ./helpers { answer_for, as_sequences, less, refusal, show }

data Token { kind: Text, line: Int }

fn greater<T: Ordered>(a: T, b: T) -> Bool { a > b }

fn index_of(words: [Str]) -> SuffixArray<u8> { SuffixArray.new(as_sequences(words), less) }

// Describes a fragment's occurrences at the start, at the end, and as the whole.
fn anchored_by(words: [Str], fragment: Str, before: fn(u8, u8) -> Bool) -> List<Text> {
  index = SuffixArray.new(as_sequences(words), before)
  [Anchor.start, Anchor.end, Anchor.whole].map(anchor => {
    hits = index.locate(fragment, before, anchor)
    expect index.count(fragment, before, anchor) == hits.size
    show(hits)
  })
}

fn anchored_in(words: [Str], fragment: Str) -> List<Text> { anchored_by(words, fragment, less) }

// Describes each longest repeat, as its text and its occurrences.
fn repeats_by(words: [Str], before: fn(u8, u8) -> Bool) -> List<Text> {
  sequences = as_sequences(words)
  SuffixArray.new(sequences, before).longest_repeats().map(repeat => {
    "{repeat.fragment(sequences).utf8_lossy()} ({show(repeat.occurrences)})"
  })
}

fn repeats_in(words: [Str]) -> List<Text> { repeats_by(words, less) }

// Describes each repeat, as its text, its number of sequences and its occurrences.
fn describe(repeats: [MaximalRepeat], index: SuffixArray<u8>, words: [Str]) -> List<Text> {
  sequences = as_sequences(words)
  repeats.map(repeat => {
    hits = index.locate_repeat(repeat)
    "{repeat.fragment(sequences).utf8_lossy()}, in {repeat.sequence_count} ({show(hits)})"
  })
}

fn maximal_in(words: [Str], min_length: Int, min_sequences: Int) -> List<Text> {
  index = index_of(words)
  describe(index.maximal_repeats(min_length, min_sequences), index, words)
}

fn longest_shared_in(words: [Str], min_sequences: Int) -> List<Text> {
  index = index_of(words)
  describe(index.longest_shared_repeats(min_sequences), index, words)
}

// This is README.md's comparison for floats.
fn float_before(a: F64, b: F64) -> Bool { a < b or (b.is_nan() and not a.is_nan()) }

// Counting and locating.

test "overlapping occurrences are counted" {
  index = index_of(["banana", "aaaa"])
  expect index.count("ana", less) == 2
  expect index.count("aa", less) == 3
  expect index.count("a", less) == 7
}

test "occurrences are listed by sequence, and then by offset" {
  index = index_of(["banana", "", "anagram"])
  expect show(index.locate("ana", less)) == "0:1 0:3 2:0"
  expect index.locate(each("nab", "x"), less).is_empty()
}

test "a fragment that isn't there isn't found" {
  expect index_of(["banana"]).count(each("nab", "x", "anx", "bananas", "bananaa"), less) == 0
}

test "no match runs into the next sequence" {
  index = index_of(["ab", "", "cd"])
  expect index.count(each("bc", "abcd", "da"), less) == 0
}

test "no byte is reserved, even when all of them are in use" {
  last = each(254, 255)
  bytes = List.filled_by(last + 1, at => u8(at))
  index = SuffixArray.new([bytes, bytes], less)
  for byte in bytes {
    expect index.count([byte], less) == 2
    expect index.count([u8(last), byte], less) == 0
  }
}

test "an empty fragment occurs at every offset, including each end" {
  expect index_of(["ab", ""]).count("", less) == 4
  expect show(index_of(["ab", ""]).locate("", less)) == "0:0 0:1 0:2 1:0"
}

test "an index of no sequences has nothing" { expect index_of([]).count(each("", "a"), less) == 0 }

// Anchors.

test "an anchor keeps just the occurrences that lie there" {
  words = ["banana", "anagram", "ana"]
  expect anchored_in(words, "ana") == ["1:0 2:0", "0:3 2:0", "2:0"]
  expect show(index_of(words).locate("ana", less, :anywhere)) == "0:1 0:3 1:0 2:0"
}

test "equal sequences count separately at each anchor" {
  words = ["abab", "ab", "bab", "abab"]
  expect anchored_in(words, "ab") == ["0:0 1:0 3:0", "0:2 1:0 2:1 3:2", "1:0"]
  expect anchored_in(words, "abab") == ["0:0 3:0", "0:0 3:0", "0:0 3:0"]
}

test "a run of one symbol has one occurrence at each edge, if it's long enough" {
  expect anchored_in(["aaaa", "aa", "a"], "aa") == ["0:0 1:0", "0:2 1:0", "1:0"]
  expect anchored_in(["aaaa", "aa", "a"], "aaaaa") == ["", "", ""]
}

test "a fragment that's only inside a sequence, or absent, is at no edge" {
  expect anchored_in(["xcaty", "cart"], each("cat", "dog")) == ["", "", ""]
}

test "an empty fragment is at each sequence's edges, and is the whole of the empty ones" {
  expect anchored_in(["ab", "", "c"], "") == ["0:0 1:0 2:0", "0:2 1:0 2:1", "1:0"]
  expect anchored_in(["", "a", ""], "") == ["0:0 1:0 2:0", "0:0 1:1 2:0", "0:0 2:0"]
}

test "an index of no sequences has nothing at any anchor" {
  expect anchored_in([], each("", "a")) == ["", "", ""]
}

test "the comparison decides which symbols are the same at each anchor" {
  words = ["Read", "bread", "READ"]
  expect anchored_by(words, "read", (a, b) => a.lower_ascii() < b.lower_ascii())
    == ["0:0 2:0", "0:0 1:1 2:0", "0:0 2:0"]
  expect anchored_in(words, "read") == ["", "1:1", ""]
}

// The longest repeats.

test "a repeat may overlap itself" {
  expect repeats_in(["banana"]) == ["ana (0:1 0:3)"]
  expect repeats_in(["aaaa"]) == ["aaa (0:0 0:1)"]
}

test "no repeat runs into the next sequence" {
  expect repeats_in(["ab", "ab", "ab"]) == ["ab (0:0 1:0 2:0)"]
  expect repeats_in(["a", "b", "ab"]) == ["a (0:0 2:0)", "b (1:0 2:1)"]
}

test "repeats that tie are all returned, in the order that they first appear" {
  expect repeats_in(["yz-ab", "ab+yz"]) == ["yz (0:0 1:3)", "ab (0:3 1:0)"]
}

test "single symbols can be the longest repeats" {
  expect repeats_in(["abcd", "dcba"])
    == ["a (0:0 1:3)", "b (0:1 1:2)", "c (0:2 1:1)", "d (0:3 1:0)"]
}

test "there's no repeat if no symbol occurs twice" {
  expect repeats_in([]).is_empty()
  expect repeats_in(["", ""]).is_empty()
  expect repeats_in(["abc", "d"]).is_empty()
}

// Maximal repeats, and the longest shared ones.

test "maximal repeats are listed from the longest, and then by first occurrence" {
  expect maximal_in(["mississippi"], 1, 1) == [
    "issi, in 1 (0:1 0:4)",
    "i, in 1 (0:1 0:4 0:7 0:10)",
    "s, in 1 (0:2 0:3 0:5 0:6)",
    "p, in 1 (0:8 0:9)",
  ]
}

test "maximal repeats that are too short are left out" {
  expect maximal_in(["mississippi"], 4, 1) == ["issi, in 1 (0:1 0:4)"]
}

test "maximal repeats that are in too few sequences are left out" {
  words = ["xabcdy", "zabcdw", "qbcr"]
  expect maximal_in(words, 2, 1) == ["abcd, in 2 (0:1 1:1)", "bc, in 3 (0:2 1:2 2:1)"]
  expect maximal_in(words, 2, 3) == ["bc, in 3 (0:2 1:2 2:1)"]
}

test "a sequence counts once, however often it has a repeat" {
  words = ["abcdxabcd", "cdy", "zcd"]
  expect maximal_in(words, 1, 1) == ["abcd, in 1 (0:0 0:5)", "cd, in 3 (0:2 0:7 1:0 2:1)"]
  expect maximal_in(words, 1, 2) == ["cd, in 3 (0:2 0:7 1:0 2:1)"]
  expect maximal_in(words, 1, 4).is_empty()
}

test "equal sequences count separately, and a minimum below 1 acts as 1" {
  minimum = each(1, 0, Int.min_value())
  expect maximal_in(["ab", "", "ab", "ab"], minimum, minimum) == ["ab, in 3 (0:0 2:0 3:0)"]
}

test "no maximal repeat runs into the next sequence" {
  expect maximal_in(["a", "b", "ab"], 1, 1) == ["a, in 2 (0:0 2:0)", "b, in 2 (1:0 2:1)"]
}

test "the comparison that built the index decides whether a repeat can be extended" {
  words = ["Xab1", "xab2"]
  index = SuffixArray.new(as_sequences(words), (a, b) => a.lower_ascii() < b.lower_ascii())
  expect describe(index.maximal_repeats(1, 1), index, words) == ["Xab, in 2 (0:0 1:0)"]
  expect maximal_in(words, 1, 1) == ["ab, in 2 (0:1 1:1)"]
}

test "there's no maximal repeat if no symbol occurs twice" {
  expect maximal_in([], 0, 0).is_empty()
  expect maximal_in(["", ""], 0, 0).is_empty()
  expect maximal_in(["abc", "d"], 0, 0).is_empty()
}

test "a minimum that nothing reaches gives no maximal repeats" {
  expect maximal_in(["mississippi"], each(5, 1 << 32, Int.max_value()), 1).is_empty()
  expect maximal_in(["mississippi"], 1, each(2, 1 << 32, Int.max_value())).is_empty()
}

test "the longest shared repeats are the longest that enough sequences have" {
  words = ["xyzab", "abxyz", "xyqab"]
  expect longest_shared_in(words, each(-1, 0, 1, 2)) == ["xyz, in 2 (0:0 1:2)"]
  expect longest_shared_in(words, 3) == ["xy, in 3 (0:0 1:2 2:0)", "ab, in 3 (0:3 1:0 2:3)"]
  expect longest_shared_in(words, each(4, 1 << 32, Int.max_value())).is_empty()
}

test "an index of no sequences has no longest shared repeats" {
  expect longest_shared_in([], each(0, 1)).is_empty()
}

// A repeat's fragment.

test "a repeat's fragment only needs its first occurrence" {
  (index, sequences) = (index_of(["banana"]), as_sequences(["bana"]))
  expect index.longest_repeats().map(repeat => repeat.fragment(sequences).utf8_lossy()) == ["ana"]
  expect index.maximal_repeats(3, 1).map(repeat => repeat.fragment(sequences).utf8_lossy())
    == ["ana"]
}

test "asking for a fragment panics if the sequences can't hold its first occurrence" {
  sim.allow_panics(2)
  index = index_of(["banana"])
  (repeat, entry) = (index.longest_repeats()[0], index.maximal_repeats(3, 1)[0])
  sequences = each(as_sequences(["ban"]), as_sequences([]))
  expect tasks.isolated(() => repeat.fragment(sequences).size) fails tasks.StopReport { .. }
  expect tasks.isolated(() => entry.fragment(sequences).size) fails tasks.StopReport { .. }
}

// Repeats from another index.

test "a repeat from another index is refused, whatever this one's size" {
  sim.allow_panics(1)
  banana = index_of(["banana"])
  repeats = banana.maximal_repeats(3, 1)
  expect describe(repeats, banana, ["banana"]) == ["ana, in 1 (0:1 0:3)"]
  other = each(index_of(["uvwxyz"]), index_of(["a"]), index_of([]))
  expect answer_for(repeats[0], other) == refusal
}

test "a repeat from another index is refused, even if this one has the same fragment" {
  sim.allow_panics(2)
  expect maximal_in(["abcab"], 1, 1) == ["ab, in 1 (0:0 0:3)"]
  expect maximal_in(["ababc"], 1, 1) == ["ab, in 1 (0:0 0:2)"]
  (one, other) = (index_of(["abcab"]), index_of(["ababc"]))
  expect answer_for(one.maximal_repeats(1, 1)[0], other) == refusal
  expect answer_for(other.maximal_repeats(1, 1)[0], one) == refusal
}

test "a longest shared repeat is refused by an index whose sequences are cut elsewhere" {
  sim.allow_panics(2)
  expect longest_shared_in(["ab", "ab", "c"], 2) == ["ab, in 2 (0:0 1:0)"]
  expect longest_shared_in(["ab", "abc"], 2) == ["ab, in 2 (0:0 1:0)"]
  (one, other) = (index_of(["ab", "ab", "c"]), index_of(["ab", "abc"]))
  expect answer_for(one.longest_shared_repeats(2)[0], other) == refusal
  expect answer_for(other.longest_shared_repeats(2)[0], one) == refusal
}

test "a repeat is refused by an index of the same sequences whose comparison ranks them otherwise" {
  sim.allow_panics(2)
  sequences = as_sequences(["Xab1", "xab2"])
  caseless = SuffixArray.new(sequences, (a, b) => a.lower_ascii() < b.lower_ascii())
  plain = SuffixArray.new(sequences, less)
  expect answer_for(caseless.maximal_repeats(1, 1)[0], plain) == refusal
  expect answer_for(plain.maximal_repeats(1, 1)[0], caseless) == refusal
}

test "a copy of an index, or one that's built again, locates its repeats" {
  index = index_of(["mississippi"])
  repeat = index.maximal_repeats(4, 1)[0]
  expect answer_for(repeat, index) == "0:1 0:4"
  expect answer_for(repeat, copy index) == "0:1 0:4"
  expect answer_for(repeat, index_of(["mississippi"])) == "0:1 0:4"
}

test "an index of another type of symbol locates a repeat only if it ranks alike" {
  sim.allow_panics(1)
  repeat = index_of(["banana"]).maximal_repeats(3, 1)[0]
  numbers: List<List<Int>> = [[20, 10, 30, 10, 30, 10]]
  expect answer_for(repeat, SuffixArray.new(numbers, less)) == "0:1 0:3"
  expect answer_for(repeat, SuffixArray.new(numbers, greater)) == refusal
}

// Symbols and comparisons.

test "only the comparison decides which symbols are the same" {
  tokens: List<Token> = [
    Token { kind: "name", line: 1 },
    Token { kind: "dot", line: 1 },
    Token { kind: "name", line: 2 },
  ]

  index = SuffixArray.new([tokens], (a, b) => a.kind > b.kind)
  expect index.count([Token { kind: "name", line: 9 }], (a, b) => a.kind > b.kind) == 2
}

test "a descending comparison gives the same answers, in the same order" {
  words = ["yz-ab", "ab+yz"]
  index = SuffixArray.new(as_sequences(words), greater)
  expect repeats_by(words, greater) == ["yz (0:0 1:3)", "ab (0:3 1:0)"]
  expect describe(index.maximal_repeats(1, 1), index, words)
    == ["yz, in 2 (0:0 1:3)", "ab, in 2 (0:3 1:0)"]
  expect show(index.locate("ab", greater)) == "0:3 1:0"
  expect anchored_by(words, "ab", greater) == ["1:0", "0:3", ""]
}

test "the least and the greatest Int are symbols like any other" {
  (high, low) = (Int.max_value(), Int.min_value())
  sequences: List<List<Int>> = [[high, low, high, low, 0], [low, 0]]
  index = SuffixArray.new(sequences, less)
  expect show(index.locate([high, low], less)) == "0:0 0:2"
  expect show(index.locate([low, 0], less, :end)) == "0:3 1:0"
  expect show(index.locate([low, 0], less, :whole)) == "1:0"
  expect index.locate([0, low], less).is_empty()
}

test "one NaN spoils an index that's built with the plain order, as README.md warns" {
  sequences: List<List<F64>> = [[F64.nan(), 1.0, 2.0, 3.0]]
  expect SuffixArray.new(sequences, (a, b) => a < b).count([7.0], (a, b) => a < b) == 4
}

test "with the comparison for floats, NaN is a symbol like any other" {
  sequences: List<List<F64>> = [[F64.nan(), 1.0, 2.0, 3.0]]
  index = SuffixArray.new(sequences, float_before)
  expect index.count([7.0], float_before) == 0
  expect show(index.locate([2.0], float_before)) == "0:2"
  expect show(index.locate([F64.nan()], float_before)) == "0:0"
  expect index.longest_repeats().is_empty()
}

test "with the comparison for floats, a repeat can have a NaN and either zero" {
  sequences: List<List<F64>> = [[0.0, F64.nan(), -0.0, F64.nan(), 1.0]]
  index = SuffixArray.new(sequences, float_before)
  expect show(index.locate([-0.0], float_before)) == "0:0 0:2"
  repeats = index.longest_repeats()
  expect repeats.size == 1 and repeats[0].length == 2
  expect show(repeats[0].occurrences) == "0:0 0:2"
}

test "the comparison for floats puts all NaNs together at the end, and both zeros together" {
  ranked = [
    (0, -F64.infinity()),
    (1, -1.0),
    (2, -0.0),
    (2, 0.0),
    (3, F64.max_value()),
    (4, F64.infinity()),
    (5, F64.nan()),
    (5, F64.from_bits(0xfff8_0000_0000_0001)),
  ]

  for (rank, number) in ranked {
    for (other_rank, other) in ranked { expect float_before(number, other) == (rank < other_rank) }
  }
}

test "symbols can borrow" {
  line = "to be or not to {"be"}"
  index = SuffixArray.new([line.words().list()], less)
  expect index.count(["to", "be"], less) == 2
}

test "changing the sequences afterwards doesn't change the index" {
  var sequences: List<List<Text>> = [["a", "b"]]
  index = SuffixArray.new(sequences, less)
  sequences[0][0].add("x")
  sequences.clear()
  expect index.count(["a", "b"], less) == 1
}

test "a comparison that uses <= is refused" {
  sim.allow_panics(2)
  sequences = [List.filled_by(each(1, 100), at => 1 + at)]
  index = SuffixArray.new(sequences, less)
  expect tasks.isolated(() => SuffixArray.new(sequences, (a, b) => a <= b)) fails tasks.StopReport {
    ..,
  }

  expect tasks.isolated(() => index.count([1], (a, b) => a <= b)) fails tasks.StopReport { .. }
}

test "the comparison may edit what it captures, and wait" {
  var calls = 0
  index = SuffixArray.new([List.filled_by(each(3, 30), at => at)], (a, b) => {
    calls += 1
    _ = tasks.sleep(1ms)
    a < b
  })

  expect calls > 0 and index.count([1, 2], less) == 1
}
