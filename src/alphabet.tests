import random

fn less(a: Int, b: Int) -> Bool { a < b }

fn Alphabet.code_count(self) -> Size {
  match self {
    :few(few) => few.last_code + 1
    :many(tree) => tree.size() + 1
  }
}

// Returns the alphabet and the text.
fn ranked<Symbol: Copy + Owned>(
  sequences: [List<Symbol>],
  before: fn(Symbol, Symbol) -> Bool,
) -> (Alphabet<Symbol>, List<Int>) {
  (alphabet, text) = rank_symbols(sequences, u32.max_value(), before)
  expect text.code_count == alphabet.code_count()
  (alphabet, List.filled_by(text.size, at => text.code(at)))
}

test "a symbol's code is its rank, and a separator follows each sequence" {
  (alphabet, text) = ranked<Int>([[70, -5, 70], [], [0]], less)
  expect text == [3, 1, 3, 0, 0, 2, 0]
  expect alphabet.code_count() == 4
  :few(few) = alphabet else panic("three symbols are few")
  expect few.key([0, 70], less) == some(0b10_11)
  expect few.key([0, each(-6, 1, 71)], less) is none
}

test "codes count the different symbols that come before" (sequences: List<List<u8>>) {
  // Numbers with the same tens tie, and larger ones come first.
  (alphabet, text) = ranked(sequences, (a, b) => a / 10 > b / 10)
  tens = Set.of(sequences.flatten().map(number => number / 10))
  var expected = List<Int>()
  for sequence in sequences {
    for number in sequence { expected.push(1 + tens.count(ten => ten > number / 10)) }
    expected.push(0)
  }

  expect text == expected
  expect alphabet.code_count() == tens.size + 1
}

fn comparisons_to_rank(symbols: List<Int>) -> Int {
  var comparisons = 0
  _ = ranked<Int>([symbols], (a, b) => {
    comparisons += 1
    a < b
  })

  comparisons
}

test "ranking takes no more comparisons than a few sorts would" {
  size = 1 << 13
  run_length = each(1, 2, 90)
  step = each(1, -1, 5003)
  symbols = List.filled_by(size, at => at / run_length * step % size)
  expect comparisons_to_rank(symbols) <= 4 * size * 13
}

test "a few different symbols take a few comparisons each, however many there are" {
  expect comparisons_to_rank(List.filled_by(20_000, at => at % 4)) <= 5 * 20_000
}

test "a new symbol can come at any point, on either side of the limit for a few" (seed: u32) {
  kind_count = each(2, 7, 8, 15, 16, 200)
  var rng = random.new(seed), kinds = List.filled_by(kind_count, kind => 1 + kind)
  rng.shuffle(edit kinds)
  var sequence = List<Int>()
  for seen, kind in kinds {
    sequence.push(kind)
    for _ in 0..rng.below(20) { sequence.push(kinds[rng.below(seen + 1)]) }
  }

  cut = rng.below(sequence.size)
  (first, second) = (sequence[..cut].list(), sequence[cut..].list())
  (alphabet, text) = ranked([first, second], less)
  expect text == first + [0] + second + [0]
  expect (alphabet is :few(_)) == (kind_count < 16)
}

test "no id is as large as the text's size" (sequences: List<List<Int>>) {
  var ids = Ids.new(0, 0)
  _ = ranking.rank(sequences, edit ids, less)
  expect ids is :short(numbers) and numbers.all(id => id < numbers.size)
}
