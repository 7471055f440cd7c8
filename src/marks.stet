// A set of small numbers, with a bit for each.

pub type Marks { words: List<u64> }

// It can hold the numbers from 0 to `last`.
pub fn Marks.new(last: Size) -> Marks { Marks { words: List.filled(last / 64 + 1, u64(0)) } }

pub inline fn Marks.add(edit self, number: Size) { @words[number / 64] |= u64(1) << (number % 64) }

pub inline fn Marks.has(self, number: Size) -> Bool {
  (@words[number / 64] >> (number % 64)) & 1 == 1
}

// Visits the members in ascending order.
pub inline fn Marks.each(self, visit: fn(Size)) {
  for at, word in @words {
    var rest = word
    while rest != 0 {
      visit(64 * at + rest.trailing_zeros())
      rest &= rest - 1
    }
  }
}

// Says how many members are less than a number, in constant time.
pub type Ranks { words: List<(u64, Size)> }

pub fn Marks.ranks(self) -> Ranks {
  var count = 0
  words = @words.map(word => {
    count += word.count_ones()
    (word, Size(count - word.count_ones()))
  })

  Ranks { words }
}

pub inline fn Ranks.of(self, number: Size) -> Size {
  (word, before) = @words[number / 64]
  before + (word & ((u64(1) << (number % 64)) - 1)).count_ones()
}
