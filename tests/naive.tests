// The slow and obvious answers, written from the spec. They use none of the package's code.

// Returns the sequence and offset of each occurrence.
pub fn scan(sequences: [List<Int>], fragment: [Int]) -> List<(Int, Int)> {
  var found = List<(Int, Int)>()
  for number, sequence in sequences {
    for offset in 0..=sequence.size {
      if sequence[offset..].starts_with(fragment) { found.push((number, offset)) }
    }
  }

  found
}

// Returns each longest fragment that occurs twice, in the order that they first appear.
pub fn longest_repeats(sequences: [List<Int>]) -> List<List<Int>> {
  var longest = List<List<Int>>(), length = 1
  loop {
    var counts = Map<List<Int>, Int>()
    for sequence in sequences {
      for end in length..=sequence.size { counts.increment(sequence[end - length..end].list()) }
    }

    repeated = counts.keys().filter(fragment => counts.get(fragment) != 1)
    if repeated.is_empty() { return longest }
    longest = repeated
    length += 1
  }
}
