// The slow and obvious answers, written from the spec. They use none of the package's code.

// Returns the sequence and offset of each occurrence.
pub fn scan(sequences: [List<Int>], fragment: [Int]) -> List<(Int, Int)> {
  var found = List<(Int, Int)>()
  for number, sequence in sequences {
    for offset in 0..=sequence.size {
      if sequence[offset..].starts_with(fragment) { found.push((number, offset)) }
    }
  }

  found
}
