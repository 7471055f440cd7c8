// The slow and obvious answers, written from the spec. They use none of the package's code, apart
// from the record that it gives places in.

import /src/layout { Occurrence }

// Returns each occurrence, by sequence and then by offset.
pub fn scan(sequences: [List<Int>], fragment: [Int]) -> List<Occurrence> {
  var found = List<Occurrence>()
  for number, sequence in sequences {
    for offset in 0..=sequence.size {
      if sequence[offset..].starts_with(fragment) {
        found.push(Occurrence { sequence: number, offset })
      }
    }
  }

  found
}

// The same, for those that begin where their sequence does.
pub fn scan_starts(sequences: [List<Int>], fragment: [Int]) -> List<Occurrence> {
  var found = List<Occurrence>()
  for number, sequence in sequences {
    if sequence.starts_with(fragment) { found.push(Occurrence { sequence: number, offset: 0 }) }
  }

  found
}

// The same, for those that end where their sequence does.
pub fn scan_ends(sequences: [List<Int>], fragment: [Int]) -> List<Occurrence> {
  var found = List<Occurrence>()
  for number, sequence in sequences {
    if sequence.ends_with(fragment) {
      found.push(Occurrence { sequence: number, offset: sequence.size - fragment.size })
    }
  }

  found
}

// The same, for those that are an entire sequence.
pub fn scan_wholes(sequences: [List<Int>], fragment: [Int]) -> List<Occurrence> {
  var found = List<Occurrence>()
  for number, sequence in sequences {
    if sequence == fragment { found.push(Occurrence { sequence: number, offset: 0 }) }
  }

  found
}

// Returns how often each fragment of this length occurs, in the order that they first appear.
fn fragment_counts(sequences: [List<Int>], length: Int) -> Map<List<Int>, Int> {
  var counts = Map<List<Int>, Int>()
  for sequence in sequences {
    for end in length..=sequence.size { counts.increment(sequence[end - length..end].list()) }
  }

  counts
}

// Returns each longest fragment that occurs twice, in the order that they first appear.
pub fn longest_repeats(sequences: [List<Int>]) -> List<List<Int>> {
  var longest = List<List<Int>>(), length = 1
  loop {
    counts = fragment_counts(sequences, length)
    repeated = counts.keys().filter(fragment => counts.get(fragment) != 1)
    if repeated.is_empty() { return longest }
    longest = repeated
    length += 1
  }
}

// Returns each fragment that occurs twice, and less often with any symbol added at either end. The
// longest come first, and equal lengths are in the order that they first appear.
pub fn maximal_repeats(sequences: [List<Int>]) -> List<List<Int>> {
  var maximal = List<List<Int>>(), length = 1, counts = fragment_counts(sequences, 1)
  while counts.any((_, count) => count >= 2) {
    longer = fragment_counts(sequences, length + 1)
    var extendable = Set<List<Int>>()
    for fragment, count in longer {
      for part in [fragment[1..], fragment[..length]] {
        if counts.get(part) == count { extendable.add(part.list()) }
      }
    }

    repeated = counts.keys().filter(fragment => counts.get(fragment) != 1)
    maximal = repeated.filter(fragment => not extendable.has(fragment)) + maximal
    counts = longer
    length += 1
  }

  maximal
}

// Replaces each symbol with the number of different symbols that come before it.
pub fn ranks(sequences: [List<Int>]) -> List<List<Int>> {
  kinds = Set.of(sequences.flatten()).keys().sorted()
  sequences.map(sequence => sequence.map(symbol => kinds.partition_point(kind => kind < symbol)))
}

// Returns where each suffix of a text starts, from the smallest suffix to the largest.
pub fn sorted_suffixes(text: [u8]) -> List<u32> {
  List.filled_by(text.size, at => u32(at)).sorted_by(at => text[at..])
}
