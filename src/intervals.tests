type Small = Int where 0 <= it <= 3

// Tries every range of slots.
fn plain_intervals(suffixes: [Suffix], wanted: Wanted) -> List<Interval<Size>> {
  var found = List<Interval<Size>>()
  for end in 2..=suffixes.size {
    for start in reverse 0..end - 1 {
      inside = suffixes[start..end]
      length = suffixes[start..end - 1].map(suffix => suffix.shared_with_next).sorted()[0]
      first = inside.map(suffix => suffix.position).sorted()[0]
      sequence_count = Set.of(inside.map(suffix => suffix.sequence)).size
      preceding = Set.of(inside.map(suffix => suffix.preceding))
      if (start == 0 or suffixes[start - 1].shared_with_next < length)
          and suffixes[end - 1].shared_with_next < length
          and (preceding.size > 1 or preceding.has(separator))
          and length >= wanted.min_length
          and sequence_count >= wanted.min_sequences {
        found.push(Interval { start, end, length, first, sequence_count })
      }
    }
  }

  longest = found.map(interval => interval.length).max()
  found.filter(interval => not wanted.only_longest or interval.length == longest)
}

test "the pass finds what trying every range of slots does" (
  rows: List<(u8, Small, Small, Small)>,
  min_length: Small,
  min_sequences: Small,
  only_longest: Bool,
) {
  suffixes = rows.first_items(40).map(((position, sequence, preceding, shared_with_next)) => {
    Suffix { position, sequence, preceding, shared_with_next }
  })

  wanted = Wanted { min_length, min_sequences, only_longest }
  var pass = Pass<Size>.new(wanted, 4)
  all: ProofOnly<Rows> = proof_only(Rows { suffixes, sequence_count: 4 })
  pass.add_all(suffixes, all, proof_only(wanted))
  expect pass.finish(all, proof_only(wanted)) == plain_intervals(suffixes, wanted)
}
