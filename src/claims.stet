// The claims on the repeats, in the user's terms. They can't stand on the calls in suffixes.stet,
// since they need the comparison, which those calls aren't given.

part of suffixes

import ./alphabet { is_text_of }
import ./meaning { are_hits_of, are_longest_repeats, are_maximal_repeats }

// What building has to achieve. The claims on the answers hold for any index that meets this.
spec fn SuffixArray.is_index_of(
  self,
  sequences: [List<Symbol>],
  before: fn(Symbol, Symbol) -> Bool,
) -> Bool {
  lays_out(@layout, sequences)
    and is_text_of(@alphabet.symbols(), @tables.text(), sequences, before)
    and @tables.has_sorted_suffixes()
}

spec fn lays_out<Symbol>(layout: Layout, sequences: [List<Symbol>]) -> Bool {
  layout.starts.size == sequences.size
    and every number, sequence in sequences { layout.length(number) == sequence.size }
}

// The claim on `longest_repeats`.
pub proof fn longest_repeats_are_right<Symbol>(
  index: SuffixArray<Symbol>,
  sequences: [List<Symbol>],
  before: fn(Symbol, Symbol) -> Bool,
) {
  require is_consistent(before), index.is_index_of(sequences, before)
  claim if index.longest_repeats() returns repeats {
    are_longest_repeats(repeats, sequences, before)
  }

  index_is_ready(index, sequences, before)
  prove every repeats: List<Repeat> {
    if index.has_longest(repeats) { are_longest_repeats(repeats, sequences, before) }
  } by {
    longest_in_text_are_longest(index, sequences, repeats, before)
  }
}

// The claims on `maximal_repeats`, and on `locate_repeat` for its entries.
pub proof fn maximal_repeats_are_right<Symbol>(
  index: SuffixArray<Symbol>,
  sequences: [List<Symbol>],
  min_length: Int,
  min_sequences: Int,
  before: fn(Symbol, Symbol) -> Bool,
) {
  spec wanted = Wanted { min_length, min_sequences, only_longest: false }

  require is_consistent(before), index.is_index_of(sequences, before)

  claim if index.maximal_repeats(min_length, min_sequences) returns repeats {
    are_maximal_repeats(repeats, sequences, wanted, before) and every repeat in repeats {
      if index.locate_repeat(repeat) returns hits { are_hits_of(hits, repeat, sequences, before) }
    }
  }

  index_is_ready(index, sequences, before)
  listed_are_maximal(index, sequences, wanted, before)
}

// The same for `longest_shared_repeats`.
pub proof fn longest_shared_repeats_are_right<Symbol>(
  index: SuffixArray<Symbol>,
  sequences: [List<Symbol>],
  min_sequences: Int,
  before: fn(Symbol, Symbol) -> Bool,
) {
  spec wanted = Wanted { min_length: 1, min_sequences, only_longest: true }

  require is_consistent(before), index.is_index_of(sequences, before)

  claim if index.longest_shared_repeats(min_sequences) returns repeats {
    are_maximal_repeats(repeats, sequences, wanted, before) and every repeat in repeats {
      if index.locate_repeat(repeat) returns hits { are_hits_of(hits, repeat, sequences, before) }
    }
  }

  index_is_ready(index, sequences, before)
  listed_are_maximal(index, sequences, wanted, before)
}
