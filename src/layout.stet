// Says which sequence a position of the text is in, in constant time. A binary search of all the
// sequences' starts would add a logarithm to the cost of every hit, so it's kept to one block's.

// A place where a fragment starts: which sequence it's in, and how far along. Both count from 0.
pub data Occurrence { sequence: Size, offset: Size }

const block_size = 1024

pub type Layout {
  starts: List<Size>,

  // For each block of the text, the sequence that its first position is in. A last entry has the
  // last sequence.
  block_sequences: List<Size>,
}

// Lays out sequences of these sizes, with a separator after each.
pub fn Layout.new(take sizes: List<Size>) -> Layout {
  var starts = sizes, block_sequences = List<Size>(), end: Size = 0
  for sequence, edit entry in starts {
    size = replace(edit entry, end)
    end += size + 1
    block_sequences.grow_to(end.ceil_div(block_size), sequence)
  }

  if not starts.is_empty() { block_sequences.push(starts.size - 1) }
  Layout { starts, block_sequences }
}

// A separator's position is the end of the sequence that it follows.
pub fn Layout.occurrence_at(self, position: Size) -> Occurrence {
  block = position / block_size
  (first, last) = (@block_sequences[block], @block_sequences[block + 1])
  sequence = first + @starts[first + 1..last + 1].partition_point(start => start <= position)
  Occurrence { sequence, offset: position - @starts[sequence] }
}

pub fn Layout.position_of(self, at: Occurrence) -> Size { @starts[at.sequence] + at.offset }
