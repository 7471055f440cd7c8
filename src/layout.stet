// Says which sequence a position of the text is in, in constant time. A binary search of all the
// sequences' starts would add a logarithm to the cost of every hit, so it's kept to one block's.

// A place where a fragment starts: which sequence it's in, and how far along. Both count from 0.
pub data Occurrence { sequence: Size, offset: Size }

const block_size = 1024

pub type Layout {
  // The text's size, and where each sequence starts in it.
  pub readonly size: Size,
  pub readonly starts: List<Size>,

  // For each block of the text, the sequence that its first position is in. A last entry has the
  // last sequence.
  block_sequences: List<Size>,
}
  claim (@starts.first() else @size) == 0
  claim every late, start in @starts {
    start < @size and every early in 0..late { @starts[early] < start }
  }
  claim if @size > 0 {
    @block_sequences.size == @size.ceil_div(block_size) + 1
      and @block_sequences[@block_sequences.size - 1] == @starts.size - 1
      and every block in 0..@block_sequences.size - 1 {
        is_in_sequence(@starts, @size, @block_sequences[block], block * block_size)
      }
  }

spec fn is_in_sequence(starts: [Size], size: Int, sequence: Int, position: Int) -> Bool {
  0 <= sequence < starts.size
    and starts[sequence] <= position < (starts.get(sequence + 1) else size)
}

// How many symbols a sequence has.
pub spec fn Layout.length(self, sequence: Int) -> Int {
  require 0 <= sequence < @starts.size

  (@starts.get(sequence + 1) else @size) - 1 - @starts[sequence]
}

// Whether this is a place in one of the sequences, or at its end.
pub spec fn Layout.has(self, at: Occurrence) -> Bool {
  at.sequence < @starts.size and at.offset <= @length(at.sequence)
}

// Whether this is the end of a sequence that isn't the last.
pub spec fn Layout.is_inner_end(self, at: Occurrence) -> Bool {
  at.sequence + 1 < @starts.size and at.offset == @length(at.sequence)
}

pub spec fn Layout.position(self, at: Occurrence) -> Int {
  require at.sequence < @starts.size

  @starts[at.sequence] + at.offset
}

pub spec fn Layout.sequence_at(self, position: Int) -> Size {
  opaque

  claim if 0 <= position < @size { is_in_sequence(@starts, @size, result, position) }

  max((@starts.find_where(start => start > position) else @starts.size) - 1, 0)
}

// Places compare as their positions do.
pub proof fn places_compare(layout: Layout, a: Occurrence, b: Occurrence) {
  require layout.has(a), layout.has(b)
  claim layout.position(a) < layout.size and (layout.position(a) == layout.position(b)) == (a == b)
  claim (layout.position(a) < layout.position(b))
    == (a.sequence < b.sequence or (a.sequence == b.sequence and a.offset < b.offset))
}

// Lays out sequences of these sizes, with a separator after each.
pub fn Layout.new(take sizes: List<Size>) -> Layout {
  claim result.starts.size == sizes.size
  claim every sequence, size in sizes { result.length(sequence) == size }

  var starts = sizes, block_sequences = List<Size>(), end: Size = 0
  for sequence in 0..starts.size {
    invariant starts.size == (old sizes).size and block_sequences.size == end.ceil_div(block_size)
    invariant every done in 0..sequence {
      starts[done] + (old sizes)[done] + 1
        == (if done + 1 < sequence { starts[done + 1] } else { end })
    }

    // Each block so far has the sequence that its first position is in.
    invariant every block, owner in block_sequences {
      is_in_sequence(starts[..sequence], end, owner, block * block_size)
    }

    size = replace(edit starts[sequence], end)
    end += size + 1
    block_sequences.grow_to(end.ceil_div(block_size), sequence)
  }

  if not starts.is_empty() { block_sequences.push(starts.size - 1) }
  Layout { size: end, starts, block_sequences }
}

// A separator's position is the end of the sequence that it follows.
pub fn Layout.occurrence_at(self, position: Size) -> Occurrence {
  require position < @size
  claim @has(result) and @position(result) == position
  claim result.sequence == @sequence_at(position)

  block = position / block_size
  (first, last) = (@block_sequences[block], @block_sequences[block + 1])
  sequence = first + @starts[first + 1..last + 1].partition_point(start => start <= position)
  Occurrence { sequence, offset: position - @starts[sequence] }
}

pub fn Layout.position_of(self, at: Occurrence) -> Size { @starts[at.sequence] + at.offset }
