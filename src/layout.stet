// Says which sequence a position of the text is in, in constant time. A binary search of the
// sequences' starts would add a logarithm to the cost of every hit.

// A place where a fragment starts: which sequence it's in, and how far along. Both count from 0.
pub data Occurrence { sequence: Size, offset: Size }

const block_size = 64

// Describes block_size positions of the text.
type Block {
  // How many sequences end before this block.
  ended_before: Size = 0,

  // Bit i is set if the block's position i holds a separator.
  separators: u64 = 0,
}

pub type Layout { starts: List<Size>, blocks: List<Block> }

// Lays out sequences of these sizes, with a separator after each.
pub fn Layout.new(sizes: [Size]) -> Layout {
  var starts = List<Size>(), blocks = List<Block>(), start = 0
  for sequence, size in sizes {
    starts.push(start)
    end = start + size
    blocks.grow_to(end / block_size + 1, Block { ended_before: sequence })
    blocks[end / block_size].separators |= u64(1) << (end % block_size)
    start = end + 1
  }

  Layout { starts, blocks }
}

// A separator's position is the end of the sequence that it follows.
pub fn Layout.occurrence_at(self, position: Size) -> Occurrence {
  block = @blocks[position / block_size]
  earlier = (u64(1) << (position % block_size)) - 1
  sequence = block.ended_before + (block.separators & earlier).count_ones()
  Occurrence { sequence, offset: position - @starts[sequence] }
}
