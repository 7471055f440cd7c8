// Counts the comparisons that a search makes. src/alphabet.tests counts those of ranking, and
// work.py counts all of each call's work.

import random
import suffixes { SuffixArray }
import ./helpers { less }

test "a search makes a few comparisons for each symbol and each halving of the text" {
  (size, halvings) = each((1 << 8, 8), (1 << 12, 12))
  kind_count = each(2, 15, 16, 250)
  var rng = random.new(size)
  run_size = each(0, size / 2)
  sequence = List.filled_by(size, at => if at < run_size { 0 } else { 2 * rng.below(kind_count) })
  index = SuffixArray.new([sequence], less)
  for start in 0..size - 100 by size / 16 {
    for length in [1, 2, 10, 100] {
      // The last symbol is kept, or changed to one that's absent, or to the next kind.
      for change in 0..3 {
        var fragment = sequence[start..start + length].list(), comparisons = 0
        fragment[length - 1] += change
        _ = index.locate(fragment, (a, b) => {
          comparisons += 1
          a < b
        })

        expect comparisons <= 3 * length * halvings
      }
    }
  }
}
