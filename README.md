# suffixes
An index over many sequences of any ordered symbol. Build it once, and then ask how often a fragment occurs, where it occurs, and which fragments are the longest to appear twice. Occurrences may overlap, none runs from one sequence into the next, and you don't have to reserve a separator.

Add it to your project with `stet add DIR local/suffixes`, where DIR is this folder.

```stet
import local/suffixes { SuffixArray }

fn before(a: u8, b: u8) -> Bool { a < b }

fn main() {
  words = ["banana", "anagram"].map(word => word.bytes.list())
  index = SuffixArray.new(words, before)
  Console.print("{index.count("ana", before)}")  // 3

  for hit in index.locate("ana", before) {
    Console.print("{hit.sequence}:{hit.offset}")  // 0:1, 0:3 and 1:0
  }

  for repeat in index.longest_repeats() {
    Console.print(repeat.fragment(words).utf8_lossy())  // ana
  }
}
```

demo/main.stet also finds copied code among tokens. Build it with `stet build demo/main.stet -o tmp/demo`.

| Call | What it returns | Its cost, for n symbols and a fragment of m |
|-|-|-|
| `SuffixArray.new(sequences, before)` | An index, which never changes | A sort of the symbols, and then O(n) |
| `index.count(fragment, before)` | How often the fragment occurs | O(m log n) |
| `index.locate(fragment, before)` | Each `Occurrence { sequence, offset }`, ordered by sequence and then by offset | O(m log n + hits) |
| `index.longest_repeats()` | Each longest `Repeat { length, occurrences }`, ordered by first occurrence | O(n) |
| `repeat.fragment(sequences)` | The repeat's symbols, as a slice of the sequences that you indexed | O(1) |

- **Symbols** can be of any type that can be copied, including records and borrows such as `Str`.
- **`before(a, b)`** says whether a comes before b, as for `sort_with`. Two symbols are the same if neither comes before the other, so it can ignore case or a token's line number.
- **Search with the comparison that you built with.** The index can't tell if you don't, and its answers are then meaningless. The same goes for a comparison that isn't a consistent order, such as `<` on floats that include NaN. Writing `<=` for `<` panics.
- **An empty fragment** occurs at every offset of every sequence, including its end.
- **Repeats that tie** are all returned. If no symbol occurs twice, there are none.

## Size and speed
There's no limit but memory. The index takes about 9 bytes a symbol if there are at most 255 different symbols, and otherwise 12. It also keeps a copy of each different symbol, and each sequence counts as one more symbol, plus 8 bytes. From 2^32 symbols on, it takes 24 bytes a symbol.

These times are for one core of a cloud server. To measure your own, run `stet build bench/main.stet -o tmp/bench && tmp/bench 10000000`.

| 10 million symbols | Building | Counting 20 symbols | Longest repeats |
|-|-:|-:|-:|
| Random DNA | 1.4 s | 5 µs | 0.2 s |
| One symbol, repeated | 0.3 s | 1 µs | 0.03 s |
| Text tokens, of some 65,000 kinds | 4.5 s | 11 µs | 0.1 s |
| Numbers that are all different | 3.6 s | 13 µs | 0.01 s |

300 million bases of DNA took 65 s to index, in 3 GB of memory.

## What's proved, and what's tested
**Proved:** given suffixes that are in order, the binary search behind `count` and `locate` finds all of those that start with the fragment, and no others. A fragment that's searched for never includes the separator that ends each sequence. That second proof is for the bytes, Ints and Texts that the benchmark uses, with their `<`.

**Only tested:** ranking the symbols and looking them up, putting the suffixes in order, their common-prefix lengths, turning a hit into a sequence and an offset, and finding the repeats. The tests compare every answer with a naive scan, on every small collection of two letters and on generated ones. The 64-bit tables are only tested on small inputs.

The costs aren't proved. Tests count the comparisons that ranking makes, and run two million very repetitive symbols against a time limit.

**Checked at run time:** each index and conversion that the compiler couldn't prove safe, so a bug there would panic and not read out of range.
