# suffixes
An index over many sequences of any ordered symbol. Build it once, and then ask how often a fragment occurs, where it occurs, and which fragments are the longest to appear twice. Occurrences may overlap, none runs from one sequence into the next, and you don't have to reserve a separator.

Add it to your project with `stet add DIR local/suffixes`, where DIR is this folder.

```stet
import local/suffixes { SuffixArray }

fn before(a: u8, b: u8) -> Bool { a < b }

fn main() {
  words = ["banana", "anagram"].map(word => word.bytes.list())
  index = SuffixArray.new(words, before)
  Console.print("{index.count("ana", before)}")  // 3

  for hit in index.locate("ana", before) {
    Console.print("{hit.sequence}:{hit.offset}")  // 0:1, 0:3 and 1:0
  }

  for repeat in index.longest_repeats() {
    Console.print(repeat.fragment(words).utf8_lossy())  // ana
  }
}
```

demo/main.stet also finds copied code among tokens. Build it with `stet build demo/main.stet -o tmp/demo`.

| Call | What it returns | Its cost, for n symbols and a fragment of m |
|-|-|-|
| `SuffixArray.new(sequences, before)` | An index, which never changes | A sort of the symbols, and then O(n) |
| `index.count(fragment, before)` | How often the fragment occurs | O(m log n) |
| `index.locate(fragment, before)` | Each `Occurrence { sequence, offset }`, ordered by sequence and then by offset | O(m log n + hits) |
| `index.longest_repeats()` | Each longest `Repeat { length, occurrences }`, ordered by first occurrence | O(n) |
| `repeat.fragment(sequences)` | The repeat's symbols, as a slice of the sequences that you indexed | O(1) |

- **Symbols** can be of any type that can be copied, including records and borrows such as `Str`.
- **`before(a, b)`** says whether a comes before b, as for `sort_with`. Two symbols are the same if neither comes before the other, so it can ignore case or a token's line number.
- **Search with the comparison that you built with.** The index can't tell if you don't, and its answers are then meaningless. The same goes for a comparison that isn't a consistent order, such as `<` on floats that include NaN. Writing `<=` for `<` panics.
- **An empty fragment** occurs at every offset of every sequence, including its end.
- **Repeats that tie** are all returned. If no symbol occurs twice, there are none.

## Size and speed
There's no limit but memory. For each symbol, the index takes about 4.6 bytes, plus the bits that it takes to number the different ones. That makes 5 bytes for DNA, and 7 for tokens of 300,000 kinds. It also keeps a copy of each different symbol, and a second copy of up to some 30,000 of them. Each sequence counts as one more symbol, plus 8 bytes. From 2^32 symbols on, the 4.6 bytes become 9.2.

Building sorts the suffixes on all cores. Your comparison is only ever called on your own thread, so it can have effects. With many kinds of symbol, those calls are most of the time that building takes.

These times are for four cores of a cloud server. The peak includes the caller's own sequences. To measure your own, run `stet build load/main.stet -o tmp/load && tmp/load genome 100`, or the same with `reads` or `code`.

| Caller | Building | A million counts | 100,000 locates | Longest repeats | Peak memory |
|-|-:|-:|-:|-:|-:|
| 50 million bases, in 24 sequences | 0.4 s | 0.6 s | 0.15 s | 0.03 s | 314 MB |
| The same, in reads of 150 | 0.4 s | 0.7 s | 0.17 s | 0.04 s | 329 MB |
| 10 million text tokens, of 300,000 kinds | 2.0 s | 2.7 s | 0.36 s | 0.01 s | 585 MB |

On one core, building takes 1.4 s for the bases and 2.2 s for the tokens.

bench/main.stet times some less usual inputs. Run `stet build bench/main.stet -o tmp/bench && tmp/bench 10000000`.

| 10 million symbols | Building | Counting 20 symbols | Longest repeats |
|-|-:|-:|-:|
| One symbol, repeated | 0.15 s | 0.3 µs | 0.01 s |
| 100 equal sequences | 0.3 s | 0.8 µs | 0.01 s |
| Numbers that are all different | 2.3 s | 1.7 µs | 0.05 s |

## How it works
| Step | Modules in src/ |
|-|-|
| Rank the symbols, and pack their ranks into one text | alphabet, few_symbols, ranking, symbol_tree, packed_text |
| Sort the valleys (LMS suffixes) by their first symbols, and any that still tie by recursion | induced_sort, valleys, valley_sort, copies |
| Induce the order of all the other suffixes | induce, induce_few |
| Find the common-prefix lengths of neighbouring suffixes, keeping one in 64 | common_prefixes |
| Search, starting from a table of roughly where each prefix is | lookup, guide, search |

## What's proved, and what's tested
**Proved:** one step of the search behind `count` and `locate`. Given a range of suffixes that are in order by the next few symbols that it reads, it keeps all of those that have the wanted symbols there, and no others.

**Only tested:** that those steps add up to exactly a fragment's matches, and that no match runs into the next sequence. The same goes for ranking the symbols and looking them up, packing and reading the text, the table that a search starts from, putting the suffixes in order, their common-prefix lengths, turning a hit into a sequence and an offset, and finding the repeats. The tests compare every answer with a naive scan, on every small collection of two letters and on generated ones. A script checks the answers for a tenth of the callers' load, on one core and on four. The 64-bit tables are only tested on small inputs.

The costs aren't proved. Tests count the comparisons that ranking makes, and run two million very repetitive symbols against a time limit.

**Checked at run time:** each index and conversion that the compiler couldn't prove safe, so a bug there would panic and not read out of range.
