# suffixes
This package indexes many sequences of any ordered symbol, such as the bases of a genome or the tokens of source files. You build the index once, and then ask how often a fragment occurs, where it occurs, which fragments are repeated, and which the sequences share. Occurrences may overlap, none runs from one sequence into the next, and you don't have to reserve a separator.

## A first search
Add the package to your project with `stet add DIR local/suffixes`, where DIR is this folder. Then put this in src/main.stet, and run it with `stet run src/main.stet`.

```stet
import local/suffixes { SuffixArray }

fn before(a: u8, b: u8) -> Bool { a < b }

fn main() {
  words = ["banana", "anagram"].map(word => word.bytes.list())
  index = SuffixArray.new(words, before)
  Console.print("ana occurs {index.count("ana", before)} times")
  for hit in index.locate("ana", before) {
    Console.print("in word {hit.sequence} at offset {hit.offset}")
  }

  for repeat in index.longest_repeats() {
    Console.print("the longest repeat is {repeat.fragment(words).utf8_lossy()}")
  }
}
```
```text
ana occurs 3 times
in word 0 at offset 1
in word 0 at offset 3
in word 1 at offset 0
the longest repeat is ana
```

For more examples, read demo/main.stet, and run it from this folder with `stet run demo/main.stet`.

## The calls
| Call | What it returns | Its cost, for n symbols and a fragment of m |
|-|-|-|
| `SuffixArray.new(sequences, before)` | An index, which never changes | A sort of the symbols, and then O(n) |
| `index.count(fragment, before, anchor = :anywhere)` | How often the fragment occurs there | O(m log n) |
| `index.locate(fragment, before, anchor = :anywhere)` | Each `Occurrence { sequence, offset }`, ordered by sequence and then by offset | O(m log n + hits) |
| `index.longest_repeats()` | Each `Repeat { length, occurrences }` that ties for longest, ordered by first occurrence | O(n) |
| `index.maximal_repeats(min_length, min_sequences)` | Each `MaximalRepeat { length, occurrence_count, sequence_count, first }` that reaches both minimums, from the longest, and then by first occurrence | O(n log n) |
| `index.longest_shared_repeats(min_sequences)` | Those that tie for longest in `maximal_repeats(1, min_sequences)` | O(n log n) |
| `index.locate_repeat(repeat)` | What `locate` would for a `MaximalRepeat`'s fragment | O(hits) |
| `repeat.fragment(sequences)` | The symbols of either kind of repeat, as a slice of the sequences that you indexed | O(1) |

- A symbol can be of any type that can be copied, including a record or a borrow such as `Str`.
- `before(a, b)` says whether a comes before b. Two symbols are the same if neither comes before the other, so it can ignore case or a token's line number. It's only called on your own thread, and may have effects. Writing `<=` for `<` panics.
- **Search with the comparison that you built with, and make it a consistent order.** The index can't tell if you don't, and its answers are then meaningless. For floats, see [Floats that include NaN](#floats-that-include-nan).
- If no symbol occurs twice, there are no repeats.

## Searching at the start or the end
The `Anchor` that you give `count` or `locate` says where the fragment has to lie. For example, `index.count("ACGT", before, :start)` counts the reads that begin with that barcode.

| Anchor | The fragment | An empty fragment is found |
|-|-|-|
| `:anywhere`, the default | Lies anywhere in a sequence | At every offset, including each sequence's end |
| `:start` | Begins where its sequence begins | In every sequence, at offset 0 |
| `:end` | Ends where its sequence ends | In every sequence, at the offset that equals its length |
| `:whole` | Is the entire sequence | In just the empty sequences |

An offset is always where the fragment begins, and equal sequences count separately. The costs above hold for every anchor, however often the fragment occurs elsewhere.

## Finding every copy
A *maximal repeat* is a fragment that isn't empty, occurs at least twice, and would lose an occurrence if any symbol were added at either end. So a copied stretch is listed whole, and a part of it is only listed if it also occurs somewhere else. This program finds every run of at least five tokens that's in at least two files.

```stet
import local/suffixes { SuffixArray }

fn main() {
  files = [
    "n = 0 ; total += price * 2 ;",
    "total += price * 2 ; print ( a , b )",
    "if ok then print ( a , b )",
  ].map(code => code.words().list())
  index = SuffixArray.new(files, (a, b) => a < b)
  for repeat in index.maximal_repeats(min_length: 5, min_sequences: 2) {
    places = index.locate_repeat(repeat).map(hit => "{hit.sequence}:{hit.offset}")
    Console.print("{repeat.fragment(files).join(" ")} is at {places.join(" and ")}")
  }
}
```
```text
total += price * 2 ; is at 0:4 and 1:0
print ( a , b ) is at 1:6 and 2:3
```

- For the longest stretch that all of your samples share, call `index.longest_shared_repeats(samples.size)`. With a minimum of 1, it gives the fragments that `longest_repeats` does.
- Equal sequences count separately, and a sequence counts once however often it has the repeat.
- A minimum below 1 acts as 1, and one that nothing reaches gives an empty list.
- Look at `occurrence_count` before you locate every repeat. A million equal symbols have 999,999 maximal repeats, with half a trillion occurrences between them.

**`locate_repeat` refuses a repeat from another index,** even if this one has the same fragment. It panics with "this repeat was listed by another index", so list the repeats again whenever you index changed sequences. A copy of an index counts as the same index, and so does one that's built again from equal sequences with the same comparison.

That check only sees how the symbols rank. Indexes whose symbols rank alike at every position of every sequence, such as those of "banana" and "cbobob", count as the same, and give the same places. Any others are told apart by a 64-bit fingerprint of their ranks, which two indexes share by chance about once in 2^64 (1.8 × 10^19) pairs. It has no secret key, so it doesn't stop someone who searches for such a pair on purpose.

## What's proved, and what's only tested
**These rules are proved, provided that the suffixes were sorted correctly:**
- `locate` returns exactly the places that a naive scan of your sequences finds, in order, and `count` returns how many there are. That holds for all four anchors.
- `longest_repeats` returns each longest fragment that appears twice, once and in order, with all of its occurrences.
- `maximal_repeats` returns exactly the maximal repeats that reach your minimums, each once and in order, with its true counts and first occurrence. `longest_shared_repeats` returns exactly the longest of them.
- For a repeat from either of those two lists, `locate_repeat` returns exactly the places that a naive scan finds, in order.
- Each repeat in those lists has its index's fingerprint. `locate_repeat` checks that on every call, and never returns places for a repeat that has another.
- A repeat's `fragment` returns the symbols at its first occurrence.
- No match or repeat runs into the next sequence.
- Two symbols match exactly when neither comes before the other, so no value is reserved.

The proofs cover every step except the sort, for an index of any size. It's also proved that `count`, `locate` and ranking the symbols never loop forever. The claims are in suffixes.stet and src/claims.stet, and src/meaning.stet defines the words that they use.

**The proofs have these limits:**
- They need a comparison that's a consistent order, has no effects, and is the same for building and searching. If it's inconsistent or differs, all that's proved of the answers is that the search inside `count` and `locate` finds no match that runs into the next sequence.
- They're for `Int` symbols, with any such comparison. For bytes and `Text` compared with `<`, the rule for `count` and `locate` is proved too, but the rules for repeats aren't. All types of symbol run the same code.
- They don't rule out a panic. Some 250 indexes and conversions are checked at run time, and so is each symbol's rank, so a bug there would panic and not read out of range.
- They trust Stet's own libraries, such as its sorts, and assume that parallel work has a plain loop's result.

**These things are only tested:**
- **The suffixes are sorted correctly.** Tests compare the order with a plain sort's, on every short text of a few letters and on generated ones. A script holds six texts of at least 9 million symbols to a check that's proved to pass only a correct order. Building doesn't run that check.
- **Ordinary calls finish, and don't panic.** Tests compare every answer with a naive scan's, on every small collection of two letters and on generated ones. Scripts check searches and repeats on millions of symbols. `stet add` warns of 8 loops that may not end, since it doesn't read the proofs.
- **Fingerprints tell indexes apart,** and an index, its copy and a rebuilt one accept its repeats. The odds above assume that SipHash-1-3 acts as a random function.
- **Each call keeps to its cost.** A script counts the work that it does, on twelve kinds of input at two sizes.
- **An index doesn't change with your sequences, and a comparison can have effects.**

The largest runs were by hand. They were an index of three billion bases, and the sort alone on 2^32 - 1 symbols, which is the most that 32-bit positions allow.

## Floats that include NaN
With plain `<`, one NaN can spoil the whole index, with no warning. NaN is neither before nor after any number, so an index of NaN, 1, 2, 3 counts 7 four times. Build and search with this comparison instead. It makes all NaNs one symbol, which comes after every number, and it treats 0.0 and -0.0 as the same.

```stet
fn float_before(a: F64, b: F64) -> Bool { a < b or (b.is_nan() and not a.is_nan()) }
```

## Size and speed
There's no limit but memory. The index takes about 5 bytes for each base of DNA, and 7 for each token of 300,000 kinds, plus a copy or two of each different symbol and about 13 bytes for each sequence. From 2^32 symbols on, it takes about twice as much. Building uses all cores, except inside a server's request or a `tasks.isolated` call.

These times are for four cores of a cloud server. Each peak includes the caller's own sequences.

| Input | Building | A million counts | 100,000 locates | Longest repeats | Peak memory |
|-|-:|-:|-:|-:|-:|
| 50 million bases, in 24 sequences | 0.4 s | 0.6 s | 0.15 s | 0.03 s | 314 MB |
| The same, in reads of 150 | 0.4 s | 0.7 s | 0.17 s | 0.04 s | 329 MB |
| 10 million text tokens, of 300,000 kinds | 2.0 s | 2.7 s | 0.36 s | 0.01 s | 585 MB |

- Repetitive input costs more. 50 million repetitive symbols took up to 7.2 s to build, and up to about 650 MB.
- A count at the start or the end takes 2 to 4 µs on the reads and the tokens.
- A list of maximal or longest shared repeats takes about 2 s on those bases, and each repeat in it takes 56 bytes. Listing all 24 million took 5 s and 2.1 GB, and for a run of 50 million equal symbols, it took 8 s and 4.0 GB.

To measure the table's first row, run `stet build bench/main.stet -o tmp/bench && tmp/bench callers genome 100`. `tmp/bench --help` lists the other timings.

## Working on the package
Check a change with `stet prove --thorough`, and then `stet test --thorough --scripts`. NOTES.md has the rules that must always hold.

| Place | What it holds |
|-|-|
| suffixes.stet, suffixes.tests | The public calls, and the tests that compare their answers with a naive scan |
| src/ | The modules below, each with any tests of its own beside it |
| src/proofs/ | The longer proofs, in a file or a folder that's named for their module |
| test/ | Worked examples and other tests of the public calls, the slow models, the tests' shared helpers, and scripts that check costs and large inputs |
| bench/ | The timing program, and the generated inputs that it shares with the tests |
| proofs/found/ | The proofs that `stet prove` saved |

src/tables.stet holds the index's tables, and its parts in src/tables/ answer each query. Between them they take these steps.

| Step | Modules in src/ |
|-|-|
| Rank the symbols, and pack their ranks into one text with a fingerprint | alphabet, few_symbols, ranking, symbol_tree, ids, packed_text |
| Sort the valleys (LMS suffixes) by their first symbols, and any that still tie by recursion | induced_sort, valleys, valley_sort, copies |
| Induce the order of all the other suffixes | induce, induce_few |
| Find the common-prefix lengths of neighbouring suffixes, keeping one in 64 | common_prefixes |
| Search, starting from a table of roughly where each prefix is | lookup, guide, search |
| Keep the matches at a sequence's start or end | anchors |
| Turn a position in the text into a sequence and an offset | layout |
| Find the longest repeats, from the greatest common-prefix length | longest |
| List the maximal repeats, in one pass over the sorted suffixes | maximal, intervals |
