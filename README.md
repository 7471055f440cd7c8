# suffixes
An index over many sequences of any ordered symbol. Build it once, and then ask how often a fragment occurs, where it occurs, which fragments are repeated, and which the sequences share. Occurrences may overlap, none runs from one sequence into the next, and you don't have to reserve a separator.

Add it to your project with `stet add DIR local/suffixes`, where DIR is this folder.

```stet
import local/suffixes { SuffixArray }

fn before(a: u8, b: u8) -> Bool { a < b }

fn main() {
  words = ["banana", "anagram"].map(word => word.bytes.list())
  index = SuffixArray.new(words, before)
  Console.print("{index.count("ana", before)}")  // 3

  for hit in index.locate("ana", before) {
    Console.print("{hit.sequence}:{hit.offset}")  // 0:1, 0:3 and 1:0
  }

  for repeat in index.longest_repeats() {
    Console.print(repeat.fragment(words).utf8_lossy())  // ana
  }
}
```

demo/main.stet also finds what some samples of DNA share, and copied code among tokens. Build it with `stet build demo/main.stet -o tmp/demo`.

| Call | What it returns | Its cost, for n symbols and a fragment of m |
|-|-|-|
| `SuffixArray.new(sequences, before)` | An index, which never changes | A sort of the symbols, and then O(n) |
| `index.count(fragment, before, anchor = :anywhere)` | How often the fragment occurs there | O(m log n) |
| `index.locate(fragment, before, anchor = :anywhere)` | Each `Occurrence { sequence, offset }`, ordered by sequence and then by offset | O(m log n + hits) |
| `index.longest_repeats()` | Each longest `Repeat { length, occurrences }`, ordered by first occurrence | O(n) |
| `index.maximal_repeats(min_length, min_sequences)` | Each `MaximalRepeat { length, occurrence_count, sequence_count, first }` that reaches both minimums, from the longest, and then by first occurrence | O(n log n) |
| `index.longest_shared_repeats(min_sequences)` | Those that tie for longest in `maximal_repeats(1, min_sequences)` | O(n log n) |
| `index.locate_repeat(repeat)` | What `locate` would for a `MaximalRepeat`'s fragment. It panics if another index listed the repeat | O(hits) |
| `repeat.fragment(sequences)` | The symbols of either kind of repeat, as a slice of the sequences that you indexed | O(1) |

- **Symbols** can be of any type that can be copied, including records and borrows such as `Str`.
- **`before(a, b)`** says whether a comes before b, as for `sort_with`. Two symbols are the same if neither comes before the other, so it can ignore case or a token's line number.
- **Search with the comparison that you built with.** The index can't tell if you don't, and its answers are then meaningless. The same goes for a comparison that isn't a consistent order, such as `<` on floats that include NaN (see below). Writing `<=` for `<` panics.
- **An empty fragment** occurs at every offset of every sequence, including its end.
- **Repeats that tie** are all returned. If no symbol occurs twice, there are none.

## Floats that include NaN
**With plain `<`, one NaN can spoil the whole index,** with no warning. NaN is neither before nor after any number, so it counts as the same as all of them: an index of NaN, 1, 2, 3 counts 7 four times. Build and search with this comparison instead. It makes all NaNs one symbol, which comes after every number. As with `<`, 0.0 and -0.0 are the same.

```stet
import local/suffixes { SuffixArray }

fn float_before(a: F64, b: F64) -> Bool { a < b or (b.is_nan() and not a.is_nan()) }

fn main() {
  readings: List<F64> = [F64.nan(), 1.0, 2.0, 3.0]
  index = SuffixArray.new([readings], float_before)
  Console.print("{index.count([7.0], float_before)}")  // 0
  Console.print("{index.count([F64.nan()], float_before)}")  // 1
}
```

## Searching at the start or the end
`count` and `locate` take an `Anchor`, which says where the fragment has to lie.

| Anchor | The fragment | An empty fragment is found |
|-|-|-|
| `:anywhere`, the default | Lies anywhere in a sequence | At every offset |
| `:start` | Begins where its sequence begins | In every sequence, at offset 0 |
| `:end` | Ends where its sequence ends | In every sequence, at the offset that equals its length |
| `:whole` | Is the entire sequence | In just the empty sequences |

An occurrence's offset is always where the fragment begins, and equal sequences count separately. This tallies reads by barcode, and finds those that end in an adapter:

```stet
import local/suffixes { SuffixArray }

fn before(a: u8, b: u8) -> Bool { a < b }

fn main() {
  reads = ["ACGTTGCA", "TGCAACGT", "ACGTGGAT"].map(dna => dna.bytes.list())
  index = SuffixArray.new(reads, before)
  for barcode in ["ACGT", "TGCA"] {
    Console.print("{barcode}: {index.count(barcode, before, :start)}")  // ACGT: 2 and TGCA: 1
  }

  for hit in index.locate("GGAT", before, :end) {
    Console.print("trim read {hit.sequence} to {hit.offset} bases")  // trim read 2 to 4 bases
  }
}
```

The costs above hold for every anchor, however often the fragment occurs elsewhere.

## Finding every copy
A *maximal repeat* is a fragment that isn't empty, occurs at least twice, and would lose an occurrence if any symbol were added at either end. So a copied stretch is listed whole, and a part of it is only listed if it also occurs somewhere else. This finds every run of at least five tokens that's in at least two files:

```stet
import local/suffixes { SuffixArray }

fn main() {
  files = [
    "n = 0 ; total += price * 2 ;",
    "total += price * 2 ; print ( a , b )",
    "if ok then print ( a , b )",
  ].map(code => code.words().list())
  index = SuffixArray.new(files, (a, b) => a < b)
  for repeat in index.maximal_repeats(min_length: 5, min_sequences: 2) {
    Console.print(repeat.fragment(files).join(" "))  // total += price * 2 ; and print ( a , b )
    for hit in index.locate_repeat(repeat) {
      Console.print("  {hit.sequence}:{hit.offset}")  // 0:4 and 1:0, and then 1:6 and 2:3
    }
  }
}
```

- **For the longest stretch that all of your samples share,** call `index.longest_shared_repeats(samples.size)`. With a minimum of 1, it gives the fragments that `longest_repeats` does.
- **Equal sequences** count separately, and a sequence counts once however often it has the repeat.
- **A minimum below 1** acts as 1. One that nothing reaches gives an empty list.
- **Look at `occurrence_count` before you locate every repeat.** A million equal symbols have 999,999 maximal repeats, with half a trillion occurrences between them.
- **`locate_repeat` refuses a repeat from another index,** even if this one has the same fragment. It panics with "this repeat was listed by another index", so list the repeats again whenever you index changed sequences. A copy of an index counts as the same index, and so does one that's built again from equal sequences with the same comparison.
- **That check only sees how the symbols rank.** Indexes whose symbols rank alike at every position of every sequence, such as those of "banana" and "cbobob", count as the same, and give the same places. Any others are told apart by a 64-bit fingerprint of their ranks, which two indexes share by chance about once in 2^64 (1.8 × 10^19) pairs. It has no secret key, so it doesn't stop someone who searches for such a pair on purpose.

## Size and speed
There's no limit but memory. For each symbol, the index takes about 4.6 bytes, plus the bits that it takes to number the different ones. That makes 5 bytes for DNA, and 7 for tokens of 300,000 kinds. Each different symbol also costs a copy of itself and 4 to 8 bytes, and up to some 30,000 of them cost a second copy and 24 bytes more. Each sequence counts as one more symbol, plus 8 bytes. From 2^32 symbols on, the 4.6 bytes become 9.2.

Building sorts the suffixes on all cores, except inside a server's request or a `tasks.isolated` call, where Stet gives it one. Your comparison is only ever called on your own thread, so it can have effects. With many kinds of symbol, those calls are most of the time that building takes.

These times are for four cores of a cloud server. The peak includes the caller's own sequences. To measure your own, run `stet build bench/main.stet -o tmp/bench && tmp/bench callers genome 100`, or the same with `reads` or `code`.

| Caller | Building | A million counts | 100,000 locates | Longest repeats | Peak memory |
|-|-:|-:|-:|-:|-:|
| 50 million bases, in 24 sequences | 0.4 s | 0.6 s | 0.15 s | 0.03 s | 314 MB |
| The same, in reads of 150 | 0.4 s | 0.7 s | 0.17 s | 0.04 s | 329 MB |
| 10 million text tokens, of 300,000 kinds | 2.0 s | 2.7 s | 0.36 s | 0.01 s | 585 MB |

On one core, building takes 1.4 s for the bases and 2.2 s for the tokens.

These are the times for one count of a fragment that's there. To measure them, run `tmp/bench anchors 100`.

| Caller | 8 symbols, anywhere | At the start | At the end | A whole sequence |
|-|-:|-:|-:|-:|
| 50 million bases, in reads of 150 | 1.3 µs | 3.5 µs | 1.9 µs | 3.9 µs |
| 10 million text tokens, in 6,000 files | 2.0 µs | 3.2 µs | 2.2 µs | 70 µs |

These are the listings of repeats for the same 50 million bases. Each time leaves out building, and each peak includes it. To measure one, run `/usr/bin/time tmp/bench maximal genome 20 2`, or the same with `reads`, or with `shared genome 2`.

| Call | In 24 sequences: repeats | Time | Peak memory | In reads of 150: repeats | Time | Peak memory |
|-|-:|-:|-:|-:|-:|-:|
| `maximal_repeats(100, 1)` | 66,236 | 1.9 s | 307 MB | 21,088 | 2.5 s | 324 MB |
| `maximal_repeats(20, 2)` | 487,543 | 2.0 s | 335 MB | 457,431 | 2.6 s | 351 MB |
| `maximal_repeats(1, 1)` | 24,281,591 | 4.9 s | 2,100 MB | 22,585,242 | 6.5 s | 2,000 MB |
| `longest_shared_repeats(2)` | 1 | 1.9 s | 304 MB | 264 | 2.3 s | 320 MB |
| `longest_shared_repeats(24)` | 1 | 1.8 s | 305 MB | 1 | 2.4 s | 322 MB |

On one core they take two to three times as long. For the 10 million tokens, `maximal_repeats(100, 2)` takes 0.4 s.

Each repeat that's listed takes 56 bytes, and 20 more while the list is made. Either call also takes 8 bytes for each sequence, and up to 20 for each symbol of the longest repeat. So for a run of 50 million equal symbols, listing every repeat takes 8 s and 4.0 GB, and finding the longest shared one takes 8 s and 1.2 GB. From 2^32 symbols on, each 20 bytes become 40.

For some less usual inputs, run `tmp/bench hostile 10000000`.

| 10 million symbols | Building | Counting 20 symbols | Longest repeats |
|-|-:|-:|-:|
| One symbol, repeated | 0.15 s | 0.3 µs | 0.01 s |
| 100 equal sequences | 0.3 s | 0.8 µs | 0.01 s |
| Numbers that are all different | 2.3 s | 1.7 µs | 0.05 s |

## How it works
| Step | Modules in src/ |
|-|-|
| Rank the symbols, and pack their ranks into one text | alphabet, few_symbols, ranking, symbol_tree, ids, packed_text |
| Sort the valleys (LMS suffixes) by their first symbols, and any that still tie by recursion | induced_sort, valleys, valley_sort, copies |
| Induce the order of all the other suffixes | induce, induce_few |
| Find the common-prefix lengths of neighbouring suffixes, keeping one in 64 | common_prefixes, slot_chunks |
| Find the longest repeats, from the greatest of those lengths | longest |
| List the maximal repeats, in one pass over the sorted suffixes | maximal, intervals |
| Fingerprint the text with SipHash, and mark each repeat with that | packed_text, maximal |
| Search, starting from a table of roughly where each prefix is | lookup, guide, search |
| Keep the matches at a sequence's start or end, by searching for the separators beside them | anchors |

## What's proved, and what's tested
**Proved, provided that the suffixes were sorted correctly:**
- `locate` returns exactly the places that a naive scan of your sequences finds, in order, and `count` returns how many there are. That holds for all four anchors.
- `longest_repeats` returns each longest fragment that appears twice, once and in order, with all of its occurrences.
- `maximal_repeats` returns exactly the maximal repeats that reach your minimums, each once and in order, with its true counts and first occurrence. `longest_shared_repeats` returns exactly the longest of them.
- For a repeat from either of those two lists, `locate_repeat` returns exactly the places that a naive scan finds, in order.
- Each repeat in those lists has its index's fingerprint. `locate_repeat` checks that on every call, and never returns places for a repeat that has another.
- A repeat's `fragment` returns the symbols at its first occurrence.
- No match or repeat runs into the next sequence.
- Two symbols match exactly when neither comes before the other, so no value is reserved.

Those proofs cover every step from your sequences to the answer except the sort, for an index of any size. The claims are in suffixes.stet, and src/meaning.stet defines the naive scan, the anchors and a maximal repeat. The longer proofs are in src/proofs/.

It's also proved that `count`, `locate` and ranking the symbols never loop forever. That the rest of building and the queries for repeats finish is only tested. `stet add` warns of 8 loops that may not end, since it doesn't read the proofs.

**Where the proofs stop:**
- **Sorting the suffixes is only tested.** Tests compare it with a plain sort, on every short text of a few letters and on generated ones. A script checks the whole order for six texts of at least 9 million symbols, on real threads, with 32-bit and 64-bit positions. It's proved that only a correct order passes that check, but building doesn't run it.
- **Your comparison has to be a consistent order, with no effects, and the same for building and searching.** One that has effects is only tested. For a wrong one, nothing is proved of the answers, except that the search inside `count` and `locate` finds no match that runs into the next sequence.
- **The proofs are for `Int` symbols,** with any such comparison. For bytes and `Text` compared with `<`, the rule above for `count` and `locate` is proved too, but the rules for repeats aren't. All types of symbol run the same code.
- **That fingerprints tell indexes apart is only tested,** and so is that an index, its copy and a rebuilt one accept its repeats. Tests try every pair of small collections, and generated ones before and after a change. The odds assume that SipHash-1-3 acts as a random function.
- **The proofs don't rule out a panic.** That ordinary calls return is only tested, by comparing every answer with a naive scan, on every small collection of two letters and on generated ones. Scripts also check searches and repeats on 5 million bases and a million tokens, and all million maximal repeats of two long runs.
- **The proofs trust Stet's own libraries,** such as its sorts, and assume that parallel work has a plain loop's result.

**Also only tested:** the costs. Tests count the comparisons that ranking and searching make. One script counts the work that each call does, on twelve kinds of input at two sizes, and another runs two million very repetitive symbols against a time limit. That an index doesn't change with your sequences is tested too. The largest runs were by hand: an index of three billion bases, and the sort alone on 2^32 - 1 symbols, which is the most that 32-bit positions allow. Nothing longer has been run.

**Checked at run time:** some 250 indexes and conversions that the compiler couldn't prove safe, about half of them in the sort, so a bug there would panic and not read out of range. Each symbol's rank is also checked to be in range before it's stored.
