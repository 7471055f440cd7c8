# Reviews

## 2027-01-06, at d7a98d2, after the anchored searches
**No bug was found.** All of this was tried from a program that adds the package, built and run on real threads:
- **About 100,000 generated collections,** of up to 4 million symbols, on four cores, and 200 on one. They had noise, runs, cycles, copies and self-similar words, alphabets on both sides of 16 and 128 kinds, empty and equal sequences, and sequences that are each other's prefixes or suffixes. Half used a descending comparison with ties. `count` and `locate` agreed with a naive scan at every anchor. The lists of repeats agreed with one on the 60,000 smallest. On the rest they agreed with each other, and samples of their entries agreed with a scan.
- **Odd symbols and callers:** empty and 16 KB records, Bools, signed zeros, extreme integers, Texts, tuples, lists, optionals and variants; the least and greatest Int as minimums; five million empty sequences; an index as a constant; one searched from all cores; eight built at once; `<=` for `<`, which panics; and README.md's three examples.
- **Costs:** a fragment with 49 million occurrences and one at an edge was counted in under 10 µs at the start, at the end and as the whole, as it was in a hundredth of that input. Two runs of 150 million equal symbols built in 4 s.
- **The largest input:** 2.2 billion bases built in 22 s, with a peak of 13 GB, and a stretch planted past position 2^31 was found at every anchor. 2^32 symbols or more weren't tried, for lack of memory.

### Gaps for the owner
README.md names each of these, and the ticket on repeats accepted each as the caller's mistake. They're listed because each gives a wrong answer with no warning.
- **Another comparison.** "banana" built with `<` and searched with `>` counts "ana" 0 times, and not 2.
- **A NaN among floats.** NaN, 1, 2, 3, built and searched with `<`, counts the fragment 7 four times.
- **A repeat from another index.** Given "banana"'s "ana", `locate_repeat` on an index of "uvwxyz" returns 0:1 and 0:2.

## 2027-01-06, at 2d6d885, looking where the review above didn't
**No bug was found,** and there's no new gap for the owner. All of this was tried from a program that adds the package:
- **Whole lists of repeats on large inputs.** All three queries for repeats agreed, by a checksum of every entry in order, with a suffix automaton written separately in C++. That was on 31 collections, most of about 2 million symbols, at several minimums. For samples of the entries, so did `locate_repeat`, and `count` and `locate` at every anchor.
- **Real and awkward content,** in those collections: this project's history as bytes, lines, tokens, UTF-16 and UTF-32, and beside its own pieces; an executable; de Bruijn words, with a million longest repeats that tie; every 9-mer; near-equal strains, overlapping reads, poly-A tails and satellites; and a 16th kind of symbol that comes last.
- **Other builds and hosts.** The same 31, at a tenth of that size, agreed in a development build, without AVX-512, on three cores, as JavaScript, as Wasm, and from three Python threads at once.
- **Interrupted work.** Answers were the same in a canceled task, in `tasks.isolated`, from an index copied out of it, and in six tasks whose comparisons yield and search another index. Of 120 runs under limits on time or memory, 73 were stopped and the other 47 were right. An index whose queries had been stopped still answered correctly.
- **Repeats past 2^31.** In 2.16 billion symbols of 200 kinds, two repeats planted past position 2^31 were listed and located. A run of that many equal symbols gave the right repeats of more than 2^31 symbols. 2^32 symbols or more still weren't tried, for lack of memory.
- **Costs.** On eight kinds of input, going from 5 to 50 million symbols made building take 8 to 15 times as long. Counting a fragment of 50 million symbols took under 0.7 s at each anchor. Repetitive input costs more to build than README.md's 50 million bases do (0.4 s and 314 MB): the slowest of that size took 7.2 s, and "abab…" had the highest peak, about 650 MB.
