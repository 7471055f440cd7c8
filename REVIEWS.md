# Reviews

## 2027-01-06, at d7a98d2, after the anchored searches
**No bug was found.** All of this was tried from a program that adds the package, built and run on real threads:
- **About 100,000 generated collections,** of up to 4 million symbols, on four cores, and 200 on one. They had noise, runs, cycles, copies and self-similar words, alphabets on both sides of 16 and 128 kinds, empty and equal sequences, and sequences that are each other's prefixes or suffixes. Half used a descending comparison with ties. `count` and `locate` agreed with a naive scan at every anchor. The lists of repeats agreed with one on the 60,000 smallest. On the rest they agreed with each other, and samples of their entries agreed with a scan.
- **Odd symbols and callers:** empty and 16 KB records, Bools, signed zeros, extreme integers, Texts, tuples, lists, optionals and variants; the least and greatest Int as minimums; five million empty sequences; an index as a constant; one searched from all cores; eight built at once; `<=` for `<`, which panics; and README.md's three examples.
- **Costs:** a fragment with 49 million occurrences and one at an edge was counted in under 10 µs at the start, at the end and as the whole, as it was in a hundredth of that input. Two runs of 150 million equal symbols built in 4 s.
- **The largest input:** 2.2 billion bases built in 22 s, with a peak of 13 GB, and a stretch planted past position 2^31 was found at every anchor. 2^32 symbols or more weren't tried, for lack of memory.

### Gaps for the owner
README.md names each of these, and the ticket on repeats accepted each as the caller's mistake. They're listed because each gives a wrong answer with no warning.
- **Another comparison.** "banana" built with `<` and searched with `>` counts "ana" 0 times, and not 2.
- **A NaN among floats.** NaN, 1, 2, 3, built and searched with `<`, counts the fragment 7 four times.
- **A repeat from another index.** Given "banana"'s "ana", `locate_repeat` on an index of "uvwxyz" returns 0:1 and 0:2.
