# Notes

## Rules that must always hold
1. Counting or locating a fragment finds what a naive scan finds, overlapping occurrences included. If I ask for it at the start of a sequence, at the end or as the whole, I get just those that lie there.
2. The longest repeats are exactly the longest fragments that appear twice, each with all of its occurrences.
3. No match or repeat runs from one sequence into the next.
4. Any value can be a symbol. None is reserved, and only my comparison decides which symbols are the same.
5. Building costs a sort and then linear time, however repetitive my sequences are.
6. Counting costs at worst the fragment's length times the logarithm of the total length, and locating adds constant time for each hit. That holds wherever the fragment has to lie, however often it occurs elsewhere.
7. An index never changes once it's built, whatever I do to my sequences afterwards.
8. The maximal repeats that are listed are exactly those that a naive scan finds for my minimums, each once, with its true counts and occurrences. The longest come first, and equal lengths go by first occurrence. The longest shared repeats are those that tie for longest in that list, at minimum length 1.
9. Either of those lists costs at worst n log n for n symbols, however many occurrences the repeats have between them. One entry's occurrences take constant time each.
10. An index locates its own repeats, and so does a copy of it, or one that's built again from equal sequences with the same comparison. For a repeat that any other index listed, it panics and says why, within the limit and the odds that README.md gives.

## Other rules that a user would notice
- A repeat's `fragment` is read at its first occurrence, so its other occurrences may differ from it in ways that the comparison ignores. It panics if the sequences that it's given are too short to hold that occurrence.
- An index of borrowed symbols, such as `Str`, can't outlive what they borrow.
- How often the comparison is called, and in what order, isn't promised.
