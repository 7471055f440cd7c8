# Notes

## Open questions about the spec
- Should searching with another comparison than the one you built with be refused? Today it gives a wrong answer with no warning: "banana" built with `<` and searched with `>` has no "ana". The spec has the user pass it both times. The index could store it instead, but it would then have to be a named function with no effects. Or each search could try it on two of the index's symbols, which would catch a reversed order but not every mistake.
- Should a comparison that isn't a consistent order be refused? Today only one that puts a symbol before itself is. With `<` on floats, a NaN ties with every number, so an index of NaN, 1, 2, 3 finds 7 four times. Testing a comparison in full would take a call for every pair of symbols.
- The spec asks for "a comparison function" and doesn't give its shape. It's taken to be `before(a, b) -> Bool`, as in the standard library's sorts, and not a three-way comparison.
- "Symbols can be of any type" is taken to mean any type that can be copied, since the index keeps one of each. That leaves out `unique` types, such as open files, though records that borrow them can be indexed.
- "Along with the common-prefix lengths" is taken to allow their sparse form. Building stores the length at every 64th position, and any other is worked out from those when it's needed. Storing them all would take 4 more bytes a symbol.
- "By induced sorting" is taken to leave open how the LMS suffixes are first sorted. They're sorted by their first symbols, any ties go to SA-IS's recursion, and every other suffix is induced.

## Rules that must always hold
1. Counting or locating a fragment finds what a naive scan finds, overlapping occurrences included.
2. The longest repeats are exactly the longest fragments that appear twice, each with all of its occurrences.
3. No match or repeat runs from one sequence into the next.
4. Any value can be a symbol. None is reserved, and only my comparison decides which symbols are the same.
5. Building costs a sort and then linear time, however repetitive my sequences are.
6. Counting costs at worst the fragment's length times the logarithm of the total length, and locating adds constant time for each hit.
7. An index never changes once it's built, whatever I do to my sequences afterwards.

## Other rules that a user would notice
- `Repeat.fragment` gives the symbols at the repeat's first occurrence. Other occurrences may differ from it in ways that the comparison ignores.
- `Repeat.fragment` panics if the sequences that it's given are too short to hold that occurrence.
- An index of borrowed symbols, such as `Str`, can't outlive what they borrow.
- The comparison may have effects, and is only called on the caller's thread. How often it's called, and in what order, isn't promised.
