# Notes

## Open questions about the spec
- The spec asks for "a comparison function" and doesn't give its shape. It's taken to be `before(a, b) -> Bool`, as in the standard library's sorts, and not a three-way comparison.

## Rules that must always hold
1. Counting or locating a fragment finds what a naive scan finds, overlapping occurrences included.
2. The longest repeats are exactly the longest fragments that appear twice, each with all of its occurrences.
3. No match or repeat runs from one sequence into the next.
4. Any value can be a symbol. None is reserved, and only my comparison decides which symbols are the same.
5. Building costs a sort and then linear time, however repetitive my sequences are.
6. Counting costs at worst the fragment's length times the logarithm of the total length, and locating adds constant time for each hit.
7. An index never changes once it's built, whatever I do to my sequences afterwards.
