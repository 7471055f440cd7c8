# suffixes
A suffix array over many sequences, which counts and locates fragments and finds the longest repeats. SPEC.md describes it.
