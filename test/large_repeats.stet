// Lists the repeats of inputs that are too large for a naive scan, on real threads. They take many
// batches of suffixes, and the runs of one symbol nest a million deep.

import random
import runtime
import suffixes { Occurrence, SuffixArray }
import tasks
import /bench/inputs { less }

data WrongAnswer { input: Text, question: Text }

fn check(is_right: Bool, input: Str, question: Str) {
  if not is_right { fail WrongAnswer { input, question } }
}

fn check_two_runs() {
  (input, size) = ("two runs", 1_000_000)
  index = SuffixArray.new(List.filled(2, List.filled(size, u8('a'))), less)
  started = Clock.monotonic()
  repeats = index.maximal_repeats(1, 2)
  check(Clock.monotonic() - started < 30s, input, "time")
  check(repeats.size == size, input, "how many repeats")
  starts = List.filled_by(2, sequence => Occurrence { sequence, offset: 0 })
  for at, repeat in repeats {
    check(repeat.length == size - at and repeat.first == starts[0], input, "fragment")
    check(repeat.occurrence_count == 2 * (at + 1) and repeat.sequence_count == 2, input, "counts")
  }

  check(index.locate_repeat(repeats[0]) == starts, input, "the longest's occurrences")
  check(index.locate_repeat(repeats[size - 1]) == index.locate("a", less), input, "occurrences")
  check(index.longest_shared_repeats(2) == repeats[..1], input, "longest shared")
}

fn check_one_swap() {
  input = "one swap"
  var sequence = "ab".repeat(500_000).bytes.list()
  index = SuffixArray.new([sequence], less)
  repeat = index.longest_shared_repeats(1)[0]
  places = [0, 2].map(offset => Occurrence { sequence: 0, offset })
  check(repeat.length == 999_998 and index.locate_repeat(repeat) == places, input, "own repeat")

  sequence.swap(500_000, 500_001)
  swapped = SuffixArray.new([sequence], less)
  _ = tasks.isolated(() => swapped.locate_repeat(repeat)) catch _ {}
  message = runtime.last_stop()?.message else ""
  check(message == "this repeat was listed by another index", input, "refusal")
}

// If a call's time grew with the repeat's length, or the index's, these would take far longer.
fn check_long_repeat() {
  input = "a long repeat"
  index = SuffixArray.new(List.filled(2, List.filled_by(1_000_000, at => 1 + at)), less)
  repeats = index.maximal_repeats(1, 1)
  check(repeats.size == 1, input, "how many repeats")
  starts = List.filled_by(2, sequence => Occurrence { sequence, offset: 0 })
  started = Clock.monotonic()
  for _ in 0..1_000_000 {
    check(index.locate_repeat(repeats[0]) == starts, input, "occurrences")
    check(Clock.monotonic() - started < 10s, input, "time")
  }
}

// Whether all the hits have the same symbol at this distance from them.
fn agree_at<T: Equal>(sequences: [List<T>], hits: [Occurrence], distance: Int) -> Bool {
  hits.all(hit => {
    sequences[hit.sequence].get(hit.offset + distance) is some(symbol)
      and symbol == sequences[hits[0].sequence][hits[0].offset + distance]
  })
}

// Holds the list to what `locate` finds, which doesn't use the common-prefix lengths.
fn check_by_locating<T: Ordered + Copy + Owned>(input: Str, sequences: [List<T>]) {
  index = SuffixArray.new(sequences, less)
  repeats = index.maximal_repeats(1, 1)
  keys = repeats.map(repeat => (-repeat.length, repeat.first.sequence, repeat.first.offset))
  check(every at in 1..keys.size { keys[at - 1] < keys[at] }, input, "order")

  var rng = random.new(1)
  for _ in 0..5000 {
    repeat = repeats[rng.below(repeats.size)]
    hits = index.locate(repeat.fragment(sequences), less)
    check(index.locate_repeat(repeat) == hits and repeat.first == hits[0], input, "occurrences")
    check(repeat.occurrence_count == hits.size >= 2, input, "occurrence count")
    check(repeat.sequence_count == Set.of(hits.map(hit => hit.sequence)).size, input, "sequences")
    check(not agree_at(sequences, hits, -1), input, "maximal on the left")
    check(not agree_at(sequences, hits, repeat.length), input, "maximal on the right")
  }

  // Any repeated fragment grows to a maximal repeat, which has to be listed.
  for _ in 0..5000 {
    fragment = inputs.fragment(edit rng, sequences, 6, 30, changed_percent: 0)
    hits = index.locate(fragment, less)
    if hits.size < 2 { continue }
    var start = 0, end = fragment.size
    while agree_at(sequences, hits, start - 1) { start -= 1 }
    while agree_at(sequences, hits, end) { end += 1 }
    key = (start - end, hits[0].sequence, Size(hits[0].offset + start))
    check(keys.get(keys.partition_point(each => each < key)) == key, input, "a missing repeat")
  }

  for min_sequences in [2, 24] {
    shared = repeats.filter(repeat => repeat.sequence_count >= min_sequences)
    long = shared.filter(repeat => repeat.length >= 20)
    longest = shared.filter(repeat => repeat.length == shared[0].length)
    check(index.maximal_repeats(20, min_sequences) == long, input, "minimums")
    check(index.longest_shared_repeats(min_sequences) == longest, input, "longest shared")
  }
}

fn main() {
  check_two_runs()
  check_one_swap()
  check_long_repeat()
  check_by_locating("genome", inputs.chromosomes(10))
  check_by_locating("reads", inputs.reads(10))
  check_by_locating("code", inputs.code(10))
}
