// Times the work of two callers, a genome tool and a code checker. Each builds one index, counts
// and locates fragments, and asks for the longest repeats. The times go to the log, and a digest of
// the answers is printed, so that two builds can be compared.

import random
import suffixes { Occurrence, SuffixArray }
import ./inputs { Caller, Percent, less }

// Fragments are made a batch at a time, so that they don't hide the index's use of memory.
const batch_count = 20

fn mix(digest: u64, number: Int) -> u64 { digest *% 1_000_003 +% u64(number) }

fn mix_hits(digest: u64, hits: [Occurrence]) -> u64 {
  var mixed = digest
  for hit in hits { mixed = mix(mix(mixed, hit.sequence), hit.offset) }
  mixed
}

fn measure<T: Ordered + Copy + Owned>(
  sequences: [List<T>],
  shortest: Int,
  longest: Int,
  percent: Int,
) {
  var rng = random.new(2), digest: u64 = 0
  var started = Clock.monotonic()
  index = SuffixArray.new(sequences, less)
  building = Clock.monotonic() - started

  var counting = 0s, absent_count = 0
  for _ in 0..batch_count {
    fragments = List.filled_by(10_000 * percent / batch_count, _ => {
      inputs.fragment(edit rng, sequences, shortest, longest, changed_percent: 52)
    })

    started = Clock.monotonic()
    for fragment in fragments {
      count = index.count(fragment, less)
      absent_count += Int(count == 0)
      digest = mix(digest, count)
    }

    counting += Clock.monotonic() - started
  }

  var locating = 0s, hit_count = 0, common_count = 0
  for _ in 0..batch_count {
    fragments = List.filled_by(1000 * percent / batch_count, _ => {
      inputs.fragment(edit rng, sequences, shortest, longest, changed_percent: 0)
    })

    started = Clock.monotonic()
    for fragment in fragments {
      hits = index.locate(fragment, less)
      hit_count += hits.size
      common_count += Int(hits.size >= 2000)
      digest = mix_hits(digest, hits)
    }

    locating += Clock.monotonic() - started
  }

  started = Clock.monotonic()
  repeats = index.longest_repeats()
  repeating = Clock.monotonic() - started
  for repeat in repeats {
    digest = mix_hits(mix(digest, repeat.length), repeat.occurrences)
  }

  Console.print(
    "{absent_count} absent, {hit_count} hits, {common_count} fragments with thousands, "
      + "{repeats.size} repeats of {repeats.first()?.length else 0}, digest {digest.hex(16)}"
  )

  total = building + counting + locating + repeating
  Log.line("build {building.ms()} ms, count {counting.ms()} ms, locate {locating.ms()} ms")
  Log.line("repeats {repeating.ms()} ms, total {total.ms()} ms")
}

pub fn run(caller: Caller, percent: Percent) {
  match caller {
    :genome => measure(inputs.chromosomes(percent), 8, 100, percent)
    :reads => measure(inputs.reads(percent), 8, 100, percent)
    :code => measure(inputs.code(percent), 3, 50, percent)
  }
}
