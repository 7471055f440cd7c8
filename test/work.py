#!/usr/bin/env python3
"""Checks the costs in rules 5, 6 and 9 of NOTES.md by counting work, the same on any machine.

Each input is tried at a small size and a large one. Work that should grow with the input, or with
its logarithm, is divided by that, and what's left has to be under a limit at both sizes.
"""

import json
import math
import subprocess
import sys

SIZES = [1 << 10, 1 << 17]
LENGTHS = [1, 4, 40, 400]
QUERIES = 20
ANCHORS = [":start", ":end", ":whole"]

# Ranking's real batches are as long as the large input, which would hide a cost for each of them.
BATCH_SIZE = 256

INPUTS = {
    "one symbol": "[List.filled(size, 1)]",
    "two runs of one symbol": "List.filled(2, List.filled(size / 2, 1))",
    "many runs of one symbol": "List.filled_by(size / 512, at => List.filled(512 - at, 1))",
    "a Fibonacci word": "[as_ints(inputs.fibonacci_word(size))]",
    "a few long runs": "[List.filled_by(size, at => Int(at % (size / 4) == 0))]",
    "random bases": "[noise(size, 4)]",
    "equal sequences": "List.filled(size / 512, noise(512, 4))",
    "short sequences": "noise(size, 2).chunks(2).map(pair => pair.list())",
    "many kinds": "[noise(size, 300)]",
    "many kinds, and a long run": "[noise(100, 100) + List.filled(size, 1)]",
    "many kinds, in a cycle": "[List.filled_by(size, at => at % 100)]",
    "two copies of symbols that all differ": "List.filled(2, List.filled_by(size / 2, at => at))",
}

# This runs inside suffixes.stet, and also sees what suffixes.tests imports.
PROGRAM = f"""
import ./bench/inputs
import ./src/ids {{ Ids }}
import ./src/ranking
fn noise(size: Size, kinds: Int) -> List<Int> {{
  var rng = random.new(1)
  List.filled_by(size, _ => rng.below(kinds))
}}
const edges: List<Anchor> = [{", ".join(ANCHORS)}]
fn ask(sequences: [List<Int>], call: Str, length: Size) -> Int {{
  joined = sequences.flatten()
  if call == "input" {{ return 0 }}
  if call == "rank" {{
    var ids = Ids.new(0, u32.max_value())
    return ranking.rank(sequences, edit ids, less, max_batch_size: {BATCH_SIZE}).0.size()
  }}
  index = SuffixArray.new(sequences, less)
  if call == "repeats" {{ return index.longest_repeats().size }}
  if call == "locate" {{ return index.locate(joined[500..=500], less).size }}
  if call == "shared" {{ return index.longest_shared_repeats(2).size }}
  if call == "maximal" or call == "locate repeat" {{
    commonest = index.maximal_repeats(1, 1).max_by(repeat => repeat.occurrence_count)
    if call == "locate repeat" and commonest is some(repeat) {{
      return index.locate_repeat(repeat).size
    }}
  }}
  if call == "count" {{
    for query in 0..{QUERIES} {{
      var fragment = joined[29 * query..][..length].list()
      fragment[length - 1] += query % 2
      _ = index.count(fragment, less)
    }}
  }}
  if call == "locate anchored" {{
    return edges.sum(anchor => index.locate(joined[..2], less, anchor).size)
  }}
  if call == "count anchored" {{
    for query in 0..{QUERIES} {{
      sequence = sequences[query % sequences.size]
      for anchor in edges {{
        fragment =
          if anchor is :end {{ sequence.last_items(length) }} else {{ sequence.first_items(length) }}
        _ = index.count(fragment, less, anchor)
      }}
    }}
  }}
  0
}}
"""


def work_for(sequences):
    """Returns the work and the result for each size, call and fragment length."""
    calls = [(call, 0) for call in ["input", "rank", "new", "repeats", "locate"]]
    calls += [(call, 0) for call in ["maximal", "shared", "locate repeat", "locate anchored"]]
    calls += [(call, length) for call in ["count", "count anchored"] for length in LENGTHS]
    keys = [(size, call, length) for size in SIZES for call, length in calls]
    lines = [f'ask(input({size}), "{call}", {length})' for size, call, length in keys]
    source = [PROGRAM, f"fn input(size: Size) -> List<List<Int>> {{ {sequences} }}"] + lines
    command = ["stet", "eval", "suffixes.stet", "--cost", "--json"]
    report = json.loads(subprocess.check_output(command, input="\n".join(source), text=True))
    cases = [line["cases"][0] for line in report["lines"] if line["text"].startswith("ask(")]
    if len(cases) != len(keys) or any(case["ending"] != "finished" for case in cases):
        sys.exit(f"not every call finished: {report}")
    return {key: (case["work"], int(case["results"][0])) for key, case in zip(keys, cases)}


def costs_at(size, work):
    """Returns what each cost is for, its limit and its amount, in units of work.

    Each call makes the input, and each query builds first. Each limit is about twice the most that
    any input takes today.
    """
    made, built, halvings = work[size, "input", 0][0], work[size, "new", 0][0], math.log2(size)
    located, hits = work[size, "locate", 0]
    listed = work[size, "maximal", 0][0]
    repeat_located, repeat_hits = work[size, "locate repeat", 0]
    anchor_located, anchor_hits = work[size, "locate anchored", 0]

    # Starting a search takes about as long as two more symbols would.
    def counting(call):
        return max((work[size, call, length][0] - built) / (length + 2) for length in LENGTHS)

    return [
        ("building, for each symbol",
         1300, (built - made) / size),
        ("ranking in short batches, for each symbol and each halving of the text",
         100, (work[size, "rank", 0][0] - made) / size / halvings),
        ("repeats, for each symbol",
         400, (work[size, "repeats", 0][0] - built) / size),
        ("locating, for each hit",
         400, (located - built) / (hits + halvings)),
        ("counting, for each of a fragment's symbols and each halving of the text",
         140, counting("count") / QUERIES / halvings),
        ("maximal repeats, for each symbol and each halving of the text",
         150, (listed - built) / size / halvings),
        ("longest shared repeats, for each symbol and each halving of the text",
         100, (work[size, "shared", 0][0] - built) / size / halvings),
        ("locating a repeat, for each hit",
         400, (repeat_located - listed) / repeat_hits),
        ("locating at an anchor, for each hit",
         600, (anchor_located - built) / (anchor_hits + len(ANCHORS) * halvings)),
        ("counting at an anchor, for each of a fragment's symbols and each halving of the text",
         500, counting("count anchored") / len(ANCHORS) / QUERIES / halvings),
    ]


problems = []
for name, sequences in INPUTS.items():
    work = work_for(sequences)
    for size in SIZES:
        for what, limit, cost in costs_at(size, work):
            if not 0 < cost <= limit:
                problems.append(f"{name}, at {size} symbols: {what}: {cost:.0f}, of {limit} allowed")

sys.exit("\n".join(problems) or 0)
