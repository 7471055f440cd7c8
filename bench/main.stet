// Times the index on large inputs. Build it with `stet build bench/main.stet -o tmp/bench`, and
// then run `tmp/bench --help`.

import cli
import ./anchors
import ./callers
import ./hostile
import ./inputs { Caller, Percent }
import ./repeats

// Times the index on large inputs. A percent is of the callers' full load.
type Job =
  | callers(caller: Caller, percent: Percent)  // build, count, locate and find the longest repeats
  | anchors(percent: Percent)  // count at each anchor
  | maximal(caller: Caller, min_length: Int, min_sequences: Int)  // list the maximal repeats
  | shared(caller: Caller, min_sequences: Int)  // list the longest shared repeats
  | hostile(symbols: hostile.SymbolCount)  // try very repetitive inputs beside ordinary ones

Job is cli.Cli

fn main() -> u8 {
  job = cli.read<Job>("bench") catch e { return cli.report(e) }
  match job {
    :callers(caller, percent) => callers.run(caller, percent)
    :anchors(percent) => anchors.run(percent)
    :maximal(caller, min_length, min_sequences) =>
      repeats.run(caller, :maximal(min_length), min_sequences)
    :shared(caller, min_sequences) => repeats.run(caller, :longest_shared, min_sequences)
    :hostile(symbol_count) => hostile.run(symbol_count)
  }

  0
}
