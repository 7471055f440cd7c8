// Makes up sequences and fragments, for the timings and the tests. The digests in test/digests.sh
// depend on every number that's drawn for a caller, so a change to those loses that check.

import random { Rng }

// A genome tool with whole chromosomes, the same with short reads, and a code checker.
pub type Caller = genome | reads | code

// How much of the callers' full load to make.
pub type Percent = Int where it >= 1

pub fn less<T: Ordered>(a: T, b: T) -> Bool { a < b }

// A number from low to high, where each doubling is as likely as the next.
fn skewed(edit rng: Rng, low: Int, high: Int) -> Int {
  (F64(low) * (F64(high + 1) / F64(low)).pow(rng.float())).to_int_clamped(low, high)
}

fn unequal_sizes(edit rng: Rng, total: Int, count: Int) -> List<Int> {
  weights = List.filled_by(count, _ => skewed(edit rng, 100, 3000))
  total_weight = weights.sum()
  weights.map(weight => total * weight / total_weight)
}

fn cut<T: Plain>(take symbols: List<T>, sizes: [Int]) -> List<List<T>> {
  var end = 0
  sizes.map(size => {
    end += size
    symbols[end - size..end].list()
  })
}

pub fn random_bases(edit rng: Rng, size: Int) -> List<u8> {
  List.filled_by(size, _ => "ACGT"[rng.below(4)])
}

// A Fibonacci word has long repeats at every scale, so induced sorting recurses deeply on it.
pub fn fibonacci_word(size: Size) -> List<u8> {
  var shorter: List<u8> = [1], word: List<u8> = [1, 2]
  while word.size < size { (shorter, word) = (copy word, word + shorter) }
  word.truncate(size)
  word
}

fn mutated(edit rng: Rng, original: [u8], percent: Int) -> List<u8> {
  var bases = original.list()
  for _ in 0..bases.size * percent / 100 { bases[rng.below(bases.size)] = "ACGT"[rng.below(4)] }
  bases
}

// About a tenth of it is copied from earlier stretches, exactly or nearly. It also has a family of
// short repeats, some tandem repeats, and runs of N that add up to about a hundredth.
pub fn genome(edit rng: Rng, size: Int) -> List<u8> {
  family = random_bases(edit rng, 300)
  var bases = List<u8>()
  while bases.size < size {
    bases.append(random_bases(edit rng, 1 + rng.below(4000)))
    stretch = match rng.below(1000) {
      0..=49 => {
        original = bases[rng.below(bases.size)..].first_items(skewed(edit rng, 300, 20_000))
        percent = rng.below(2)
        mutated(edit rng, original, percent)
      }
      50..=349 => mutated(edit rng, family, 10)
      350..=379 => {
        unit_size = 1 + rng.below(6)
        random_bases(edit rng, unit_size).repeat(5 + rng.below(40))
      }
      380..=382 => List.filled(skewed(edit rng, 100, 50_000), u8('N'))
      else => List<u8>()
    }

    bases.append(stretch)
  }

  bases.truncate(size)
  bases
}

// Common tokens are short, like keywords and punctuation. Many rare ones start alike, as names do.
fn spelling(edit rng: Rng, kind: Int) -> Text {
  stems: List<Text> = ["", "", "", "", "get_", "set_", "is_", "buffer_"]
  var token: Text = if kind < 100 { "" } else { stems[rng.below(stems.size)] }
  letter_count = if kind < 100 { 1 + rng.below(5) } else { 4 + rng.below(8) }
  for _ in 0..letter_count { token.push_char(Char(u8('a') + u8(rng.below(26)))) }
  token
}

// The kinds of token follow Zipf's law. About a tenth of the tokens are in short idioms, which
// occur thousands of times, and another tenth are in copied runs.
fn source_files(edit rng: Rng, size: Int, file_count: Int, kind_count: Int) -> List<List<Text>> {
  spellings = List.filled_by(kind_count, kind => spelling(edit rng, kind))
  var kinds = List.filled_by(size, _ => u32(skewed(edit rng, 1, kind_count) - 1))
  idioms = List.filled_by(50, idiom => {
    List.filled_by(3 + idiom * 5 % 8, _ => u32(skewed(edit rng, 1, 300) - 1))
  })

  for _ in 0..size / 60 {
    idiom = idioms[skewed(edit rng, 1, idioms.size) - 1]
    at = rng.below(size - idiom.size)
    kinds[at..at + idiom.size].copy_from(idiom)
  }

  for _ in 0..size / 5000 {
    length = 50 + rng.below(951)
    kinds.copy_items(rng.below(size - length), rng.below(size - length), length)
  }

  files = cut(kinds, unequal_sizes(edit rng, size, file_count))
  files.map(file => file.map(kind => copy spellings[kind]))
}

// The callers' sequences, at a percentage of their full size.
pub fn chromosomes(percent: Int) -> List<List<u8>> {
  var rng = random.new(1)
  sizes = unequal_sizes(edit rng, 500_000 * percent, 24)
  cut(genome(edit rng, 500_000 * percent), sizes)
}

pub fn reads(percent: Int) -> List<List<u8>> {
  var rng = random.new(1)
  cut(genome(edit rng, 500_000 * percent), List.filled(500_000 * percent / 150, 150))
}

pub fn code(percent: Int) -> List<List<Text>> {
  var rng = random.new(1)
  source_files(edit rng, 100_000 * percent, 60 * percent, 3100 * percent)
}

// Returns a piece of a sequence. Some have a symbol changed, which nearly always makes them absent.
// Few are one symbol over and over, since a caller seldom looks for a run of N.
pub fn fragment<T: Equal + Copy + Owned>(
  edit rng: Rng,
  sequences: [List<T>],
  shortest: Int,
  longest: Int,
  changed_percent: Int,
) -> List<T> {
  length = shortest + rng.below(longest + 1 - shortest)
  loop {
    sequence = sequences[rng.below(sequences.size)]
    if sequence.size < length { continue }
    var symbols = sequence[rng.below(sequence.size + 1 - length)..][..length].list()
    if symbols.all(symbol => symbol == symbols[0]) {
      if rng.below(100) == 0 { return symbols }
      continue
    }

    if rng.below(100) < changed_percent {
      at = rng.below(length)
      original = copy symbols[at]
      while symbols[at] == original { symbols[at] = sequence[rng.below(sequence.size)] }
    }

    return symbols
  }
}
