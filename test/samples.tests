// Texts that are hard on a suffix array, for the tests of several modules.

import random

// Calls visit with every text of up to max_size codes, each less than code_count.
pub fn each_text(code_count: Int, max_size: Int, visit: fn([u8])) {
  for size in 0..=max_size {
    for number in 0..code_count.pow(size) {
      visit(List.filled_by(size, at => u8(number / code_count.pow(at) % code_count)))
    }
  }
}

// Random codes, mixed with copies of earlier runs.
pub fn repetitive_text(seed: u32, size: Size, code_count: Int) -> List<u8> {
  var rng = random.new(seed), text = List<u8>()
  while text.size < size {
    text.push(u8(rng.below(code_count)))
    if rng.below(8) == 0 {
      start = rng.below(text.size)
      for at in start..start + rng.below(40) { text.push(text[at]) }
    }
  }

  text.truncate(size)
  text
}
