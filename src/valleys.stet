// Finds a text's valleys.
//
// A suffix is *rising* (S, in the papers) if it's smaller than the suffix that starts one place
// later, and *falling* (L) otherwise. A *valley* (LMS) is a rising suffix just after a falling one,
// so at most half of the suffixes are valleys.

import ./packed_text { PackedText }

// Visits each valley that's after `start` and no later than `end`, from the last to the first.
//
// If suffixes are read as fractions, one is rising when taking the next from it has to borrow. So a
// long subtraction finds the kinds of a whole window's suffixes at each step.
pub inline fn each_valley_backward(text: PackedText, start: Size, end: Size, visit: fn(Size)) {
  require end < text.size

  bits = text.code_bits
  reciprocal = 4096.ceil_div(bits)  // This divides by `bits` exactly, for its multiples up to 64.
  var at: Int = end, borrow = Int(is_rising(text, end))
  while at > start {
    count = min(text.window_size, at - start)
    (earlier, later) = (text.key(at - count, count), text.key(at - count + 1, count))
    rising = earlier ^ later ^ (earlier - later - borrow)
    var found = rising & ~(rising >> bits) & text.lowest_bits & ((1 << (count * bits)) - 1)
    while found > 0 {
      visit(at - ((found.trailing_zeros() * reciprocal) >> 12))
      found &= found - 1
    }

    borrow = Int(rising < 0)
    at -= count
  }
}

fn is_rising(text: PackedText, suffix: Size) -> Bool {
  var at: Int = suffix
  while at < text.size {
    (earlier, later) = (text.key(at, text.window_size), text.key(at + 1, text.window_size))
    if earlier != later { return earlier < later }
    at += text.window_size
  }

  false
}

// Returns the first valley after `start`, if the codes from there up to `end` are enough to show
// that it is one.
pub inline fn next_valley(text: PackedText, start: Size, end: Size) -> Size? {
  var last_fall: Size? = none, previous = text.code(start)
  for at in start + 1..end {
    code = text.code(at)
    if code < previous { last_fall = at }
    if code > previous and last_fall is not none { return last_fall }
    previous = code
  }

  none
}
