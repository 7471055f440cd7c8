// Finds symbols when there are only a few kinds, as in a genome. Every search takes the same steps,
// so with bytes and a simple comparison, a row of them is done at once by vector instructions.

import ./codes { first_symbol_code, has_no_separator, separator, unknown }
import ./packed_text { squeeze }
import ./ranking { check_strict }

const capacity = 16
pub const row_size = 16

// by_code[code] is that code's symbol. The last symbol is repeated to fill the array.
pub type FewSymbols<Symbol> { by_code: [Symbol; capacity], pub readonly last_code: u8 }
  where first_symbol_code <= last_code < capacity

// Returns the different symbols and the text. Returns none if there are too many, or none at all.
pub fn rank<Symbol: Copy>(
  sequences: [List<Symbol>],
  text_size: Size,
  before: fn(Symbol, Symbol) -> Bool,
) -> (FewSymbols<Symbol>, List<u8>)? {
  first = try sequences.find_where(sequence => not sequence.is_empty())
  var known = FewSymbols { by_code: [sequences[first][0]; capacity], last_code: first_symbol_code }
  var text = List.filled(text_size, u8(separator)), start = 0
  for sequence in sequences {
    end = start + sequence.size
    var done = 0
    loop {
      done += known.encode(sequence[done..], edit text[start + done..end], before)
      if done == sequence.size { break }
      check_strict(sequence[done], before)
      if known.last_code == capacity - 1 { return none }
      added = known.add(sequence[done], before)
      for edit code in text[..start + done] { code += u8(Int(code >= added)) }
    }

    start = end + 1
  }

  (known, text)
}

// Returns the new symbol's code. Those that come after it each move up by one.
fn FewSymbols.add<Symbol: Copy>(
  edit self,
  symbol: Symbol,
  before: fn(Symbol, Symbol) -> Bool,
) -> u8 {
  from symbol

  added = 1 + min(@floor(symbol, before), @last_code)
  for code in reverse Int(added)..capacity {
    if code == added or added > @last_code {
      @by_code[code] = symbol
    } else {
      @by_code[code] = @by_code[code - 1]
    }
  }

  @last_code += 1
  added
}

// Returns the last place in by_code whose symbol doesn't come after this one, or `unknown`.
inline fn FewSymbols.floor(self, symbol: Symbol, before: fn(Symbol, Symbol) -> Bool) -> u8 {
  var at: u8 = if @last_code < 8 or before(symbol, @by_code[8]) { 0 } else { 8 }
  at |= if before(symbol, @by_code[at | 4]) { 0 } else { 4 }
  at |= if before(symbol, @by_code[at | 2]) { 0 } else { 2 }
  at | (if before(symbol, @by_code[at | 1]) { 0 } else { 1 })
}

// Returns the symbol's code, or `unknown`.
inline fn FewSymbols.find(self, symbol: Symbol, before: fn(Symbol, Symbol) -> Bool) -> u8 {
  floor = @floor(symbol, before)
  if before(@by_code[floor], symbol) { unknown } else { min(floor, @last_code) }
}

// Writes the symbols' codes, up to the first that has none, and returns how many those are.
pub simd fn FewSymbols.encode(
  self,
  symbols: [Symbol],
  edit codes: [u8],
  before: fn(Symbol, Symbol) -> Bool,
) -> Size {
  require codes.size == symbols.size

  var done: Size = 0
  while done < symbols.size and symbols.size >= row_size {
    // The last row overlaps the one before it.
    start = min(done, symbols.size - row_size)
    var row = [u8(0); row_size], missing: u32 = 0
    wanted = symbols[start..start + row_size]
    for at in 0..row_size { row[at] = @find(wanted[at], before) }
    codes[start..start + row_size].copy_from(row)
    for at in 0..row_size {
      missing |= if row[at] == unknown { u32(1) << at } else { 0 }
    }

    if missing != 0 { return start + missing.trailing_zeros() }
    done = start + row_size
  }

  for at in done..symbols.size {
    codes[at] = @find(symbols[at], before)
    if codes[at] == unknown { return at }
  }

  symbols.size
}

// Returns the symbols' codes as one number, or none if one of them has no code.
pub inline fn FewSymbols.key(self, symbols: [Symbol], before: fn(Symbol, Symbol) -> Bool) -> Int? {
  require symbols.size <= row_size
  tested claim if result is some(key) {
    has_no_separator(key, symbols.size, u64(@last_code).bit_width())
  }

  var row = [u8(0); row_size]
  if @encode(symbols, edit row[..symbols.size], before) < symbols.size { return none }
  bits = u64(@last_code).bit_width()
  key = (squeeze(row.load_be64(0), bits) << (8 * bits)) | squeeze(row.load_be64(8), bits)
  Int(key >> ((row_size - symbols.size) * bits))
}
