// Finds symbols when there are only a few kinds, as in a genome. Every search takes the same steps,
// so with bytes and a simple comparison, a row of them is done at once by vector instructions.

import ./codes {
  all_fit, codes_in, first_symbol_code, key_fits, key_of, key_reads_back, keys_join, separator,
  unknown,
}
import ./packed_text { bytes_of, squeeze }
import ./ranking { check_strict }
import ./symbol_order {
  floor_divides, floor_of, has_code, is_ascending, is_consistent, is_ranked, joined,
  newcomer_fits_in, sequence_is_joined, stands_for, start_of,
}

const capacity = 16
pub const row_size = 16

// by_code[code] is that code's symbol. The last symbol is repeated to fill the array.
pub type FewSymbols<Symbol> { by_code: [Symbol; capacity], pub readonly last_code: u8 }
  where first_symbol_code <= last_code < capacity
  claim every code in Int(@last_code)..capacity { identical(@by_code[code], @by_code[@last_code]) }

pub spec fn FewSymbols.symbols(self) -> [Symbol] { @by_code[first_symbol_code..=@last_code] }

// A symbol's code, or `unknown`.
spec fn FewSymbols.code_of(self, symbol: Symbol, before: fn(Symbol, Symbol) -> Bool) -> Int {
  opaque

  if has_code(@symbols(), symbol, before) { floor_of(@symbols(), symbol, before) } else { unknown }
}

// Returns the different symbols and the text. Returns none if there are too many, or none at all.
pub fn rank<Symbol: Copy>(
  sequences: [List<Symbol>],
  before: fn(Symbol, Symbol) -> Bool,
) -> (FewSymbols<Symbol>, List<u8>)? {
  spec items = joined(sequences, sequences.size)
  claim terminates
  claim if result is some((_, text)) { text.size == items.size }
  claim if is_consistent(before) and result is some((few, text)) {
    is_ascending(few.symbols(), before) and few.encodes(text, items, items.size, before)
  }

  first = try sequences.find_where(sequence => not sequence.is_empty())
  text_size = sequences.sum(sequence => sequence.size + 1)
  var known = FewSymbols { by_code: [sequences[first][0]; capacity], last_code: first_symbol_code }
  var text = List.filled(text_size, u8(separator)), start = 0
  proof unfold is_ranked(known.symbols(), before)
  for number, sequence in sequences {
    invariant start == start_of(sequences, number) and 0 <= start <= text.size == text_size
    invariant if is_consistent(before) {
      is_ranked(known.symbols(), before) and known.encodes(text, items, start, before)
    }

    proof sequence_is_joined(sequences, number, sequences.size)
    end = start + sequence.size
    var done = 0
    loop {
      invariant every at in end..text.size { text[at] == separator }
      invariant if is_consistent(before) {
        is_ranked(known.symbols(), before) and known.encodes(text, items, start + done, before)
      }

      decreases capacity - known.last_code

      spec was_done = done
      done += known.encode(sequence[done..], edit text[start + done..end], before)
      prove every at in start + was_done..start + done {
        if is_consistent(before) { stands_for(known.symbols(), text[at], items[at], before) }
      } by {
        prove text[at] == known.code_of(sequence[at - start], before)
      }

      if done == sequence.size { break }
      check_strict(sequence[done], before)
      if known.last_code == capacity - 1 { return none }
      added = known.add(sequence[done], before)
      move_up(edit text[..start + done], added)
    }

    start = end + 1
  }

  (known, text)
}

// Whether the text's first codes are right for the joined sequences.
pub spec fn FewSymbols.encodes(
  self,
  text: [u8],
  items: [Symbol?],
  end: Int,
  before: fn(Symbol, Symbol) -> Bool,
) -> Bool {
  end <= text.size == items.size
    and every at in 0..end { stands_for(@symbols(), text[at], items[at], before) }
}

// Makes room for a new code.
inline fn move_up(edit codes: [u8], added: u8) {
  claim every at, code in old codes { codes[at] == code + Int(code >= added) }

  for edit code in codes { code += u8(Int(code >= added)) }
}

// Returns the new symbol's code. Those that come after it each move up by one.
fn FewSymbols.add<Symbol: Copy>(
  edit self,
  symbol: Symbol,
  before: fn(Symbol, Symbol) -> Bool,
) -> u8 {
  require @last_code < capacity - 1
  from symbol
  claim first_symbol_code <= result <= @last_code == old @last_code + 1
  claim identical(@symbols()[result - 1], symbol)
  claim every at, each in (old self).symbols() {
    identical(@symbols()[at + Int(at + 1 >= result)], each)
  }

  claim if is_ranked((old self).symbols(), before)
      and not has_code((old self).symbols(), symbol, before) {
    is_ranked(@symbols(), before)
  } by {
    newcomer_fits_in((old self).symbols(), symbol, before)
    prove every at in 1..@symbols().size { before(@symbols()[at - 1], @symbols()[at]) }
  }

  added = 1 + min(@floor(symbol, before), @last_code)
  spec was = @by_code
  for code in reverse Int(added)..capacity {
    invariant every low in 0..code { identical(@by_code[low], was[low]) }
    invariant every high in code..capacity {
      identical(
        @by_code[high],
        if high == added or added > @last_code { symbol } else { was[high - 1] },
      )
    }

    if code == added or added > @last_code {
      @by_code[code] = symbol
    } else {
      @by_code[code] = @by_code[code - 1]
    }
  }

  @last_code += 1
  added
}

// Returns the last place in by_code whose symbol doesn't come after this one, or `unknown`.
inline fn FewSymbols.floor(self, symbol: Symbol, before: fn(Symbol, Symbol) -> Bool) -> u8 {
  claim result < capacity
  claim if is_ranked(@symbols(), before) {
    min(result, @last_code) == floor_of(@symbols(), symbol, before)
  } by {
    floor_divides(@symbols(), symbol, before)
    prove every code in 1..capacity {
      before(symbol, @by_code[code])
        == (min(code, @last_code) > floor_of(@symbols(), symbol, before))
    }
  }

  var at: u8 = if @last_code < 8 or before(symbol, @by_code[8]) { 0 } else { 8 }
  at |= if before(symbol, @by_code[at | 4]) { 0 } else { 4 }
  at |= if before(symbol, @by_code[at | 2]) { 0 } else { 2 }
  at | (if before(symbol, @by_code[at | 1]) { 0 } else { 1 })
}

// Returns the symbol's code, or `unknown`.
inline fn FewSymbols.find(self, symbol: Symbol, before: fn(Symbol, Symbol) -> Bool) -> u8 {
  claim result <= @last_code
  claim if is_ranked(@symbols(), before) { result == @code_of(symbol, before) }

  floor = @floor(symbol, before)
  if before(@by_code[floor], symbol) { unknown } else { min(floor, @last_code) }
}

// Writes the symbols' codes, up to the first that has none, and returns how many those are.
pub simd fn FewSymbols.encode(
  self,
  symbols: [Symbol],
  edit codes: [u8],
  before: fn(Symbol, Symbol) -> Bool,
) -> Size {
  require codes.size == symbols.size
  claim result <= symbols.size
  claim every at in 0..result { first_symbol_code <= codes[at] <= @last_code }
  claim if is_ranked(@symbols(), before) {
    (every at in 0..result { codes[at] == @code_of(symbols[at], before) })
      and (result == symbols.size or @code_of(symbols[result], before) == unknown)
  }

  var done: Size = 0
  while done < symbols.size and symbols.size >= row_size {
    invariant done <= symbols.size
      and every at in 0..done { first_symbol_code <= codes[at] <= @last_code }
    invariant if is_ranked(@symbols(), before) {
      every at in 0..done { codes[at] == @code_of(symbols[at], before) }
    }

    // The last row overlaps the one before it.
    start = min(done, symbols.size - row_size)
    var row = [u8(0); row_size], missing: u32 = 0
    wanted = symbols[start..start + row_size]
    for at in 0..row_size {
      invariant every seen in 0..at { row[seen] <= @last_code }
      invariant if is_ranked(@symbols(), before) {
        every seen in 0..at { row[seen] == @code_of(wanted[seen], before) }
      }

      row[at] = @find(wanted[at], before)
    }

    codes[start..start + row_size].copy_from(row)
    for at in 0..row_size {
      invariant missing >> at == 0
        and every seen in 0..at { has_bit(missing, seen) == (row[seen] == unknown) }

      missing |= if row[at] == unknown { u32(1) << at } else { 0 }
    }

    if missing != 0 { return start + missing.trailing_zeros() }

    done = start + row_size
  }

  for at in done..symbols.size {
    codes[at] = @find(symbols[at], before)
    if codes[at] == unknown { return at }
  }

  symbols.size
}

pub inline fn FewSymbols.code_bits(self) -> Size {
  claim 1 <= result <= 4 and @last_code < 1 << result

  u64(@last_code).bit_width()
}

// Returns the symbols' codes as one number, or none if one of them has no code.
pub inline fn FewSymbols.key(self, symbols: [Symbol], before: fn(Symbol, Symbol) -> Bool) -> Int? {
  require 0 < symbols.size <= row_size

  // Whatever the comparison does, a key has no separator, so it can't match across one.
  claim if result is some(key) {
    key >= 0
      and key == key_of(codes_in(key, symbols.size, @code_bits()), @code_bits())
      and not codes_in(key, symbols.size, @code_bits()).has(separator)
  }

  claim if is_ranked(@symbols(), before) {
    (result is not none) == every symbol in symbols { has_code(@symbols(), symbol, before) }
  }

  claim if is_ranked(@symbols(), before) and result is some(key) {
    every at, symbol in symbols {
      codes_in(key, symbols.size, @code_bits())[at] == floor_of(@symbols(), symbol, before)
    }
  }

  var row = [u8(0); row_size]
  if @encode(symbols, edit row[..symbols.size], before) < symbols.size { return none }
  proof key_reads_back(row[..symbols.size], @code_bits())
  squeeze_row(row, symbols.size, @code_bits())
}

// Joins a row's first codes into one number.
inline fn squeeze_row(row: [u8; row_size], size: Size, bits: Size) -> Int {
  require 0 < size <= row_size, 1 <= bits <= 4
  proved require all_fit(row, bits)
  claim result == key_of(row[..size], bits)

  (first, second) = (row.load_be64(0), row.load_be64(8))
  prove every at in 0..8 {
    bytes_of(first)[at] == row[at] and bytes_of(second)[at] == row[8 + at]
  } by {
    cases at
  }

  prove bytes_of(first) == row[..8] and bytes_of(second) == row[8..]
  (high, low) = (squeeze(first, bits), squeeze(second, bits))
  proof key_fits(row[8..], bits)
  key = (high << (8 * bits)) | low
  prove key == key_of(row, bits) by {
    keys_join(row[..8], row[8..], bits)
    prove row[..8] + row[8..] == row[..]
    prove key == high * (1 << (8 * bits)) + low by { cases bits }
  }

  prove key >> ((row_size - size) * bits) == key_of(row[..size], bits) by {
    keys_join(row[..size], row[size..], bits)
    prove row[..size] + row[size..] == row[..]
    key_fits(row[size..], bits)
    key_fits(row[..size], bits)
    index_splits(
      key_of(row[..size], bits),
      key_of(row[size..], bits),
      1 << ((row_size - size) * bits),
    )
  }

  Int(key >> ((row_size - size) * bits))
}
