part of lookup

// Whether the suffixes in some slots all start with the same `length` codes, none a separator.
spec fn have_one_start<Position: Cell>(
  text: PackedText,
  order: [Position],
  slots: Slots,
  length: Int,
) -> Bool {
  is_shared(text, order, slots, length) and slots_stay_inside(text, order, slots, length)
}

// Whether a suffix starts with the fragment's first `length` symbols.
spec fn starts_as<Symbol>(
  alphabet: [Symbol],
  text: PackedText,
  suffix: Int,
  fragment: [Symbol],
  length: Int,
  before: fn(Symbol, Symbol) -> Bool,
) -> Bool {
  require length <= fragment.size

  every at in 0..length {
    is_code_of(alphabet, text.code_at(suffix + at), fragment[at], before)
  }
}

// Having the key of some more symbols is the same as starting with those too.
proof fn key_extends_start<Symbol>(
  alphabet: [Symbol],
  text: PackedText,
  suffix: Int,
  fragment: [Symbol],
  depth: Int,
  codes: [Int],
  before: fn(Symbol, Symbol) -> Bool,
) {
  spec end = depth + codes.size

  require is_ranked(alphabet, before),
    all_fit(codes, text.code_bits),
    0 <= depth,
    end <= fragment.size
  require every at, code in codes {
    has_code(alphabet, fragment[depth + at], before)
      and code == floor_of(alphabet, fragment[depth + at], before)
  }

  claim starts_as(alphabet, text, suffix, fragment, end, before)
    == (starts_as(alphabet, text, suffix, fragment, depth, before)
      and text.key_at(suffix + depth, codes.size) == key_of(codes, text.code_bits))

  key_has_codes(text, suffix + depth, codes)
  prove every at in depth..end {
    is_code_of(alphabet, text.code_at(suffix + at), fragment[at], before)
      == (text.code_at(suffix + at) == codes[at - depth])
  } by {
    floor_divides(alphabet, fragment[at], before)
  }
}

// Suffixes that have one start, and then one key that has no separator, have a longer start.
proof fn key_lengthens_start<Position: Cell>(
  text: PackedText,
  order: [Position],
  slots: Slots,
  depth: Int,
  codes: [Int],
) {
  require slots.end <= order.size, depth >= 0, have_one_start(text, order, slots, depth)
  require all_fit(codes, text.code_bits), not codes.has(separator)
  require every slot in slots.start..slots.end {
    text.key_at(order[slot].to_int() + depth, codes.size) == key_of(codes, text.code_bits)
  }

  claim have_one_start(text, order, slots, depth + codes.size)

  prove every slot in slots.start..slots.end {
    every at in depth..depth + codes.size {
      text.code_at(order[slot].to_int() + at) == codes[at - depth]
    }
  } by {
    key_has_codes(text, order[slot].to_int() + depth, codes)
  }
}

spec fn floors_of<Symbol>(
  alphabet: [Symbol],
  symbols: [Symbol],
  before: fn(Symbol, Symbol) -> Bool,
) -> [Int] {
  claim result.size == symbols.size
  claim every at, floor in result { floor == floor_of(alphabet, symbols[at], before) }

  symbols.map(symbol => floor_of(alphabet, symbol, before))
}

spec fn has_codes(text: PackedText, suffix: Int, codes: [Int], length: Int) -> Bool {
  require length <= codes.size

  every at in 0..length { text.code_at(suffix + at) == codes[at] }
}

proof fn match_has_floors<Symbol>(
  alphabet: [Symbol],
  text: PackedText,
  suffix: Int,
  fragment: [Symbol],
  before: fn(Symbol, Symbol) -> Bool,
) {
  spec floors = floors_of(alphabet, fragment, before)

  require is_ranked(alphabet, before), spells(alphabet, text, suffix, fragment, before)

  claim every at, floor in floors { text.code_at(suffix + at) == floor and floor != unknown }
}

// Whether all the keys in a range have the same first `count` codes, which leaves out at most one.
spec fn fixes_codes(keys: KeyRange, count: Int, bits: Size) -> Bool {
  (count == keys.size and keys.low == keys.high)
    or (0 <= count == keys.size - 1 and keys.low / (1 << bits) == keys.high / (1 << bits))
}

spec fn fixed_key(keys: KeyRange, count: Int, bits: Size) -> Int {
  if count == keys.size { keys.low } else { keys.low / (1 << bits) }
}

proof fn suffix_has_fixed_key(text: PackedText, at: Int, keys: KeyRange, count: Int) {
  require fixes_codes(keys, count, text.code_bits), keys.has(text.key_at(at, keys.size))
  claim text.key_at(at, count) == fixed_key(keys, count, text.code_bits)

  if count < keys.size { key_grows(text, at, count) }
}

proof fn range_lengthens_start<Position: Cell>(
  text: PackedText,
  order: [Position],
  slots: Slots,
  depth: Int,
  keys: KeyRange,
  count: Int,
) {
  require depth >= 0, is_shared(text, order, slots, depth), fixes_codes(keys, count, text.code_bits)
  require every slot in slots.start..slots.end {
    keys.has(text.key_at(order[slot].to_int() + depth, keys.size))
  }

  claim is_shared(text, order, slots, depth + count)

  prove every a in slots.start..slots.end {
    every b in slots.start..slots.end {
      agree(text, order[a].to_int(), order[b].to_int(), depth + count)
    }
  } by {
    (first, second) = (order[a].to_int(), order[b].to_int())
    suffix_has_fixed_key(text, first + depth, keys, count)
    same_keys_agree(text, first + depth, second + depth, count)
  }
}

// If a range has the key of the next codes, so does a suffix that has them all. And a suffix whose
// key is in the range has those that the range fixes.
proof fn range_follows_codes(
  text: PackedText,
  suffix: Int,
  codes: [Int],
  depth: Int,
  keys: KeyRange,
  count: Int,
) {
  spec is_in_range = keys.has(text.key_at(suffix + depth, keys.size))

  require 0 <= depth, depth + keys.size <= codes.size, all_fit(codes, text.code_bits)
  require fixes_codes(keys, count, text.code_bits),
    keys.has(key_of(codes[depth..depth + keys.size], text.code_bits))

  claim if has_codes(text, suffix, codes, codes.size) { is_in_range }
  claim if has_codes(text, suffix, codes, depth) and is_in_range {
    has_codes(text, suffix, codes, depth + count)
  }

  (next, fixed) = (codes[depth..depth + keys.size], codes[depth..depth + count])
  key_has_codes(text, suffix + depth, next)
  if is_in_range {
    suffix_has_fixed_key(text, suffix + depth, keys, count)

    key_has_codes(text, suffix + depth, fixed)
  }
}
