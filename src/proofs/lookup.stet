part of lookup

// Whether the suffixes in some slots all start with the same `length` codes, none a separator.
spec fn have_one_start<Position: Cell>(
  text: PackedText,
  order: [Position],
  slots: Slots,
  length: Int,
) -> Bool {
  is_shared(text, order, slots, length) and stay_inside(text, order, slots, length)
}

// Whether a suffix starts with the fragment's first `length` symbols.
spec fn starts_as<Symbol>(
  alphabet: [Symbol],
  text: PackedText,
  suffix: Int,
  fragment: [Symbol],
  length: Int,
  before: fn(Symbol, Symbol) -> Bool,
) -> Bool {
  require length <= fragment.size

  every at in 0..length {
    is_code_of(alphabet, text.code_at(suffix + at), fragment[at], before)
  }
}

// Having the key of some more symbols is the same as starting with those too.
proof fn key_extends_start<Symbol>(
  alphabet: [Symbol],
  text: PackedText,
  suffix: Int,
  fragment: [Symbol],
  depth: Int,
  codes: [Int],
  before: fn(Symbol, Symbol) -> Bool,
) {
  spec end = depth + codes.size

  require is_ranked(alphabet, before),
    all_fit(codes, text.code_bits),
    0 <= depth,
    end <= fragment.size
  require every at, code in codes {
    has_code(alphabet, fragment[depth + at], before)
      and code == floor_of(alphabet, fragment[depth + at], before)
  }

  claim starts_as(alphabet, text, suffix, fragment, end, before)
    == (starts_as(alphabet, text, suffix, fragment, depth, before)
      and text.key_at(suffix + depth, codes.size) == key_of(codes, text.code_bits))

  key_has_codes(text, suffix + depth, codes)
  prove every at in depth..end {
    is_code_of(alphabet, text.code_at(suffix + at), fragment[at], before)
      == (text.code_at(suffix + at) == codes[at - depth])
  } by {
    floor_divides(alphabet, fragment[at], before)
    prove codes[at - depth] == floor_of(alphabet, fragment[at], before)
  }
}

// Suffixes that have one start, and then one key that has no separator, have a longer start.
proof fn key_lengthens_start<Position: Cell>(
  text: PackedText,
  order: [Position],
  slots: Slots,
  depth: Int,
  codes: [Int],
) {
  require slots.end <= order.size, depth >= 0, have_one_start(text, order, slots, depth)
  require all_fit(codes, text.code_bits), not codes.has(separator)
  require every slot in slots.start..slots.end {
    text.key_at(order[slot].to_int() + depth, codes.size) == key_of(codes, text.code_bits)
  }

  claim have_one_start(text, order, slots, depth + codes.size)

  prove every slot in slots.start..slots.end {
    every at in depth..depth + codes.size {
      text.code_at(order[slot].to_int() + at) == codes[at - depth]
    }
  } by {
    key_has_codes(text, order[slot].to_int() + depth, codes)
  }
}
