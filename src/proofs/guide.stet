part of guide

// The estimate for `count` grams, given the estimate for whatever comes after them.
spec fn Model.fraction_of(self, grams: Int, count: Int, rest: Int) -> Int {
  require grams >= 0, 0 <= rest < 1 << 32
  decreases max(count, 0)
  claim 0 <= result < 1 << 32

  if count <= 0 { return rest }
  @fraction_of(grams / (1 << @gram_bits), count - 1, @place_in(grams % (1 << @gram_bits), rest))
}

// The point that's a fraction of the way through a gram's own share.
spec fn Model.place_in(self, gram: Int, fraction: Int) -> Int {
  require 0 <= gram < 1 << @gram_bits, 0 <= fraction < 1 << 32
  claim @fractions[gram] <= result <= @fractions[gram + 1]

  (start, end) = (Int(@fractions[gram]), Int(@fractions[gram + 1]))
  start + (end - start) * fraction / (1 << 32)
}

spec fn Model.cell_of(self, grams: Int) -> Int {
  opaque

  require grams >= 0
  claim 0 <= result < @cell_count

  @fraction_of(grams, @gram_count, 0) * @cell_count / (1 << 32)
}

proof fn fractions_are_in_order(
  model: Model,
  a: Int,
  a_rest: Int,
  b: Int,
  b_rest: Int,
  count: Int,
) {
  require count >= 0, 0 <= a <= b < 1 << (count * model.gram_bits)
  require 0 <= a_rest < 1 << 32, 0 <= b_rest < 1 << 32, a < b or a_rest <= b_rest
  decreases count
  claim model.fraction_of(a, count, a_rest) <= model.fraction_of(b, count, b_rest)

  if count > 0 {
    base = 1 << model.gram_bits
    shift_of_sum((count - 1) * model.gram_bits, model.gram_bits)
    quotient_bound(b, base, 1 << ((count - 1) * model.gram_bits))
    digits_compare(b / base, b % base, a / base, a % base, base)
    (a_next, b_next) = (model.place_in(a % base, a_rest), model.place_in(b % base, b_rest))

    fractions_are_in_order(model, a / base, a_next, b / base, b_next, count - 1)
  }
}

// A larger key never gets an earlier cell.
proof fn cells_are_in_order(model: Model, a: Int, b: Int) {
  require 0 <= a <= b < 1 << model.used_bits()
  claim model.cell_of(a) <= model.cell_of(b)

  fractions_are_in_order(model, a, 0, b, 0, model.gram_count)
}

spec fn Model.cell_in<Position: Cell>(self, text: PackedText, order: [Position], slot: Int) -> Int {
  require 0 <= slot < order.size

  @cell_of(text.bits_at(order[slot].to_int(), @used_bits()))
}

proof fn slots_cells_are_in_order<Position: Cell>(
  model: Model,
  text: PackedText,
  order: [Position],
  early: Int,
  late: Int,
) {
  require is_sorted(text, order), 0 <= early <= late < order.size
  claim model.cell_in(text, order, early) <= model.cell_in(text, order, late)

  // A key of this many codes has more bits than the model uses.
  size = model.used_bits()
  spare = size * text.code_bits - size
  (a, b) = (order[early].to_int(), order[late].to_int())
  keys_are_in_order(text, order, early, late, 0, size)
  unfold text.key_at(a, size)
  unfold text.key_at(b, size)
  bits_split(text, a, size, spare)
  bits_split(text, b, size, spare)

  cells_are_in_order(model, text.bits_at(a, size), text.bits_at(b, size))
}

// Whether the last of the first `count` samples is before a cell.
spec fn Model.ends_before<Position: Cell>(
  self,
  text: PackedText,
  order: [Position],
  count: Int,
  cell: Int,
) -> Bool {
  0 <= count <= order.size.ceil_div(slots_per_sample)
    and (count == 0 or @cell_in(text, order, (count - 1) * slots_per_sample) < cell)
}

// Whether the samples before a cell end after just `count` of them.
spec fn Model.is_count_before<Position: Cell>(
  self,
  text: PackedText,
  order: [Position],
  count: Int,
  cell: Int,
) -> Bool {
  @ends_before(text, order, count, cell)
    and (count * slots_per_sample >= order.size
      or @cell_in(text, order, count * slots_per_sample) >= cell)
}

// A suffix whose key is in a range has a cell that's between those of the range's ends.
proof fn key_bounds_cell(
  model: Model,
  text: PackedText,
  suffix: Int,
  keys: KeyRange,
  low: u64,
  high: u64,
) {
  spec key_bits = keys.size * text.code_bits
  spec unused = 64 - model.used_bits()
  spec grams = text.bits_at(suffix, model.used_bits())

  require 0 < key_bits <= 64, keys.low <= text.key_at(suffix, keys.size) <= keys.high
  require low == keys.low * (1 << (64 - key_bits)),
    high + 1 >= (keys.high + 1) * (1 << (64 - key_bits))

  claim model.cell_of(low >> unused) <= model.cell_of(grams) <= model.cell_of(high >> unused)
  claim if keys.low == keys.high and key_bits >= model.used_bits() { grams == low >> unused }

  (key, word) = (text.bits_at(suffix, key_bits), text.bits_at(suffix, 64))
  bits_split(text, suffix, key_bits, 64 - key_bits)
  bits_split(text, suffix, model.used_bits(), unused)
  mul_monotonic(key + 1, keys.high + 1, 1 << (64 - key_bits))
  cells_are_in_order(model, low >> unused, grams)
  cells_are_in_order(model, grams, high >> unused)
  if keys.low == keys.high and key_bits >= model.used_bits() {
    extra = key_bits - model.used_bits()
    bits_split(text, suffix, model.used_bits(), extra)
    shift_of_sum(extra, 64 - key_bits)
    mul_monotonic(grams * (1 << extra), key, 1 << (64 - key_bits))
  }
}
