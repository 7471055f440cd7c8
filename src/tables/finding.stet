// Finds where a fragment is in the order.

part of tables

// Finds the fragment wherever the anchor allows it.
pub fn Tables.find<Symbol>(
  self,
  alphabet: Alphabet<Symbol>,
  fragment: [Symbol],
  before: fn(Symbol, Symbol) -> Bool,
  anchor: Anchor,
) -> Matches {
  claim if @is_searchable(alphabet) { @can_have(result) }

  // Whatever the comparison does, no match runs into the next sequence.
  claim if @is_searchable(alphabet) {
    every position in 0..@text().size {
      if @is_match(result, position) { stays_inside(@text(), position, fragment.size) }
    }
  }

  claim if @is_searchable(alphabet) and is_ranked(alphabet.symbols(), before) {
    @are_matches(alphabet, result, fragment, before, anchor)
  }

  matches = match self {
    :short_text(columns) => columns.find(alphabet, fragment, before, anchor)
    :long_text(columns) => columns.find(alphabet, fragment, before, anchor)
  }

  if matches.size() == 0 and fragment.first() is some(symbol) { check_strict(symbol, before) }
  matches
}

fn Columns.find<Position: Cell, Symbol>(
  self,
  alphabet: Alphabet<Symbol>,
  fragment: [Symbol],
  before: fn(Symbol, Symbol) -> Bool,
  anchor: Anchor,
) -> Matches {
  claim if @is_searchable(alphabet) { result.fit(@text, @order) }
  claim if @is_searchable(alphabet) {
    every position in 0..@text.size {
      if result.has(@order, position) { stays_inside(@text, position, fragment.size) }
    }
  }

  claim if @is_searchable(alphabet) and is_ranked(alphabet.symbols(), before) {
    every position in 0..@text.size {
      result.has(@order, position)
        == (spells(alphabet.symbols(), @text, position, fragment, before)
          and is_anchored(@text, position, fragment.size, anchor))
    }
  }

  prove every position in 0..@text.size {
    if @is_searchable(alphabet) {
      @order.get(slot_of(@order, position)) is some(suffix) and suffix.to_int() == position
    }
  } by {
    suffix_has_slot(@text, @order, position)
  }

  slots = match alphabet {
    :few(few) => lookup.with_few_symbols(few, @text, @order, @guide, fragment, before)
    :many(tree) => lookup.with_many_symbols(tree, @text, @order, @guide, fragment, before)
  }

  prove every own in slots.start..slots.end {
    every slot, suffix in @order {
      if @is_searchable(alphabet) and is_ranked(alphabet.symbols(), before) {
        slots.has(slot) == agree(@text, @order[own].to_int(), suffix.to_int(), fragment.size)
      }
    }
  } by {
    spellings_agree(
      alphabet.symbols(),
      @text,
      @order[own].to_int(),
      suffix.to_int(),
      fragment,
      before,
    )
  }

  anchors.keep(@text, @order, slots, fragment.size, anchor)
}

pub spec fn Tables.is_searchable<Symbol>(self, alphabet: Alphabet<Symbol>) -> Bool {
  match self {
    :short_text(columns) => columns.is_searchable(alphabet)
    :long_text(columns) => columns.is_searchable(alphabet)
  }
}

spec fn Columns.is_searchable<Position: Cell, Symbol>(self, alphabet: Alphabet<Symbol>) -> Bool {
  is_sorted(@text, @order)
    and @text.ends_with_separator()
    and @text.code_count == alphabet.symbols().size + 1
}

pub spec fn Tables.can_have(self, matches: Matches) -> Bool {
  match self {
    :short_text(columns) => matches.fit(columns.text, columns.order)
    :long_text(columns) => matches.fit(columns.text, columns.order)
  }
}

pub spec fn Tables.is_match(self, matches: Matches, position: Int) -> Bool {
  match self {
    :short_text(columns) => matches.has(columns.order, position)
    :long_text(columns) => matches.has(columns.order, position)
  }
}

// Whether these are just the positions where the text spells a fragment, and the anchor allows it.
pub spec fn Tables.are_matches<Symbol>(
  self,
  alphabet: Alphabet<Symbol>,
  matches: Matches,
  fragment: [Symbol],
  before: fn(Symbol, Symbol) -> Bool,
  anchor: Anchor,
) -> Bool {
  every position in 0..@text().size {
    @is_match(matches, position)
      == (spells(alphabet.symbols(), @text(), position, fragment, before)
        and is_anchored(@text(), position, fragment.size, anchor))
  }
}
