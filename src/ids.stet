// A text of ids, in the narrowest numbers that will hold them.

import ./cell { Cell }
import ./packed_text { PackedText }

pub type Ids = short(List<u32>) | long(List<Size>)

// Has room for a text of this size. A text of more than max_short_size gets 64-bit numbers.
pub fn Ids.new(text_size: Size, max_short_size: u32) -> Ids {
  claim result.numbers().is_empty()

  if text_size > max_short_size {
    :long(with_room(text_size))
  } else {
    :short(with_room(text_size))
  }
}

fn with_room<Id: Cell>(size: Size) -> List<Id> {
  var ids = List<Id>()
  ids.reserve_exact(size)
  ids
}

pub spec fn Ids.numbers(self) -> [Int] {
  match self {
    :short(ids) => ids
    :long(ids) => ids
  }
}

pub fn Ids.is_empty(self) -> Bool {
  match self {
    :short(ids) => ids.is_empty()
    :long(ids) => ids.is_empty()
  }
}

pub fn Ids.extend(edit self, batch: [Int]) {
  claim @numbers() == (old self).numbers() + batch

  match edit self {
    :short(ids) => for id in batch { ids.push(u32(id)) }
    :long(ids) => for id in batch { ids.push(id) }
  }
}

// Returns the text of the codes that the ids stand for.
pub fn Ids.packed(self, codes: [Int], code_count: Size) -> PackedText {
  claim result.size == @numbers().size and result.code_count == code_count
  claim every at, id in @numbers() {
    if codes.get(id) is some(code) and 0 <= code < code_count { result.code_at(at) == code }
  }

  match self {
    :short(ids) => PackedText.of_ids(ids, codes, code_count)
    :long(ids) => PackedText.of_ids(ids, codes, code_count)
  }
}
