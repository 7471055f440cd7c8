// What the tests of the public calls share.

import runtime
import suffixes { MaximalRepeat, Occurrence, SuffixArray }
import tasks

pub fn less<T: Ordered>(a: T, b: T) -> Bool { a < b }

pub fn as_sequences(words: [Str]) -> List<List<u8>> { words.map(word => word.bytes.list()) }

pub fn as_ints(codes: [u8]) -> List<Int> { codes.map(code => Int(code)) }

// Writes each occurrence as sequence:offset, as in "0:1 0:3".
pub fn show(hits: [Occurrence]) -> Text { hits.map(hit => "{hit.sequence}:{hit.offset}").join(" ") }

pub const refusal = "this repeat was listed by another index"

// Returns a repeat's occurrences, or the message of the panic that refused it.
pub fn answer_for<Symbol>(repeat: MaximalRepeat, index: SuffixArray<Symbol>) -> Text {
  hits = tasks.isolated(() => index.locate_repeat(repeat)) catch _ {
    return runtime.last_stop()?.message else panic("the call was stopped")
  }

  show(hits)
}

// Cuts a text into sequences at each 0.
pub fn split(text: [u8]) -> List<List<Int>> { text.split(0).map(as_ints) }
