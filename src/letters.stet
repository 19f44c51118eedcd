// How a phrase or a typed text becomes the letters that are compared.
import unicode

// The longest phrase, and the longest text that's searched for.
pub const max_letters = 256

// Composes accents, so that "é" is one letter however it was entered.
pub fn composed(text: Str) -> Text { unicode.nfc(text) }

// Ignores case. There's one letter for each character, so a position means the same in both.
pub fn folded(text: Str) -> List<Char> { text.char_list().map(c => unicode.fold_char(c)) }

pub fn shared_prefix_size(a: [Char], b: [Char]) -> Size {
  claim result <= a.size and result <= b.size and a[..result] == b[..result]
  claim result == a.size or result == b.size or a[result] != b[result]

  var size: Size = 0
  while size < a.size and size < b.size and a[size] == b[size] { size += 1 }
  size
}

expect composed("cafe\u{301}") == "café"
expect folded("ÉcOLE Σς") == "école σσ".char_list()
