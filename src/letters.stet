// How a phrase or a typed text becomes the letters that are compared.
import unicode

// The longest phrase, and the longest text that's searched for.
pub const max_letters = 256

// Composes accents, so that "é" is one letter however it was entered.
pub fn composed(text: Str) -> Text { unicode.nfc(text) }

// Ignores case. There's one letter for each character, so a position means the same in both.
pub fn folded(text: Str) -> List<Char> { text.char_list().map(c => unicode.fold_char(c)) }

expect composed("cafe\u{301}") == "café"
expect folded("ÉcOLE Σς") == "école σσ".char_list()
