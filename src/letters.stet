// How a phrase or a typed text becomes the letters that are compared.
import unicode
import ./rising { is_rising }

// The longest phrase, and the longest text that's searched for.
pub const max_letters = 256

// Composes accents, so that "é" is one letter however it was entered, and ignores case. A letter
// can come from several characters, and a character can give several letters.
pub fn of(text: Str) -> List<Char> {
  composed = unicode.nfc(text)
  if not composed.chars.any(composes_with_case) { return folded(composed) }

  // A mark that's left over may compose with its letter's other case.
  var recased = ""
  for c in unicode.nfd(composed).chars { recased.push_char(composing_case(c)) }
  folded(unicode.nfc(recased))
}

// Every mark that composes with a capital or a small letter is one of these.
fn composes_with_case(c: Char) -> Bool { c is '\u{300}'..='\u{36f}' }

// The case of `c` that composes with all the marks that either case does.
fn composing_case(c: Char) -> Char {
  match c {
    'i' | 'I' => 'I'  // İ has no small form.
    '\u{345}' => c    // Folding would turn this mark into an iota.
    else => unicode.fold_char(c)
  }
}

fn folded(text: Str) -> List<Char> { text.char_list().map(c => unicode.fold_char(c)) }

// The CJK compatibility ideographs. Each has the same letter as an ordinary kanji.
fn is_variant_kanji(c: Char) -> Bool { c is '\u{f900}'..='\u{faff}' | '\u{2f800}'..='\u{2fa1f}' }

// What tells one phrase from another: its letters, but with each variant kanji as it's written.
pub fn identity(text: Str) -> List<Char> {
  if not text.chars.any(is_variant_kanji) { return of(text) }

  // A kanji composes with nothing, so the text can be cut there.
  var letters = List<Char>(), between = ""
  for c in text.chars {
    if is_variant_kanji(c) {
      letters.append(of(replace(edit between, "")))
      letters.push(c)
    } else {
      between.push_char(c)
    }
  }

  letters + of(between)
}

// Takes the characters apart into bases and marks, sorts those, and returns whose each one is.
fn owners_of_parts(characters: [Char]) -> List<Size> {
  claim every owner in result { owner < characters.size }

  var parts = List<(Char, Size)>()
  for at, c in characters {
    for part in unicode.nfd("{c}").chars { parts.push((unicode.fold_char(part), at)) }
  }

  parts.sort_by_int(((part, _)) => Int(part))
  parts.map(((_, owner)) => owner)
}

// Returns the positions of the code points that the text's marked letters come from. `letters` is
// `of(text)`, which the caller has already.
pub fn code_points_of(text: Str, letters: [Char], marked_letters: [Size]) -> List<Size> {
  claim if letters == folded(text) { result == marked_letters }
  claim if is_rising(marked_letters) { is_rising(result) }
  claim every at in result { marked_letters.has(at) or at < folded(text).size }

  code_points = folded(text)
  if letters == code_points { return copy marked_letters }

  // The text and its letters have the same parts. Composing moves some, but never past one of the
  // same, so they line up once they're sorted.
  is_wanted = owners_of_parts(letters).map(letter => marked_letters.has(letter))
  var found = List<Size>()
  for i, at in owners_of_parts(code_points) {
    if is_wanted.get(i) == true { found.push(at) }
  }

  found.sort()
  found.dedup()
  found
}

pub fn shared_prefix_size(a: [Char], b: [Char]) -> Size {
  claim result <= a.size and result <= b.size and a[..result] == b[..result]
  claim result == a.size or result == b.size or a[result] != b[result]

  var size: Size = 0
  while size < a.size and size < b.size and a[size] == b[size] { size += 1 }
  size
}

expect of("cafe\u{301}") == "café".char_list()
expect of("ÉcOLE Σς") == "école σσ".char_list()
