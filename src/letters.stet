// How a phrase or a typed text becomes the letters that are compared.
import unicode

// The longest phrase, and the longest text that's searched for.
pub const max_letters = 256

// Composes accents, so that "é" is one letter however it was entered, and ignores case. A letter
// can come from several characters, and a character can give several letters.
pub fn of(text: Str) -> List<Char> {
  composed = unicode.nfc(text)
  if not composed.chars.any(composes_with_case) { return folded(composed) }

  // A mark that's left over may compose with its letter's other case.
  var recased = ""
  for c in unicode.nfd(composed).chars { recased.push_char(composing_case(c)) }
  folded(unicode.nfc(recased))
}

// Every mark that composes with a capital or a small letter is one of these.
fn composes_with_case(c: Char) -> Bool { c is '\u{300}'..='\u{36f}' }

// The case of `c` that composes with all the marks that either case does.
fn composing_case(c: Char) -> Char {
  match c {
    'i' | 'I' => 'I'  // İ has no small form.
    '\u{345}' => c    // Folding would turn this mark into an iota.
    else => unicode.fold_char(c)
  }
}

fn folded(text: Str) -> List<Char> { text.char_list().map(c => unicode.fold_char(c)) }

// The CJK compatibility ideographs. Each has the same letter as an ordinary kanji.
fn is_variant_kanji(c: Char) -> Bool { c is '\u{f900}'..='\u{faff}' | '\u{2f800}'..='\u{2fa1f}' }

// What tells one phrase from another: its letters, but with each variant kanji as it's written.
pub fn identity(text: Str) -> List<Char> {
  if not text.chars.any(is_variant_kanji) { return of(text) }

  // A kanji composes with nothing, so the text can be cut there.
  var letters = List<Char>(), between = ""
  for c in text.chars {
    if is_variant_kanji(c) {
      letters.append(of(replace(edit between, "")))
      letters.push(c)
    } else {
      between.push_char(c)
    }
  }

  letters + of(between)
}

// A base or a combining mark, and how many of the same there are up to it. Composing moves parts
// around, but never past one of the same, so this names the same part in a text and in its letters.
data Part { base_or_mark: Char, number: Int }

// Takes each of the characters apart.
fn parts(characters: [Char]) -> List<List<Part>> {
  var seen = List<Char>(), all = List<List<Part>>()
  for c in characters {
    var own = List<Part>()
    for base_or_mark in folded(unicode.nfd("{c}")) {
      seen.push(base_or_mark)
      own.push(Part { base_or_mark, number: seen.count(other => other == base_or_mark) })
    }

    all.push(own)
  }

  all
}

spec fn are_rising(places: [Size]) -> Bool {
  every i in 1..places.size { places[i - 1] < places[i] }
}

// Returns the places of the text's characters that its letters at `places` come from.
pub fn sources(text: Str, places: [Size]) -> List<Size> {
  claim if of(text) == folded(text) { result == places }
  claim if are_rising(places) { are_rising(result) }

  (letters, characters) = (of(text), folded(text))
  if letters == characters { return copy places }

  var wanted = Set<Part>(), found = List<Size>()
  for at, own in parts(letters) {
    if places.has(at) { wanted.extend(own) }
  }

  for at, own in parts(characters) {
    if own.any(part => wanted.has(part)) { found.push(at) }
  }

  found
}

pub fn shared_prefix_size(a: [Char], b: [Char]) -> Size {
  claim result <= a.size and result <= b.size and a[..result] == b[..result]
  claim result == a.size or result == b.size or a[result] != b[result]

  var size: Size = 0
  while size < a.size and size < b.size and a[size] == b[size] { size += 1 }
  size
}

expect of("cafe\u{301}") == "café".char_list()
expect of("ÉcOLE Σς") == "école σσ".char_list()
