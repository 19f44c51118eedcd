import ./letters
import ./words { is_word_letter }

fn plain_text(text: Str) -> Text { plain(letters.of(text)).map(letter => "{letter}").join("") }

test plain_text {
  ""                  => ""
  "São Paulo, 2"      => "sao paulo, 2"
  "éãệİ ÉÃỆ"          => "eaei eae"
  "łøđı ŁØĐI"         => "lodi lodi"
  "e\u{323}\u{302}"   => "e"
  "\u{212b}ngström ẛ" => "angstrom s"
  "ßæœðþħǣǽǿ"         => "ßæœðþħǣǽǿ"
  "йёάが한≠"          => "йёάが한≠"
  "q\u{301} ẹ\u{301}" => "q\u{301} e\u{301}"
}

expect are_in("zürich".char_list()) and not are_in("gießen".char_list()) and not are_in([])

// The letter that this is an accented form of, as README.md defines that under Accents.
fn base_of(letter: Char) -> Char? {
  if "łøđıŁØĐ".char_list().find(letter) is some(at) { return "lodilod".char_list()[at] }
  parts = unicode.nfd("{letter}").char_list()
  has_marks = parts.size > 1 and parts[1..].all(c => unicode.category(c).label.starts_with("M"))
  if has_marks and parts[0] is 'a'..='z' | 'A'..='Z' { parts[0].lower_ascii() } else { none }
}

test "in all of Unicode, just the accented letters change, and words keep their bounds" {
  set_time_limit(120s)
  for code in 0..=0x10ffff {
    letter = Char.of(u32(code)) else continue
    folded = unicode.fold_char(letter)
    expect plain_letter(folded) == (base_of(letter) else base_of(folded) else folded)
    expect is_word_letter(plain_letter(folded)) == is_word_letter(folded)
  }
}
