// Which letters are accented forms of others. This is for letters whose case is folded already.
import unicode
import ./words { is_word_letter }

// Whether an accented letter differs from its plain form, when a text is compared with a phrase.
pub type Accents = kept | ignored

// Unicode doesn't decompose these.
table undecomposed(letter: Char) -> Char? {
  'ł'  => 'l'
  'ø'  => 'o'
  'đ'  => 'd'
  'ı'  => 'i'
  else => none
}

fn look_up(letter: Char) -> Char {
  parts = unicode.nfd("{letter}").char_list()
  if parts.size > 1 and parts[0].lower_ascii() is 'a'..='z' { return parts[0].lower_ascii() }
  undecomposed(letter) else letter
}

// The plain form of each character. None turns a letter of a word into a separator, or back.
type PlainForms = List<Char>
  where every code, form in it {
    code < 0xd800
      and Char.of(u32(code)) is some(letter)
      and is_word_letter(form) == is_word_letter(letter)
  }

// This goes as far as the last block that has accented letters.
const plain_forms: PlainForms =
  List.filled_by(0x1f00, code => look_up(Char.of(u32(code)) else panic("not a character")))

pub fn plain_letter(letter: Char) -> Char { plain_forms.get(Int(letter)) else letter }

pub spec fn plain_of(text: [Char]) -> [Char] { text.map(letter => plain_letter(letter)) }

// The letters that a match has to agree with.
pub spec fn seen(text: [Char], accents: Accents) -> [Char] {
  if accents is :kept { text } else { plain_of(text) }
}

// There's one letter for each of the text's, so a position means the same in both.
pub fn plain(text: [Char]) -> List<Char> {
  claim result == plain_of(text)

  text.map(letter => plain_letter(letter))
}

pub fn compared(text: [Char], accents: Accents) -> List<Char> {
  claim result == seen(text, accents)

  if accents is :kept { copy text } else { plain(text) }
}

pub fn are_in(text: [Char]) -> Bool {
  claim result == (plain_of(text) != text)

  text.any(letter => plain_letter(letter) != letter)
}
