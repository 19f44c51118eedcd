// Made-up words, for the scripts' lists.
import random

pub const latin: List<Char> = "abcdefghijklmnopqrstuvwxyz".char_list()

// With so many different letters, a search for a corrected phrase is costly.
pub const chinese: List<Char> =
  List.filled_by(5000, i => Char.of(u32(Int('一') + i)) else panic("not a letter"))

pub fn random_word(edit rng: random.Rng, size: Size, alphabet: [Char]) -> Text {
  var word = ""
  for _ in 0..size { word.push_char(alphabet[rng.below(alphabet.size)]) }
  word
}

// Returns words of four to eight letters, enough for a million phrases.
pub fn random_vocabulary(edit rng: random.Rng) -> List<Text> {
  List.filled_by(50_000, i => random_word(edit rng, 4 + i % 5, latin))
}

pub fn backward(phrase: Str) -> Text { phrase.words().list().reversed().join(" ") }
