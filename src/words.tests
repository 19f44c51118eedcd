fn starts_of(text: Str) -> List<Size> { starts(text.char_list()) }

test starts_of {
  ""                           => []
  " - "                        => []
  "Winston-Salem"              => [0, 8]
  "Delhi, New South"           => [0, 7, 11]
  "'s-Hertogenbosch"           => [1, 3]
  "o'hare_2 a€b c🙂d e\u{a0}f" => [0, 2, 7, 9, 11, 13, 15, 17, 19]
  "北京大学"                   => [0]
  "北京、大学"                 => [0, 3]
  "हिन्दी भाषा"                 => [0, 7]
  "a1½Ⅳ²ʰ\u{20dd}b \u{301}c"   => [0, 9]
}

// Words are found in letters that are folded already.
test "ignoring case never turns a letter of a word into a separator, or back" {
  for code in unicode.case_pairs() {
    letter = Char.of(u32(code)) else panic("not a character")
    expect is_word_letter(unicode.fold_char(letter)) == is_word_letter(letter)
  }
}

expect split(" new  york-".char_list()) == ["new".char_list(), "york".char_list()]
expect split("-".char_list()).is_empty() and split([]).is_empty()

// What Unicode lets follow an emoji as part of it: a style, a keycap, a skin tone, a joined emoji,
// or the tags of a flag.
const emoji_endings: List<Text> = [
  "\u{fe0e}",
  "\u{fe0f}",
  "\u{20e3}",
  "\u{fe0f}\u{20e3}",
  "\u{1f3fd}",
  "\u{fe0f}\u{200d}\u{2640}\u{fe0f}",
  "\u{e0067}\u{e0062}\u{e007f}",
]

test "whatever an emoji ends in, that isn't a word, and the next word begins after it" {
  ranges = unicode.property_ranges("Emoji") else panic("Unicode has no emoji")
  for range in ranges.chunks(2) {
    for code in range[0]..=range[1] {
      emoji = Char.of(u32(code)) else panic("not a character")

      // The digits and a few letters are emoji too, and stay words.
      is_word = emoji.is_digit() or unicode.is_letter(emoji)
      for ending in emoji_endings {
        text = "{emoji}{ending}go".char_list()
        expected: List<Size> = if is_word { [0, text.size - 2] } else { [text.size - 2] }
        expect starts(text) == expected
      }
    }
  }
}
