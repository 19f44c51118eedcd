import ./phrases
import ./search { Search }

// What a user is shown, from the lines of a list and a text.
fn suggest(lines: Str, text: Str, any_word: Bool) -> List<Suggestion> {
  catalog = Catalog.new(phrases.parse(lines) catch _ { panic("a good list was refused") }, any_word)
  var search = Search.new(catalog.index, letters.of(text))
  while not search.is_done() { search.step() }
  search.matches().map(found => catalog.suggestion(search.typed(), found))
}

test "a mark skips a character that's between two of its letter's, but isn't one of them" {
  expect suggest("1 a\u{331}\u{301}b", "á", false).map(one => one.marks) == [[(0, 1), (2, 3)]]
}

// Typing any of a row's forms finds them all. In a list they're one phrase, unless they're kanji.
table Sign | forms: Str                                   | is_kanji: Bool {
  plain    | "k K \u{212a}"                               | false
  ring     | "å Å \u{212b} a\u{30a} A\u{30a}"             | false
  stacked  | "ệ Ệ e\u{323}\u{302} E\u{302}\u{323} ê\u{323} Ẹ\u{302}" | false
  loose    | "á\u{331} a\u{331}\u{301} A\u{301}\u{331}"   | false
  doubled  | "ö\u{301} o\u{344} O\u{308}\u{301}"          | false
  greek    | "ᾴ α\u{345}\u{301} \u{1f71}\u{345} ᾳ\u{301}" | false
  lined    | "ẖ h\u{331} H\u{331}"                        | false
  crowded  | "ẖ\u{307} Ḣ\u{331} ḣ\u{331} H\u{331}\u{307}" | false
  dotted   | "İ I\u{307} i\u{307}"                        | false
  iota     | "ΐ \u{1fd3} Ϊ\u{301} Ι\u{344} \u{1fbe}\u{308}\u{301}" | false
  omega    | "ῷ ῼ\u{342} Ω\u{342}\u{345} \u{2126}\u{345}\u{342}" | false
  nukta    | "\u{95b} \u{91c}\u{93c}"                     | false
  hangul   | "한 하\u{11ab} \u{1112}\u{1161}\u{11ab}"     | false
  mound    | "\u{585a} \u{fa10} \u{fa7c}"                 | true
  person   | "\u{8005} \u{fa5b} \u{2f97a}"                | true
}

// One sign, and which of its forms is used on each of two lines and in the text.
data Choice { sign: Sign, first: u8, second: u8, typed: u8 }

fn Sign.form(self, number: u8) -> Str {
  forms = @forms.words().list()
  forms[Int(number) % forms.size]
}

test "however a phrase is encoded, in either case, it's shown as listed, and what was typed of it is marked" (
  head: Choice,
  rest: List<Choice>,
  left_out: u8,
) {
  any_word = each(false, true)
  choices = [head] + rest.first_items(20)
  begun = choices[..choices.size - Int(left_out) % choices.size]
  first = choices.map(one => one.sign.form(one.first))
  second = choices.map(one => one.sign.form(one.second))
  are_two = any i, one in choices { one.sign.is_kanji and first[i] != second[i] }

  expected = [first, second].first_items(if are_two { 2 } else { 1 }).map(forms => Suggestion {
    phrase: forms.join(""),
    mistakes: 0,
    marks: [(0, forms[..begun.size].join("").char_count())],
  })

  text = begun.map(one => one.sign.form(one.typed)).join("")
  expect suggest("1 {second.join("")}\n2 {first.join("")}", text, any_word) == expected
}
