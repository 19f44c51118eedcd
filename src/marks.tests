import ./model
import ./spans

// Puts brackets around the marked letters.
fn shown(typed: Str, phrase: Str, mistakes: Size) -> Text? {
  key = phrase.char_list()
  marked = spans.of(try positions(typed.char_list(), key, mistakes))
  var text = ""
  for at, letter in key {
    if marked.any(((start, _)) => start == at) { text.push('[') }
    text.push_char(letter)
    if marked.any(((_, end)) => end == at + 1) { text.push(']') }
  }

  text
}

expect shown("", "planet", 0) == "planet"
expect shown("pla", "planet", 0) == "[pla]net"
expect shown("plxn", "planet", 1) == "[pl]a[n]et"
expect shown("lane", "planet", 1) == "p[lane]t"
expect shown("plxan", "planet", 1) == "[plan]et"
expect shown("paln", "planet", 1) == "[plan]et"
expect shown("planetxx", "planet", 2) == "[planet]"
expect shown("sao p", "são paulo", 1) == "[s]ã[o p]aulo"
expect shown("plxx", "planet", 1) is none

// The "o" could also be a wrong letter, which would leave it unmarked.
expect shown("helo", "hello", 1) == "[hel]l[o]"

test "every match can be marked, with typed letters, and each mistake costs at most one mark" {
  set_time_limit(120s)
  words = each(model.all_words("abc", 5), model.all_words("ab", 7))
  for typed in words {
    for key in words {
      mistakes = model.distance(typed, key)
      if mistakes > 2 { continue }

      marked = positions(typed, key, mistakes) else panic("a match has no marks")
      expect marked.size >= typed.size - mistakes
      expect marked == Set.of(marked).keys().sorted()
      for letter in "abc".chars {
        expect marked.count(at => key[at] == letter) <= typed.count(other => other == letter)
      }
    }
  }
}

fn inside(typed: Str, phrase: Str, mistakes: Mistakes) -> List<Size>? {
  inside_positions(typed.char_list(), phrase.char_list(), mistakes)
}

test "of equally good inside matches, the earliest word is marked" {
  expect inside("ab", "ab x ab ab", 0) == [5, 6]
  expect inside("abc", "x abd abc", 0) == [6, 7, 8]
  expect inside("abc", "x abd bac", 1) == [2, 3]
  expect inside("ab", "ab xab", 0) is none
}
