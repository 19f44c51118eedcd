// The combining marks that any letter with a case composes with, and one that none does.
fn composing_marks() -> List<Text> {
  var found = Set<Text>()
  found.add("\u{35c}")
  for code in 0..=0x10ffff {
    letter = Char.of(u32(code)) else continue
    pieces = unicode.nfd("{letter}").char_list()
    if unicode.is_upper(pieces[0]) or unicode.is_lower(pieces[0]) {
      for mark in pieces[1..] { found.add("{mark}") }
    }
  }

  found.keys()
}

// Each letter beside the same one in another case. U+0345 is paired with iota, but it's a mark.
fn case_pairs() -> List<(Text, Text)> {
  codes = unicode.case_pairs()
  var pairs = List<(Text, Text)>()
  for i in 0..codes.size by 2 {
    one = Char.of(u32(codes[i])) else panic("not a character")
    other = Char.of(u32(codes[i + 1])) else panic("not a character")
    if one < other and one != '\u{345}' { pairs.push(("{one}", "{other}")) }
  }

  pairs + [("\u{130}", "i\u{307}")]
}

fn is_composed(text: Str) -> Bool { unicode.nfc(text).char_count() == 1 }

// The two have to give the same letters, and just one if they compose in any case.
fn check_cases(one: Str, other: Str) {
  expect of(one) == of(other) and identity(one) == identity(other)
  expect of(one) == of(unicode.nfd(one)) and of(other) == of(unicode.nfc(other))

  // Both may be capitals, as omega and the ohm sign are.
  small = unicode.lower_simple(unicode.nfd(one))
  expect (of(one).size == 1) == (is_composed(one) or is_composed(other) or is_composed(small))
}

test "in all of Unicode, a capital and its small letter are the same, with any one or two marks" {
  set_time_limit(120s)
  marks = composing_marks()
  for (one, other) in case_pairs() {
    check_cases(one, other)
    for mark in marks { check_cases(one + mark, other + mark) }

    // What's left to try is the order of the marks, which only matters if one of them composes.
    if not marks.any(mark => is_composed(one + mark) or is_composed(other + mark)) { continue }
    for first in marks {
      for second in marks { check_cases(one + first + second, other + first + second) }
    }
  }
}

test "in all of Unicode, a loose mark doesn't change the letters elsewhere in a text" {
  set_time_limit(120s)
  for code in 0..=0x10ffff {
    letter = Char.of(u32(code)) else continue
    expect of("{letter} \u{301}") == of("{letter}") + [' ', '\u{301}']
  }
}

test "in all of Unicode, each of a character's letters comes from it, and from no other" {
  set_time_limit(120s)
  for code in 0..=0x10ffff {
    letter = Char.of(u32(code)) else continue
    text = "e\u{301} {letter} e"
    letters = of(text)
    for at in 2..letters.size - 2 { expect code_points_of(text, letters, [at]) == [3] }
    expect code_points_of(text, letters, [0, letters.size - 1]) == [0, 1, 5]
  }
}

test "a letter is never taken for two, or for one with no case in common" {
  (one, other) = each(("ß", "SS"), ("ᾳ", "ΑΙ"), ("ᾷ", "ᾶι"), ("ı", "i"), ("İ", "I"), ("ﬁ", "FI"))
  expect of(one) != of(other)
}
