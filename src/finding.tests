// What a text finds, from the lines of a list to the server's reply.
import json
import server/scenarios
import ./main { send, with_server }
import ./protocol { Suggestion }

with scenarios

// Serves the list, types each case's text into one box, and expects those phrases, mistakes and
// marks.
fn check_finds(phrases: Str, options: [Str], cases: [(Str, Str)]) {
  with_server(phrases: phrases, options: options, () => {
    for number, (text, expected) in cases {
      [reply] = send("a", ["ask box {number} {json.quote(text)}"]) else panic("not one reply")
      list = json.decode<List<Suggestion>>(reply.trim_prefix("suggest box {number} ")) catch _ {
        panic("not a list of suggestions")
      }

      shown = list.map(one => "{one.phrase} {one.mistakes} {json.encode(one.marks)}")
      expect shown.join("; ") == expected
    }
  })
}

// These cases have the same answers with --any-word and without.
fn check_both_ways(phrases: Str, cases: [(Str, Str)]) {
  options: List<Str> = each([], ["--any-word"])
  check_finds(phrases, options, cases)
}

test "a box gets the phrases that start with its text, the most popular first" {
  with_server(() => {
    expect send("a", [`ask box 1 "PA"`]) == [
      `suggest box 1 [{"phrase":"Paris","mistakes":0,"marks":[[0,2]]},{"phrase":"Parma","mistakes":0,"marks":[[0,2]]}]`,
    ]
    expect send("a", [`ask box 2 "x"`]) == ["suggest box 2 []"]
  })
}

test "a corrected phrase comes after an exact one, though it's more popular" {
  with_server(() => {
    expect send("a", [`ask box 1 "parm"`]) == [
      `suggest box 1 [{"phrase":"Parma","mistakes":0,"marks":[[0,4]]},{"phrase":"Paris","mistakes":1,"marks":[[0,3]]}]`,
    ]
  })
}

test "marks count letters, and not bytes" {
  with_server(() => {
    expect send("a", [`ask box 1 "sao pa"`])
      == [`suggest box 1 [{"phrase":"São Paulo","mistakes":0,"marks":[[0,6]]}]`]
  })
}

const cities = """
  9100 New York
  6400 Los Angeles
  5800 San Francisco
  4900 New Delhi
  3000 Cork
  2500 Winston-Salem
  2000 Walla Walla
  1800 Delhi, New South Wales
  900 Santa Ana San Jose
  700 Salem
  600 York
  500 Yorktown
  300 Wallasey
  """

test "with --any-word, a text is found from a later word, with the usual mistakes" {
  check_finds(
    cities,
    ["--any-word"],
    [
      ("york", "York 0 [[0,4]]; Yorktown 0 [[0,4]]; New York 0 [[4,8]]; Cork 1 [[1,4]]"),
      ("yrok", "York 1 [[0,4]]; Yorktown 1 [[0,4]]; New York 1 [[4,8]]"),
      ("fransisco", "San Francisco 1 [[4,8],[9,13]]"),
      ("cisco", ""),
      ("walla", "Walla Walla 0 [[0,5]]; Wallasey 0 [[0,5]]"),
      ("salem", "Salem 0 [[0,5]]; Winston-Salem 0 [[8,13]]"),
      ("new south w", "Delhi, New South Wales 0 [[7,18]]"),
      ("-", ""),
    ],
  )
}

test "with --any-word, words are found in any order, and above every corrected phrase" {
  check_finds(
    cities,
    ["--any-word"],
    [
      ("delhi new", "New Delhi 0 [[0,3],[4,9]]; Delhi, New South Wales 0 [[0,5],[7,10]]"),
      ("new d", "New Delhi 0 [[0,5]]; Delhi, New South Wales 0 [[0,1],[7,10]]; New York 1 [[0,4]]"),
      ("wa wa", "Walla Walla 0 [[0,2],[6,8]]"),
      ("san santa", "Santa Ana San Jose 0 [[0,5],[10,13]]"),
      ("s san", "Santa Ana San Jose 0 [[0,3],[10,11]]"),
      (" new  york ", "New York 0 [[0,3],[4,8]]"),
      ("SALEM/Win", "Winston-Salem 0 [[0,3],[8,13]]"),
      ("yrok new", ""),
    ],
  )
}

test "without --any-word, a text is only found from the start" {
  check_finds(
    cities,
    [],
    [
      ("york", "York 0 [[0,4]]; Yorktown 0 [[0,4]]; Cork 1 [[1,4]]"),
      ("angeles", ""),
      ("delhi new", "Delhi, New South Wales 1 [[0,5],[6,10]]"),
    ],
  )
}

const accented_cities = """
  9100 New York
  5800 San Francisco
  5200 São Paulo
  2400 Zürich
  2000 İstanbul
  900 Łódź
  800 Hà Nội
  700 Gießen
  600 Montreal
  """

test "a missing, extra or wrong accent is corrected for free, and its letter is marked" {
  check_finds(
    accented_cities,
    [],
    [
      ("zu", "Zürich 0 [[0,2]]"),
      ("is", "İstanbul 0 [[0,2]]"),
      ("sao", "São Paulo 0 [[0,3]]; San Francisco 1 [[0,2]]"),
      ("lodz", "Łódź 0 [[0,4]]"),
      ("HA NOI", "Hà Nội 0 [[0,6]]"),
      ("zuirch", "Zürich 1 [[0,6]]"),
      ("ldoz", "Łódź 1 [[0,4]]"),
      ("montré", "Montreal 0 [[0,6]]"),
      ("zúr", "Zürich 0 [[0,3]]"),
      ("gies", "Gießen 1 [[0,3]]"),
    ],
  )
}

test "with --any-word, accents are free in every way of matching" {
  check_finds(
    accented_cities,
    ["--any-word"],
    [
      ("noi", "Hà Nội 0 [[3,6]]"),
      ("paulo sao", "São Paulo 0 [[0,3],[4,9]]"),
      ("nio", "Hà Nội 1 [[3,6]]"),
      ("yórk ñ", "New York 0 [[0,1],[4,8]]"),
    ],
  )
}

test "an accent is free even if no phrase has one" {
  check_finds(cities, [], [("ç", "Cork 0 [[0,1]]"), ("co\u{308}", "Cork 0 [[0,2]]"), ("cx", "")])
}

test "phrases that differ in an accent stay two, and the one that was typed exactly is first" {
  check_finds(
    "5 Peru\n3 Perú\n6 Chile",
    [],
    [
      ("", "Chile 0 []; Peru 0 []; Perú 0 []"),
      ("peru", "Peru 0 [[0,4]]; Perú 0 [[0,4]]"),
      ("PERÚ", "Perú 0 [[0,4]]; Peru 0 [[0,4]]"),
      ("perù", "Peru 0 [[0,4]]; Perú 0 [[0,4]]"),
      ("eprú", "Peru 1 [[0,4]]; Perú 1 [[0,4]]"),
    ],
  )
}

test "with --any-word, a phrase that has exactly the typed words is above corrected accents" {
  check_finds(
    "9 San Pablo\n8 São Paulo\n7 Porto Sao\n6 São Paulo, Sao Paulo\n5 Sao Pedro",
    ["--any-word"],
    [
      (
        "sao p",
        "Sao Pedro 0 [[0,5]]; São Paulo, Sao Paulo 0 [[11,16]]; Porto Sao 0 [[0,1],[6,9]]; "
          + "São Paulo 0 [[0,5]]; San Pablo 1 [[0,2],[3,5]]",
      ),
    ],
  )
}

test "phrases that differ in a variant kanji stay two, and either form finds both" {
  check_both_ways("5 大\u{fa10}\n3 大\u{585a}\n6 大阪", [
    ("大", "大阪 0 [[0,1]]; 大\u{fa10} 0 [[0,1]]; 大\u{585a} 0 [[0,1]]"),
    ("大\u{fa10}", "大\u{fa10} 0 [[0,2]]; 大\u{585a} 0 [[0,2]]"),
    ("大\u{585a}", "大\u{fa10} 0 [[0,2]]; 大\u{585a} 0 [[0,2]]"),
  ])
}

test "a phrase has its line's characters, and marks cover those that its marked letters come from" {
  check_both_ways("5 Zu\u{308}rich\n2 Z\u{fc}rich\n6 Zug\n3 \u{95b}\u{930}\u{93e}", [
    ("", "Zu\u{308}rich 0 []; Zug 0 []; \u{95b}\u{930}\u{93e} 0 []"),
    ("z\u{fc}", "Zu\u{308}rich 0 [[0,3]]; Zug 0 [[0,2]]"),
    ("zuirch", "Zu\u{308}rich 1 [[0,7]]"),
    ("\u{91c}", "\u{95b}\u{930}\u{93e} 0 [[0,1]]"),
    ("\u{95b}", "\u{95b}\u{930}\u{93e} 0 [[0,1]]"),
  ])
}

test "a letter that only composes as a small one is the same letter as a capital" {
  both = "H\u{331}olon 0 [[0,4]]; Holland 0 [[0,3]]"
  check_both_ways("5 H\u{331}olon\n1 Holland", [
    ("H\u{331}ol", both),
    ("h\u{331}ol", both),
    ("\u{1e96}ol", both),
    ("ho", "Holland 0 [[0,2]]; H\u{331}olon 0 [[0,3]]"),
  ])
}

test "lines that differ only in the case of such a letter are one phrase" {
  check_both_ways("5 H\u{331}olon\n4 h\u{331}olon\n6 Haifa", [
    ("", "H\u{331}olon 0 []; Haifa 0 []"),
  ])
}

test "case costs no mistake in Greek, or in a letter that only composes as a capital" {
  check_both_ways("5 Μα\u{390}ου\n4 \u{130}stanbul", [
    ("ΜΑ\u{3aa}\u{301}ΟΥ", "Μα\u{390}ου 0 [[0,5]]"),
    ("i\u{307}s", "\u{130}stanbul 0 [[0,2]]"),
  ])
}

test "with --any-word, one emoji doesn't find another, or hide the word after it" {
  (heart, sun, party) = ("\u{2764}\u{fe0f}", "\u{2600}\u{fe0f}", "\u{1f389}")
  check_finds(
    "5 I {heart} NY\n4 {party}lots\n3 {heart}love\n2 {sun} Beach",
    ["--any-word"],
    [
      (sun, "{sun} Beach 0 [[0,2]]"),
      ("lo", "{party}lots 0 [[1,3]]; {heart}love 0 [[2,4]]"),
      ("ny i", "I {heart} NY 0 [[0,1],[5,7]]"),
    ],
  )
}

test "an emoji's ending still counts as a letter in a start or an inside match" {
  phrase = "I do \u{2764}\u{fe0f} NY"
  check_finds(
    "1 {phrase}",
    ["--any-word"],
    [
      ("do \u{2764}\u{fe0f}", "{phrase} 0 [[2,7]]"),
      ("i do \u{2764} nx", "{phrase} 2 [[0,6],[7,9]]"),
    ],
  )
}

test "I is the capital of i, and the dotless and dotted forms are accented ones" {
  ordinary = "Iğdır 0 [[0,1]]; İzmir 0 [[0,1]]; ılık 0 [[0,1]]"
  check_both_ways("5 İzmir\n4 Iğdır\n3 ılık", [
    ("i", ordinary),
    ("I", ordinary),
    ("ı", "ılık 0 [[0,1]]; İzmir 0 [[0,1]]; Iğdır 0 [[0,1]]"),
    ("İ", "İzmir 0 [[0,1]]; Iğdır 0 [[0,1]]; ılık 0 [[0,1]]"),
  ])
}

test "two corrected accents cost no more than one, and with a real mistake they cost nothing" {
  check_both_ways("9 résumé\n5 resumé\n1 resumes", [
    ("resume", "resumes 0 [[0,6]]; résumé 0 [[0,6]]; resumé 0 [[0,6]]"),
    ("rseume", "résumé 1 [[0,6]]; resumé 1 [[0,6]]; resumes 1 [[0,6]]"),
  ])
}

test "a curly apostrophe, a full-width letter and half a Korean syllable are letters of their own" {
  check_finds(
    "5 O'Hare\n4 ＮＨＫ\n3 한국",
    [],
    [("o\u{2019}h", "O'Hare 1 [[0,1],[2,3]]"), ("nhk", ""), ("하", ""), ("한", "한국 0 [[0,1]]")],
  )
}

test "quotes and backslashes are escaped in a text and in a phrase, and each is one letter" {
  with_server(phrases: `5 say "hi"\now`, () => {
    expect send("a", [`ask b 1 "say \"h"`])
      == [`suggest b 1 [{"phrase":"say \"hi\"\\now","mistakes":0,"marks":[[0,6]]}]`]
  })
}
