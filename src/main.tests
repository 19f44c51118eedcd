// These tests run the real main on a simulated network and clock.
import json
import tasks
import server/scenarios { checkpoint, send_sigterm, write_bytes }
import ./protocol { Suggestion }

with scenarios

const places = "900 New York\n500 New Delhi\n300 Newark\n800 Paris\n40 Parma\n700 São Paulo\n"

fn with_server(scenario: fn(), phrases: Str = places, options: [Str] = []) {
  scenarios.run(
    main,
    settings: ["--listen", "127.0.0.1:8090", "--phrases", "places.txt"] + options,
    files: [("places.txt", phrases)],
    scenario,
  )
}

// Sends lines on the named connection, which stays open, and returns the lines that come back.
fn send(connection: Str, lines: [Str]) -> List<Text> {
  reply = write_bytes(connection, lines.map(line => "{line}\n").join(""), 1s)
  reply.bytes().utf8_lossy().lines().map(line => copy line)
}

test "a box gets the phrases that start with its text, the most popular first" {
  with_server(() => {
    expect send("a", [`ask box 1 "PA"`]) == [
      `suggest box 1 [{"phrase":"Paris","mistakes":0,"marks":[[0,2]]},{"phrase":"Parma","mistakes":0,"marks":[[0,2]]}]`,
    ]
    expect send("a", [`ask box 2 "x"`]) == ["suggest box 2 []"]
  })
}

test "a corrected phrase comes after an exact one, though it's more popular" {
  with_server(() => {
    expect send("a", [`ask box 1 "parm"`]) == [
      `suggest box 1 [{"phrase":"Parma","mistakes":0,"marks":[[0,4]]},{"phrase":"Paris","mistakes":1,"marks":[[0,3]]}]`,
    ]
  })
}

test "marks count letters, and not bytes" {
  with_server(() => {
    expect send("a", [`ask box 1 "sao pa"`])
      == [`suggest box 1 [{"phrase":"São Paulo","mistakes":0,"marks":[[0,6]]}]`]
  })
}

const cities = """
  9100 New York
  6400 Los Angeles
  5800 San Francisco
  4900 New Delhi
  3000 Cork
  2500 Winston-Salem
  2000 Walla Walla
  1800 Delhi, New South Wales
  900 Santa Ana San Jose
  700 Salem
  600 York
  500 Yorktown
  300 Wallasey
  """

// Types each text into one box, and expects those phrases, mistakes and marks.
fn check_cities(options: [Str], cases: [(Str, Str)], phrases: Str = cities) {
  with_server(phrases: phrases, options: options, () => {
    for number, (text, expected) in cases {
      [reply] = send("a", ["ask box {number} {json.quote(text)}"]) else panic("not one reply")
      list = json.decode<List<Suggestion>>(reply.trim_prefix("suggest box {number} ")) catch _ {
        panic("not a list of suggestions")
      }

      shown = list.map(one => "{one.phrase} {one.mistakes} {json.encode(one.marks)}")
      expect shown.join("; ") == expected
    }
  })
}

test "with --any-word, a text is found from a later word, with the usual mistakes" {
  check_cities(
    ["--any-word"],
    [
      ("york", "York 0 [[0,4]]; Yorktown 0 [[0,4]]; New York 0 [[4,8]]; Cork 1 [[1,4]]"),
      ("yrok", "York 1 [[0,4]]; Yorktown 1 [[0,4]]; New York 1 [[4,8]]"),
      ("fransisco", "San Francisco 1 [[4,8],[9,13]]"),
      ("cisco", ""),
      ("walla", "Walla Walla 0 [[0,5]]; Wallasey 0 [[0,5]]"),
      ("salem", "Salem 0 [[0,5]]; Winston-Salem 0 [[8,13]]"),
      ("new south w", "Delhi, New South Wales 0 [[7,18]]"),
      ("-", ""),
    ],
  )
}

test "with --any-word, words are found in any order, and above every corrected phrase" {
  check_cities(
    ["--any-word"],
    [
      ("delhi new", "New Delhi 0 [[0,3],[4,9]]; Delhi, New South Wales 0 [[0,5],[7,10]]"),
      ("new d", "New Delhi 0 [[0,5]]; Delhi, New South Wales 0 [[0,1],[7,10]]; New York 1 [[0,4]]"),
      ("wa wa", "Walla Walla 0 [[0,2],[6,8]]"),
      ("san santa", "Santa Ana San Jose 0 [[0,5],[10,13]]"),
      ("s san", "Santa Ana San Jose 0 [[0,3],[10,11]]"),
      (" new  york ", "New York 0 [[0,3],[4,8]]"),
      ("SALEM/Win", "Winston-Salem 0 [[0,3],[8,13]]"),
      ("yrok new", ""),
    ],
  )
}

test "without --any-word, a text is only found from the start" {
  check_cities(
    [],
    [
      ("york", "York 0 [[0,4]]; Yorktown 0 [[0,4]]; Cork 1 [[1,4]]"),
      ("angeles", ""),
      ("delhi new", "Delhi, New South Wales 1 [[0,5],[6,10]]"),
    ],
  )
}

const accented_cities = """
  9100 New York
  5800 San Francisco
  5200 São Paulo
  2400 Zürich
  2000 İstanbul
  900 Łódź
  800 Hà Nội
  700 Gießen
  600 Montreal
  """

test "a missing, extra or wrong accent is corrected for free, and its letter is marked" {
  check_cities(
    [],
    [
      ("zu", "Zürich 0 [[0,2]]"),
      ("is", "İstanbul 0 [[0,2]]"),
      ("sao", "São Paulo 0 [[0,3]]; San Francisco 1 [[0,2]]"),
      ("lodz", "Łódź 0 [[0,4]]"),
      ("HA NOI", "Hà Nội 0 [[0,6]]"),
      ("zuirch", "Zürich 1 [[0,6]]"),
      ("ldoz", "Łódź 1 [[0,4]]"),
      ("montré", "Montreal 0 [[0,6]]"),
      ("zúr", "Zürich 0 [[0,3]]"),
      ("gies", "Gießen 1 [[0,3]]"),
    ],
    accented_cities,
  )
}

test "with --any-word, accents are free in every way of matching" {
  check_cities(
    ["--any-word"],
    [
      ("noi", "Hà Nội 0 [[3,6]]"),
      ("paulo sao", "São Paulo 0 [[0,3],[4,9]]"),
      ("nio", "Hà Nội 1 [[3,6]]"),
      ("yórk ñ", "New York 0 [[0,1],[4,8]]"),
    ],
    accented_cities,
  )
}

test "an accent is free even if no phrase has one" {
  check_cities([], [("ç", "Cork 0 [[0,1]]"), ("co\u{308}", "Cork 0 [[0,2]]"), ("cx", "")])
}

test "phrases that differ in an accent stay two, and the one that was typed exactly is first" {
  check_cities(
    [],
    [
      ("", "Chile 0 []; Peru 0 []; Perú 0 []"),
      ("peru", "Peru 0 [[0,4]]; Perú 0 [[0,4]]"),
      ("PERÚ", "Perú 0 [[0,4]]; Peru 0 [[0,4]]"),
      ("perù", "Peru 0 [[0,4]]; Perú 0 [[0,4]]"),
      ("eprú", "Peru 1 [[0,4]]; Perú 1 [[0,4]]"),
    ],
    "5 Peru\n3 Perú\n6 Chile",
  )
}

test "with --any-word, a phrase that has exactly the typed words is above corrected accents" {
  check_cities(
    ["--any-word"],
    [
      (
        "sao p",
        "Sao Pedro 0 [[0,5]]; São Paulo, Sao Paulo 0 [[11,16]]; Porto Sao 0 [[0,1],[6,9]]; "
          + "São Paulo 0 [[0,5]]; San Pablo 1 [[0,2],[3,5]]",
      ),
    ],
    "9 San Pablo\n8 São Paulo\n7 Porto Sao\n6 São Paulo, Sao Paulo\n5 Sao Pedro",
  )
}

// These cases have the same answers with --any-word and without.
fn check_both_ways(phrases: Str, cases: [(Str, Str)]) {
  options: List<Str> = each([], ["--any-word"])
  check_cities(options, cases, phrases)
}

test "phrases that differ in a variant kanji stay two, and either form finds both" {
  check_both_ways("5 大\u{fa10}\n3 大\u{585a}\n6 大阪", [
    ("大", "大阪 0 [[0,1]]; 大\u{fa10} 0 [[0,1]]; 大\u{585a} 0 [[0,1]]"),
    ("大\u{fa10}", "大\u{fa10} 0 [[0,2]]; 大\u{585a} 0 [[0,2]]"),
    ("大\u{585a}", "大\u{fa10} 0 [[0,2]]; 大\u{585a} 0 [[0,2]]"),
  ])
}

test "a phrase has its line's characters, and marks cover those that its marked letters come from" {
  check_both_ways("5 Zu\u{308}rich\n2 Z\u{fc}rich\n6 Zug\n3 \u{95b}\u{930}\u{93e}", [
    ("", "Zu\u{308}rich 0 []; Zug 0 []; \u{95b}\u{930}\u{93e} 0 []"),
    ("z\u{fc}", "Zu\u{308}rich 0 [[0,3]]; Zug 0 [[0,2]]"),
    ("zuirch", "Zu\u{308}rich 1 [[0,7]]"),
    ("\u{91c}", "\u{95b}\u{930}\u{93e} 0 [[0,1]]"),
    ("\u{95b}", "\u{95b}\u{930}\u{93e} 0 [[0,1]]"),
  ])
}

test "a letter that only composes as a small one is the same letter as a capital" {
  both = "H\u{331}olon 0 [[0,4]]; Holland 0 [[0,3]]"
  check_both_ways("5 H\u{331}olon\n1 Holland", [
    ("H\u{331}ol", both),
    ("h\u{331}ol", both),
    ("\u{1e96}ol", both),
    ("ho", "Holland 0 [[0,2]]; H\u{331}olon 0 [[0,3]]"),
  ])
}

test "lines that differ only in the case of such a letter are one phrase" {
  check_both_ways("5 H\u{331}olon\n4 h\u{331}olon\n6 Haifa", [
    ("", "H\u{331}olon 0 []; Haifa 0 []"),
  ])
}

test "case costs no mistake in Greek, or in a letter that only composes as a capital" {
  check_both_ways("5 Μα\u{390}ου\n4 \u{130}stanbul", [
    ("ΜΑ\u{3aa}\u{301}ΟΥ", "Μα\u{390}ου 0 [[0,5]]"),
    ("i\u{307}s", "\u{130}stanbul 0 [[0,2]]"),
  ])
}

test "with --any-word, one emoji doesn't find another, or hide the word after it" {
  (heart, sun, party) = ("\u{2764}\u{fe0f}", "\u{2600}\u{fe0f}", "\u{1f389}")
  check_cities(
    ["--any-word"],
    [
      (sun, "{sun} Beach 0 [[0,2]]"),
      ("lo", "{party}lots 0 [[1,3]]; {heart}love 0 [[2,4]]"),
      ("ny i", "I {heart} NY 0 [[0,1],[5,7]]"),
    ],
    "5 I {heart} NY\n4 {party}lots\n3 {heart}love\n2 {sun} Beach",
  )
}

test "an emoji's ending still counts as a letter in a start or an inside match" {
  phrase = "I do \u{2764}\u{fe0f} NY"
  check_cities(
    ["--any-word"],
    [
      ("do \u{2764}\u{fe0f}", "{phrase} 0 [[2,7]]"),
      ("i do \u{2764} nx", "{phrase} 2 [[0,6],[7,9]]"),
    ],
    "1 {phrase}",
  )
}

test "of a burst of keystrokes, just each box's last is searched for" {
  with_server(() => {
    burst = [
      `ask one 1 "x"`,
      `ask two 1 "q"`,
      `ask one 2 "xy"`,
      `ask gone 1 "z"`,
      `ask one 3 "xyz"`,
      "close gone",
    ]
    expect send("a", burst) == ["suggest two 1 []", "suggest one 3 []"]
  })
}

test "front ends that use the same box name at once each get their own answers" {
  with_server(() => {
    replies = simulate(only: [], () => tasks.map_index(3, i => send("front-{i}", [
      "ask box {i} \"{"x".repeat(100)}\"",
    ])))
    expect replies == [["suggest box 0 []"], ["suggest box 1 []"], ["suggest box 2 []"]]
  })
}

test "half a line doesn't hold up a long search" {
  with_server(() => {
    reply = write_bytes("a", "ask one 1 \"{"x".repeat(256)}\"\nask two 1 \"", 1s)
    expect reply.bytes() == "suggest one 1 []\n"
    expect send("a", [`x"`]) == ["suggest two 1 []"]
  })
}

test "a front end may be silent for hours" {
  with_server(() => {
    expect send("a", [`ask box 5 "x"`]) == ["suggest box 5 []"]
    scenarios.wait(3h, jumps: 10)
    expect send("a", [`ask box 4 "x"`]) == ["refuse box 4 stale"]
  })
}

test "a front end may be silent for hours before its first request" {
  with_server(() => {
    expect not write_bytes("a", "", 1s).is_closed()
    scenarios.wait(3h, jumps: 10)
    expect send("a", [`ask box 5 "x"`]) == ["suggest box 5 []"]
  })
}

test "a front end may pause within a line for just under a minute, again and again" {
  with_server(() => {
    for piece in ["ask b", "ox 1 ", `"x`] {
      expect write_bytes("a", piece, 1s).bytes().is_empty()
      scenarios.wait(58s)
    }

    expect send("a", [`"`]) == ["suggest box 1 []"]
  })
}

test "a front end that's silent for a minute within a line is dropped, and only that one" {
  (unfinished, replies) = each(
    ("a", ""),
    ("ask one 1 \"x\"\nask two 1 \"", "suggest one 1 []\n"),
    ("ask one 1 \"{"x".repeat(5000)}", "refuse one 1 too_long\n"),
  )
  with_server(() => {
    expect send("calm", [`ask box 5 "x"`]) == ["suggest box 5 []"]
    expect write_bytes("a", unfinished, 1s).bytes() == replies
    expect not write_bytes("a", "", 58s).is_closed()
    expect write_bytes("a", "", 3s).is_closed()
    expect send("calm", [`ask box 4 "x"`]) == ["refuse box 4 stale"]
  })
}

test "once a line that was too long has ended, a front end may be silent again" {
  with_server(() => {
    expect write_bytes("a", "ask box 5 \"{"x".repeat(5000)}", 1s).bytes()
      == "refuse box 5 too_long\n"
    scenarios.wait(58s)
    expect send("a", [`"`]).is_empty()
    scenarios.wait(3h, jumps: 10)
    expect send("a", [`ask box 4 "x"`]) == ["refuse box 4 stale"]
  })
}

// The replies to these boxes come to several times the 64 KB that the simulated network holds.
const unread_boxes = 200
const long_phrases = ["a", "b", "c", "d", "e"].map(first => "1 {first.repeat(256)}\n").join("")

// Every box asks. This takes only the replies that have arrived already, and doesn't wait for more.
fn ask_all(connection: Str, number: Int) -> List<u8> {
  lines = List.filled_by(unread_boxes, box => "ask {box} {number} \"\"\n").join("")
  copy write_bytes(connection, lines, 0s).bytes()
}

test "a front end that's slow to read gets every last answer, in order, and holds up no other" {
  with_server(phrases: long_phrases, () => {
    var received = List<u8>()
    for number in 1..=3 {
      received.extend(ask_all("slow", number))
      scenarios.wait(19s)
      expect send("other", ["ask box {number} \"x\""]) == ["suggest box {number} []"]
    }

    rest = write_bytes("slow", "", 5s)
    expect rest.bytes().size > 64 << 10  // So the server was still waiting to send.
    received.extend(rest.bytes())

    var latest = List.filled(unread_boxes, 0)
    for line in received.utf8_lossy().lines() {
      ["suggest", box, digits, list] = line.words().list() else panic("not a suggestion")
      at = box.to_int() else panic("not a box")
      number = digits.to_int() else panic("not a number")
      expect number > latest[at] and list.count("phrase") == 5
      latest[at] = number
    }

    expect latest.all(number => number == 3)
  })
}

test "a front end that leaves its replies unread for a minute is dropped" {
  with_server(phrases: long_phrases, () => {
    expect ask_all("deaf", 1).is_empty()
    scenarios.wait(62s)
    expect write_bytes("deaf", "", 5s).is_closed()
    expect send("other", [`ask box 1 "x"`]) == ["suggest box 1 []"]
  })
}

test "an older request is refused until its box is closed, and only on its own connection" {
  with_server(() => {
    expect send("a", [`ask box 5 "x"`]) == ["suggest box 5 []"]
    expect send("a", [`ask box 4 "x"`]) == ["refuse box 4 stale"]
    expect send("b", [`ask box 4 "x"`]) == ["suggest box 4 []"]
    expect send("a", ["close box", `ask box 1 "x"`]) == ["suggest box 1 []"]
  })
}

test "a bad text is refused, and a line that isn't a command closes the connection" {
  with_server(() => {
    expect send("a", ["ask box 1 pa"]) == ["refuse box 1 bad_text"]

    reply = write_bytes("a", "ask box 2 \"x\"\nhello\nask box 3 \"x\"\n", 1s)
    expect reply.bytes() == "suggest box 2 []\nerror bad_command\n"
    expect reply.is_closed()
  })
}

test "until the front end stops sending, boxes take turns even after a bad command" {
  with_server(() => {
    requests = ["slow", "slower"].map(box => "ask {box} 1 \"{"x".repeat(256)}\"\n").join("")
    reply = write_bytes("a", requests + "ask quick 1 \"{"x".repeat(100)}\"\nhello\n", 1s)
    expect reply.bytes()
      == "suggest quick 1 []\nsuggest slow 1 []\nsuggest slower 1 []\nerror bad_command\n"
  })
}

test "a shutdown doesn't wait for an idle front end" {
  with_server(() => {
    expect send("a", [`ask box 1 "x"`]) == ["suggest box 1 []"]
    expect not write_bytes("silent", "", 1s).is_closed()
    since = checkpoint()
    send_sigterm()
    expect since.exit_codes() == [0]
    expect checkpoint().at - since.at < 1000
  })
}
