// How a connection behaves, with the real main on a simulated network and clock.
import server/scenarios { checkpoint, send_sigterm, write_bytes }
import ./main { send, with_server }

with scenarios

test "of a burst of keystrokes, just each box's last is searched for" {
  with_server(() => {
    burst = [
      `ask one 1 "x"`,
      `ask two 1 "q"`,
      `ask one 2 "xy"`,
      `ask gone 1 "z"`,
      `ask one 3 "xyz"`,
      "close gone",
    ]
    expect send("a", burst) == ["suggest two 1 []", "suggest one 3 []"]
  })
}

test "front ends that use the same box name at once each get their own answers" {
  with_server(() => {
    replies = simulate(only: [], () => tasks.map_index(3, i => send("front-{i}", [
      "ask box {i} \"{"x".repeat(100)}\"",
    ])))
    expect replies == [["suggest box 0 []"], ["suggest box 1 []"], ["suggest box 2 []"]]
  })
}

test "half a line doesn't hold up a long search" {
  with_server(() => {
    reply = write_bytes("a", "ask one 1 \"{"x".repeat(256)}\"\nask two 1 \"", 1s)
    expect reply.bytes() == "suggest one 1 []\n"
    expect send("a", [`x"`]) == ["suggest two 1 []"]
  })
}

test "a front end may be silent for hours" {
  with_server(() => {
    expect send("a", [`ask box 5 "x"`]) == ["suggest box 5 []"]
    scenarios.wait(3h, jumps: 10)
    expect send("a", [`ask box 4 "x"`]) == ["refuse box 4 stale"]
  })
}

test "a front end may be silent for hours before its first request" {
  with_server(() => {
    expect not write_bytes("a", "", 1s).is_closed()
    scenarios.wait(3h, jumps: 10)
    expect send("a", [`ask box 5 "x"`]) == ["suggest box 5 []"]
  })
}

test "a front end may pause within a line for just under a minute, again and again" {
  with_server(() => {
    for piece in ["ask b", "ox 1 ", `"x`] {
      expect write_bytes("a", piece, 1s).bytes().is_empty()
      scenarios.wait(58s)
    }

    expect send("a", [`"`]) == ["suggest box 1 []"]
  })
}

test "a front end that's silent for a minute within a line is dropped, and only that one" {
  (unfinished, replies) = each(
    ("a", ""),
    ("ask one 1 \"x\"\nask two 1 \"", "suggest one 1 []\n"),
    ("ask one 1 \"{"x".repeat(5000)}", "refuse one 1 too_long\n"),
  )
  with_server(() => {
    expect send("calm", [`ask box 5 "x"`]) == ["suggest box 5 []"]
    expect write_bytes("a", unfinished, 1s).bytes() == replies
    expect not write_bytes("a", "", 58s).is_closed()
    expect write_bytes("a", "", 3s).is_closed()
    expect send("calm", [`ask box 4 "x"`]) == ["refuse box 4 stale"]
  })
}

test "once a line that was too long has ended, a front end may be silent again" {
  with_server(() => {
    expect write_bytes("a", "ask box 5 \"{"x".repeat(5000)}", 1s).bytes()
      == "refuse box 5 too_long\n"
    scenarios.wait(58s)
    expect send("a", [`"`]).is_empty()
    scenarios.wait(3h, jumps: 10)
    expect send("a", [`ask box 4 "x"`]) == ["refuse box 4 stale"]
  })
}

// The replies to these boxes come to several times the 64 KB that the simulated network holds.
const unread_boxes = 200
const long_phrases = ["a", "b", "c", "d", "e"].map(first => "1 {first.repeat(256)}\n").join("")

// Every box asks. This takes only the replies that have arrived already, and doesn't wait for more.
fn ask_all(connection: Str, number: Int) -> List<u8> {
  lines = List.filled_by(unread_boxes, box => "ask {box} {number} \"\"\n").join("")
  copy write_bytes(connection, lines, 0s).bytes()
}

test "a front end that's slow to read gets every last answer, in order, and holds up no other" {
  with_server(phrases: long_phrases, () => {
    var received = List<u8>()
    for number in 1..=3 {
      received.extend(ask_all("slow", number))
      scenarios.wait(19s)
      expect send("other", ["ask box {number} \"x\""]) == ["suggest box {number} []"]
    }

    rest = write_bytes("slow", "", 5s)
    expect rest.bytes().size > 64 << 10  // So the server was still waiting to send.
    received.extend(rest.bytes())

    var latest = List.filled(unread_boxes, 0)
    for line in received.utf8_lossy().lines() {
      ["suggest", box, digits, list] = line.words().list() else panic("not a suggestion")
      at = box.to_int() else panic("not a box")
      number = digits.to_int() else panic("not a number")
      expect number > latest[at] and list.count("phrase") == 5
      latest[at] = number
    }

    expect latest.all(number => number == 3)
  })
}

test "a front end that leaves its replies unread for a minute is dropped" {
  with_server(phrases: long_phrases, () => {
    expect ask_all("deaf", 1).is_empty()
    scenarios.wait(62s)
    expect write_bytes("deaf", "", 5s).is_closed()
    expect send("other", [`ask box 1 "x"`]) == ["suggest box 1 []"]
  })
}

test "an older request is refused until its box is closed, and only on its own connection" {
  with_server(() => {
    expect send("a", [`ask box 5 "x"`]) == ["suggest box 5 []"]
    expect send("a", [`ask box 4 "x"`]) == ["refuse box 4 stale"]
    expect send("b", [`ask box 4 "x"`]) == ["suggest box 4 []"]
    expect send("a", ["close box", `ask box 1 "x"`]) == ["suggest box 1 []"]
  })
}

test "a bad text is refused, and a line that isn't a command closes the connection" {
  with_server(() => {
    expect send("a", ["ask box 1 pa"]) == ["refuse box 1 bad_text"]

    reply = write_bytes("a", "ask box 2 \"x\"\nhello\nask box 3 \"x\"\n", 1s)
    expect reply.bytes() == "suggest box 2 []\nerror bad_command\n"
    expect reply.is_closed()
  })
}

test "closing an unknown box does nothing, a bad text uses up its number, and the highest is good" {
  with_server(phrases: "5 Paris", () => {
    reply = write_bytes("a", "close nobody\n", 1s)
    expect reply.bytes().is_empty() and not reply.is_closed()
    expect send("a", ["ask b 5 pa"]) == ["refuse b 5 bad_text"]
    expect send("a", [`ask b 5 "x"`]) == ["refuse b 5 stale"]
    expect send("a", [`ask b 9223372036854775807 "x"`]) == ["suggest b 9223372036854775807 []"]
  })
}

test "a blank line is a bad command" {
  with_server(phrases: "5 Paris", () => {
    reply = write_bytes("a", "ask a 1 \"x\"\n\nask b 1 \"x\"\n", 1s)
    expect reply.bytes() == "suggest a 1 []\nerror bad_command\n"
    expect reply.is_closed()
  })
}

test "until the front end stops sending, boxes take turns even after a bad command" {
  with_server(() => {
    requests = ["slow", "slower"].map(box => "ask {box} 1 \"{"x".repeat(256)}\"\n").join("")
    reply = write_bytes("a", requests + "ask quick 1 \"{"x".repeat(100)}\"\nhello\n", 1s)
    expect reply.bytes()
      == "suggest quick 1 []\nsuggest slow 1 []\nsuggest slower 1 []\nerror bad_command\n"
  })
}

test "a shutdown doesn't wait for an idle front end" {
  with_server(() => {
    expect send("a", [`ask box 1 "x"`]) == ["suggest box 1 []"]
    expect not write_bytes("silent", "", 1s).is_closed()
    since = checkpoint()
    send_sigterm()
    expect since.exit_codes() == [0]
    expect checkpoint().at - since.at < 1000
  })
}
