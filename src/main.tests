// These tests run the real main on a simulated network and clock.
import tasks
import server/scenarios { checkpoint, send_sigterm, write_bytes }

with scenarios

const places = "900 New York\n500 New Delhi\n300 Newark\n800 Paris\n40 Parma\n700 São Paulo\n"

fn with_server(scenario: fn()) {
  scenarios.run(
    main,
    settings: ["--listen", "127.0.0.1:8090", "--phrases", "places.txt"],
    files: [("places.txt", places)],
    scenario,
  )
}

// Sends lines on the named connection, which stays open, and returns the lines that come back.
fn send(connection: Str, lines: [Str]) -> List<Text> {
  reply = write_bytes(connection, lines.map(line => "{line}\n").join(""), 1s)
  reply.bytes().utf8_lossy().lines().map(line => copy line)
}

test "a box gets the phrases that start with its text, the most popular first" {
  with_server(() => {
    expect send("a", [`ask box 1 "PA"`]) == [
      `suggest box 1 [{"phrase":"Paris","mistakes":0,"marks":[[0,2]]},{"phrase":"Parma","mistakes":0,"marks":[[0,2]]}]`,
    ]
    expect send("a", [`ask box 2 "x"`]) == ["suggest box 2 []"]
  })
}

test "a corrected phrase comes after an exact one, though it's more popular" {
  with_server(() => {
    expect send("a", [`ask box 1 "parm"`]) == [
      `suggest box 1 [{"phrase":"Parma","mistakes":0,"marks":[[0,4]]},{"phrase":"Paris","mistakes":1,"marks":[[0,3]]}]`,
    ]
  })
}

test "marks count letters, and not bytes" {
  with_server(() => {
    expect send("a", [`ask box 1 "sao pa"`])
      == [`suggest box 1 [{"phrase":"São Paulo","mistakes":1,"marks":[[0,1],[2,6]]}]`]
  })
}

test "of a burst of keystrokes, just each box's last is searched for" {
  with_server(() => {
    burst = [
      `ask one 1 "x"`,
      `ask two 1 "q"`,
      `ask one 2 "xy"`,
      `ask gone 1 "z"`,
      `ask one 3 "xyz"`,
      "close gone",
    ]
    expect send("a", burst) == ["suggest two 1 []", "suggest one 3 []"]
  })
}

test "front ends that use the same box name at once each get their own answers" {
  with_server(() => {
    replies = simulate(only: [], () => tasks.map_index(3, i => send("front-{i}", [
      "ask box {i} \"{"x".repeat(100)}\"",
    ])))
    expect replies == [["suggest box 0 []"], ["suggest box 1 []"], ["suggest box 2 []"]]
  })
}

test "half a line doesn't hold up a long search" {
  with_server(() => {
    reply = write_bytes("a", "ask one 1 \"{"x".repeat(256)}\"\nask two 1 \"", 1s)
    expect reply.bytes() == "suggest one 1 []\n"
    expect send("a", [`x"`]) == ["suggest two 1 []"]
  })
}

test "a front end may be silent for hours" {
  with_server(() => {
    expect send("a", [`ask box 5 "x"`]) == ["suggest box 5 []"]
    scenarios.wait(3h, jumps: 10)
    expect send("a", [`ask box 4 "x"`]) == ["refuse box 4 stale"]
  })
}

test "an older request is refused until its box is closed, and only on its own connection" {
  with_server(() => {
    expect send("a", [`ask box 5 "x"`]) == ["suggest box 5 []"]
    expect send("a", [`ask box 4 "x"`]) == ["refuse box 4 stale"]
    expect send("b", [`ask box 4 "x"`]) == ["suggest box 4 []"]
    expect send("a", ["close box", `ask box 1 "x"`]) == ["suggest box 1 []"]
  })
}

test "a bad text is refused, and a line that isn't a command closes the connection" {
  with_server(() => {
    expect send("a", ["ask box 1 pa"]) == ["refuse box 1 bad_text"]

    reply = write_bytes("a", "ask box 2 \"x\"\nhello\nask box 3 \"x\"\n", 1s)
    expect reply.bytes() == "suggest box 2 []\nerror bad_command\n"
    expect reply.is_closed()
  })
}

test "a shutdown doesn't wait for an idle front end" {
  with_server(() => {
    expect send("a", [`ask box 1 "x"`]) == ["suggest box 1 []"]
    since = checkpoint()
    send_sigterm()
    expect since.exit_codes() == [0]
    expect checkpoint().at - since.at < 1000
  })
}
