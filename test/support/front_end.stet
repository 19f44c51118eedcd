// Starts the built server and talks to it, for the scripts in test/ and slow/.
import exec
import io
import json
import net
import random
import settings
import streams

// The most boxes that a connection may have, as README.md gives it.
pub const max_boxes = 2000

// The server admits a connection for each 32 MB of its memory limit. That's because the listener
// gives connections half of the limit, and talk.stet tells it that each needs 16 MB.
pub fn admitted_with(memory_limit: Setting) -> Size {
  megabytes = memory_limit.strip_suffix("M")?.to_int() else panic("the limit isn't in MB")
  Size(megabytes / 32)
}

pub unique type FrontEnd { pub socket: net.Conn, lines: streams.LineReader }

pub data Reply { box: Text, number: Int, suggestions: Text }

pub fn connect(port: net.Port) -> FrontEnd {
  FrontEnd { socket: net.connect("127.0.0.1", port), lines: streams.LineReader.new(1 << 20) }
}

pub fn ask(box: Str, number: Int, text: Str) -> Text { "ask {box} {number} {json.quote(text)}\n" }

// Returns none once the server has closed the connection.
pub fn FrontEnd.next(edit self) -> Reply? {
  if not @socket.next_line(edit @lines) { return none }
  line = @lines.line().utf8_lossy()
  (head, rest) = line.cut('[')
  ["suggest", box, digits] = head.words().list() else panic("not a suggestion: {line}")
  Reply { box, number: digits.to_int() else panic("no number"), suggestions: rest else "" }
}

pub fn FrontEnd.reply(edit self) -> Reply { @next() else panic("the connection closed early") }

// Reads a line, and returns whether it says that the server is full.
pub fn FrontEnd.is_refused(edit self) -> Bool {
  if not @socket.next_line(edit @lines) { panic("the connection closed early") }
  @lines.line() == "error full"
}

// Whether the server said that it's listening, or else its exit code.
pub unique type Launch = listening(Server) | exited(Int)

pub unique type Server { pub port: net.Port, process: exec.Child }

// Starts a server for these phrases. `log` is where its standard error goes.
pub fn launch(phrases: [Text], memory_limit: Setting, any_word: Bool, log: exec.Stdio) -> Launch {
  program = Env.get("PROGRAM") else panic("PROGRAM isn't set")
  port = settings.port("PORT") else panic("PORT isn't set")
  var file = "", rng = random.new(1)
  for phrase in phrases { file.add("{1_000_000 / rng.between(1, 100_000)} {phrase}\n") }
  io.save("phrases.txt", file)

  var options: List<Text> = ["--listen", "127.0.0.1:{port}", "--phrases", "phrases.txt"]
  if any_word { options.push("--any-word") }
  command = exec.any_program(program, options)
  limit = exec.EnvVar { name: "STET_MEMORY", value: memory_limit }
  start = exec.Start { output: :pipe, error: log, settings: [limit] }
  :started(process) = exec.start(command, start) else panic("the server didn't start")
  if Exec.stream(process, :output)?.next() is not none {
    return :listening(Server { port, process })
  }

  :exited(code) = Exec.wait(process) else panic("the server was killed")
  :exited(code)
}

pub fn Server.stop(take self) {
  if exec.stop(@process, :term, 10s) is not :exited(0) { panic("the server didn't stop cleanly") }
}

// Runs `check` against a server for these phrases, which then has to stop cleanly.
pub fn with_server<T, E>(
  phrases: [Text],
  memory_limit: Setting,
  check: fn(net.Port) -> T fails E,
  any_word: Bool = false,
) -> T {
  :listening(server) =
    launch(phrases, memory_limit, any_word, :inherit) else panic("the server didn't start")
  outcome = check(server.port)
  server.stop()
  outcome
}
