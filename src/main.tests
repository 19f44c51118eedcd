// How the server starts. These tests run the real main on a simulated network and clock. So do
// those in finding.tests and talk.tests, which share the helpers here.
import server/scenarios { run_command, write_bytes, write_file }

with scenarios

const places = "900 New York\n500 New Delhi\n300 Newark\n800 Paris\n40 Parma\n700 São Paulo\n"

pub fn with_server(scenario: fn(), phrases: Str = places, options: [Str] = []) {
  scenarios.run(
    main,
    settings: ["--listen", "127.0.0.1:8090", "--phrases", "places.txt"] + options,
    files: [("places.txt", phrases)],
    scenario,
  )
}

// Sends lines on the named connection, which stays open, and returns the lines that come back.
pub fn send(connection: Str, lines: [Str]) -> List<Text> {
  reply = write_bytes(connection, lines.map(line => "{line}\n").join(""), 1s)
  reply.bytes().utf8_lossy().lines().map(line => copy line)
}

test "a server that can't start says why on standard error alone, and exits with 1 or 2" {
  (arguments, exit_code, reason) = each(
    ("--listen 127.0.0.1:8091", 2, "--phrases"),
    ("--listen 127.0.0.1:8091 --phrases missing.txt", 1, "missing.txt"),
    ("--listen 127.0.0.1:8090 --phrases places.txt", 1, "in use"),
    ("--listen 127.0.0.1:8091 --phrases bad.txt", 1, "line 3"),
  )
  with_server(() => {
    write_file("bad.txt", "5 Paris\n\n7\n")
    outcome = run_command(arguments)
    expect outcome.exit_code == exit_code and outcome.stdout.is_empty()
    expect outcome.stderr.contains(reason)
  })
}
