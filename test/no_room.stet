// A list that leaves too little memory to serve anyone has to stop the server from starting.
import io
import net
import random
import tasks
import ./support/front_end { ask, connect, launch, max_boxes }
import ./support/texts { latin, random_word }

const alphabet: List<Char> = latin + ['é']

fn random_phrase(edit rng: random.Rng) -> Text {
  words = List.filled_by(3, _ => {
    size = rng.between(3, 9)
    random_word(edit rng, Size(size), alphabet)
  })

  words.join(" ")
}

fn check_busy_connection(port: net.Port, phrases: [Text]) {
  var front = connect(port)
  for i in 0..max_boxes { front.socket.add(ask("{i}", 1, phrases[i])) }
  for _ in 0..max_boxes {
    reply = front.reply()
    box = reply.box.to_int() else panic("not a box")
    if not reply.suggestions.contains(phrases[box]) { panic("the phrase wasn't suggested") }
  }
}

// Whatever the list and the limit, the server either serves a busy front end, or exits with 1 and
// says that it would use over two thirds of that limit. Returns whether it served.
fn serves_or_says_why(phrases: [Text], any_word: Bool, limit: Setting) -> Bool {
  match launch(phrases, limit, any_word, :file("log.txt", :truncate)) {
    :listening(server) => {
      tasks.limit_waits(60s, () => check_busy_connection(server.port, phrases))
      server.stop()
      true
    }
    :exited(code) => {
      log = io.read("log.txt").utf8_lossy()
      [used, allowed] = log.words().filter_map(word => word.to_int()) else panic("no sizes: {log}")
      if code != 1 or "{allowed}M" != limit or 3 * used < 2 * allowed {
        panic("the server was wrong to exit, or to say this: {log}")
      }

      false
    }
  }
}

// The lowest of these limits is too little for each list, and the highest is plenty.
fn check_limits(phrases: [Text], any_word: Bool) {
  limits: List<Setting> = ["32M", "40M", "48M", "56M", "64M", "80M", "96M", "112M", "128M", "160M"]
  served = limits.map(limit => serves_or_says_why(phrases, any_word, limit))
  if served.first() != false or served.last() != true or not served.is_sorted() {
    panic("the server should start from some limit on")
  }
}

fn main() {
  var rng = random.new(6)
  phrases = List.filled_by(100_000, _ => random_phrase(edit rng))
  check_limits(phrases[..30_000], any_word: true)
  check_limits(phrases, any_word: false)

  // With --any-word, they all take about 134 MB.
  too_little: List<Setting> = ["100M", "140M", "160M"]
  for limit in too_little {
    if serves_or_says_why(phrases, true, limit) { panic("the server started with no room") }
  }

  if not serves_or_says_why(phrases, true, "400M") { panic("the server didn't start") }
}
