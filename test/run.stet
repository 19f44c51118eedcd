// Tries the built server for what a simulation can't show: real sizes, and work that takes time.
//
// This starts in an empty folder, with the program's path in PROGRAM and a free port in PORT.
import net
import random
import ./support/checks { check_replaced_searches_stop, max_slow_searches, start_slow_searches }
import ./support/front_end { Reply, ask, connect, max_boxes, with_server }
import ./support/texts { chinese, latin, random_word }

fn random_phrases(count: Size, size: Size, alphabet: [Char]) -> List<Text> {
  var rng = random.new(2)
  List.filled_by(count, _ => random_word(edit rng, size, alphabet))
}

// Every box types its phrase with the first two letters swapped, and nobody waits for a reply.
fn check_typing_at_once(port: net.Port, phrases: [Text]) {
  texts = phrases.map(phrase => "{phrase[1..2]}{phrase[..1]}{phrase[2..]}")
  size = texts[0].size
  var front = connect(port)
  for number in 1..=size {
    for i, text in texts { front.socket.add(ask("{i}", number, text[..number])) }
  }

  // Closing the sending side doesn't cancel the last keystrokes.
  Net.shutdown(front.socket)
  var latest = Map<Text, Reply>()
  while front.next() is some(reply) {
    if reply.number <= (latest.get(reply.box)?.number else 0) { panic("an older reply came later") }
    latest[reply.box] = reply
  }

  var fresh = connect(port)
  for i, text in texts {
    last = latest.get("{i}") else panic("a box got no reply")
    fresh.socket.add(ask("{i}", size, text))
    if last != fresh.reply() { panic("the last reply isn't that of a fresh search") }
    if not last.suggestions.contains(phrases[i]) { panic("the phrase wasn't suggested") }
  }
}

// The longest line of a reply is five of the longest phrases. This asks for megabytes of them
// before it reads any.
fn check_largest(port: net.Port, longest: Str) {
  var front = connect(port), answered = 0
  for number in 1..=2 {
    for i in 0..max_boxes {
      front.socket.add(ask("{i}", number, longest[..longest.size - 2 + number]))
    }
  }

  while answered < max_boxes {
    reply = front.reply()
    if reply.suggestions.count("phrase") != 5 { panic("the longest phrases weren't suggested") }
    if reply.number == 2 { answered += 1 }
  }
}

// With thousands of different letters, these searches would take many seconds together.
fn check_replacing(port: net.Port, slow_text: Str) {
  var front = start_slow_searches(port, max_slow_searches, slow_text, quick_text: "")
  var other = connect(port)
  other.socket.add(ask("0", 7, ""))
  if other.reply().number != 7 { panic("another front end got the wrong reply") }

  check_replaced_searches_stop(edit front, max_slow_searches)
}

fn main() {
  stem = "z".repeat(255)
  ordinary = random_phrases(1_000_000, 12, latin)
  with_server(ordinary + ["a", "b", "c", "d", "e"].map(last => stem + last), "4G", port => {
    check_typing_at_once(port, ordinary[..max_boxes])
    check_largest(port, stem + "z")
  })

  wide = random_phrases(500_000, 6, chinese)
  slow_text = wide[0] + "x".repeat(20)
  var interrupted = with_server(wide, "4G", port => {
    check_replacing(port, slow_text)
    start_slow_searches(port, 10, slow_text, quick_text: "")
  })

  // The server was told to stop partway through these.
  for _ in 0..10 { _ = interrupted.reply() }
}
