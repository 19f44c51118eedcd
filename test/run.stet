// Tries the built server for what a simulation can't show: real sizes, and work that takes time.
//
// This starts in an empty folder, with the program's path in PROGRAM and a free port in PORT.
import net
import random
import ./support/front_end { FrontEnd, Reply, ask, connect, with_server }
import ./support/texts { chinese, latin, random_word }

const max_boxes = 2000

fn random_phrases(count: Size, size: Size, alphabet: [Char]) -> List<Text> {
  var rng = random.new(2)
  List.filled_by(count, _ => random_word(edit rng, size, alphabet))
}

// Every box types its phrase with the first two letters swapped, and nobody waits for a reply.
fn check_typing(port: net.Port, phrases: [Text]) {
  texts = phrases.map(phrase => "{phrase[1..2]}{phrase[..1]}{phrase[2..]}")
  size = texts[0].size
  var front = connect(port)
  for number in 1..=size {
    for i, text in texts { front.socket.add(ask("{i}", number, text[..number])) }
  }

  // Closing the sending side doesn't cancel the last keystrokes.
  Net.shutdown(front.socket)
  var latest = Map<Text, Reply>()
  while front.next() is some(reply) {
    if reply.number <= (latest.get(reply.box)?.number else 0) { panic("an older reply came later") }
    latest[reply.box] = reply
  }

  var fresh = connect(port)
  for i, text in texts {
    last = latest.get("{i}") else panic("a box got no reply")
    fresh.socket.add(ask("{i}", size, text))
    if last != fresh.reply() { panic("the last reply isn't that of a fresh search") }
    if not last.suggestions.contains(phrases[i]) { panic("the phrase wasn't suggested") }
  }
}

// The longest line of a reply is five of the longest phrases. This asks for megabytes of them
// before it reads any.
fn check_largest(port: net.Port, longest: Str) {
  var front = connect(port), answered = 0
  for number in 1..=2 {
    for i in 0..max_boxes {
      front.socket.add(ask("{i}", number, longest[..longest.size - 2 + number]))
    }
  }

  while answered < max_boxes {
    reply = front.reply()
    if reply.suggestions.count("phrase") != 5 { panic("the longest phrases weren't suggested") }
    if reply.number == 2 { answered += 1 }
  }
}

// With thousands of different letters, these searches would take many seconds together.
fn check_replacing(port: net.Port, slow_text: Str) {
  var front = start_slow_searches(port, slow_text, max_boxes - 1)
  var other = connect(port)
  other.socket.add(ask("0", 7, ""))
  if other.reply().number != 7 { panic("another front end got the wrong reply") }

  // All but one are now replaced partway through.
  for i in 1..max_boxes - 1 { front.socket.add(ask("{i}", 2, "x")) }
  for _ in 0..max_boxes - 1 {
    reply = front.reply()
    if reply.number != (if reply.box == "0" { 1 } else { 2 }) { panic("a replaced search went on") }
  }
}

// Returns a front end whose requests have all been read, and that many of which are still going.
fn start_slow_searches(port: net.Port, slow_text: Str, count: Size) -> FrontEnd {
  var front = connect(port), burst = ""
  for i in 0..count { burst.add(ask("{i}", 1, slow_text)) }
  front.socket.add(burst + ask("quick", 1, ""))
  if front.reply().box != "quick" { panic("a quick search waited for a slow one") }
  front
}

fn main() {
  stem = "z".repeat(255)
  ordinary = random_phrases(1_000_000, 12, latin)
  with_server(ordinary + ["a", "b", "c", "d", "e"].map(last => stem + last), "4G", port => {
    check_typing(port, ordinary[..max_boxes])
    check_largest(port, stem + "z")
  })

  wide = random_phrases(500_000, 6, chinese)
  slow_text = wide[0] + "x".repeat(20)
  var interrupted = with_server(wide, "4G", port => {
    check_replacing(port, slow_text)
    start_slow_searches(port, slow_text, 10)
  })

  // The server was told to stop partway through these.
  for _ in 0..10 { _ = interrupted.reply() }
}
