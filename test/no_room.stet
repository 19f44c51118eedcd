// A list that leaves too little memory to serve anyone has to stop the server from starting.
import net
import random
import ./support/front_end { ask, connect, launch, with_server }

const max_boxes = 2000
const alphabet: List<Char> = "abcdefghijklmnopqrstuvwxyzé".char_list()

fn random_word(edit rng: random.Rng) -> Text {
  var word = ""
  for _ in 0..rng.between(3, 9) { word.push_char(alphabet[rng.below(alphabet.size)]) }
  word
}

fn random_phrases(count: Size) -> List<Text> {
  var rng = random.new(6)
  List.filled_by(count, _ => List.filled_by(3, _ => random_word(edit rng)).join(" "))
}

fn check_busy_connection(port: net.Port, phrases: [Text]) {
  var front = connect(port)
  for i in 0..max_boxes { front.socket.add(ask("{i}", 1, phrases[i])) }
  for _ in 0..max_boxes {
    reply = front.reply()
    box = reply.box.to_int() else panic("not a box")
    if not reply.suggestions.contains(phrases[box]) { panic("the phrase wasn't suggested") }
  }
}

fn main() {
  // These take about 134 MB with --any-word.
  phrases = random_phrases(100_000)
  too_little: List<Setting> = ["100M", "140M", "160M"]
  for limit in too_little {
    if launch(phrases, limit, true, :discard) is not :exited(1) {
      panic("the server didn't exit with 1 in {limit}")
    }
  }

  with_server(phrases, "400M", any_word: true, port => check_busy_connection(port, phrases))
}
