// As many front ends as the server admits, each with as many boxes as it may have, and each box
// with the longest text. The searches are cheap, but there's no memory to keep them all.
import ./support/front_end { admitted_with, ask, connect, max_boxes, with_server }

const memory_limit: Setting = "600M"

// Every phrase is the stem and one more letter, so it's one mistake from what's typed.
fn check_full_house(stem: Str, any_word: Bool) {
  phrases = ["a", "b", "c", "d", "e"].map(last => stem + last)
  with_server(phrases, memory_limit, any_word: any_word, port => {
    var fronts = List.filled_by(admitted_with(memory_limit), _ => connect(port))
    for edit front in fronts {
      for i in 0..max_boxes { front.socket.add(ask(i.zero_pad(64), 1, stem + "z")) }
      for _ in 0..max_boxes {
        if front.reply().suggestions.count("phrase") != 5 { panic("a box got the wrong list") }
      }
    }

    // None was ended while it was idle, to make room for a later one.
    for edit front in fronts {
      front.socket.add(ask(0.zero_pad(64), 2, ""))
      if front.reply().number != 2 { panic("a box got the wrong reply") }
    }
  })
}

fn main() {
  check_full_house("z".repeat(255), any_word: false)
  check_full_house("z ".repeat(127) + "z", any_word: true)
  check_full_house("ż ".repeat(127) + "ż", any_word: true)
}
