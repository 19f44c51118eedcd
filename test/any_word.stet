// Tries --any-word at real sizes.
import net
import random
import ./support/front_end { ask, connect, with_server }
import ./support/texts { backward, latin, random_vocabulary, random_word }

const max_boxes = 2000

// Each phrase has two to four words. The first is "1st" in half of them, and "2nd" in the rest.
fn short_phrases(edit rng: random.Rng) -> List<Text> {
  vocabulary = random_vocabulary(edit rng)
  List.filled_by(1_000_000, i => {
    var phrase = if i % 2 == 0 { "1st" } else { "2nd" }
    for _ in 0..rng.between(1, 3) { phrase += " " + vocabulary[rng.below(vocabulary.size)] }
    phrase
  })
}

// Each text is typed a letter at a time, and has to find its phrase just as a new box does.
fn check_typing(port: net.Port, phrases: [Text], retold: fn(Str) -> Text) {
  var front = connect(port), number = 0
  for i, phrase in phrases {
    text = retold(phrase)
    var last = ""
    for size in 1..=text.size {
      number += 1
      front.socket.add(ask("typing", number, text[..size]))
      last = front.reply().suggestions
    }

    front.socket.add(ask("{i}", 1, text))
    if last != front.reply().suggestions { panic("the last reply isn't that of a fresh search") }
    if not last.contains(phrase) { panic("the phrase wasn't suggested") }
  }
}

// These words are each in half a million phrases, and never together. The searches for them would
// take many seconds in all.
fn check_replacing(port: net.Port) {
  var front = connect(port), burst = ""
  for i in 0..max_boxes - 1 { burst.add(ask("{i}", 1, "2nd 1st")) }

  // This has more cells to fill than they have, so they're scanning by the time that it's answered.
  front.socket.add(burst + ask("quick", 1, "x".repeat(20)))
  if front.reply().box != "quick" { panic("a quick search waited for a slow one") }

  for i in 1..max_boxes - 1 { front.socket.add(ask("{i}", 2, "x")) }
  for _ in 0..max_boxes - 1 {
    reply = front.reply()
    if reply.number != (if reply.box == "0" { 1 } else { 2 }) { panic("a replaced search went on") }
  }
}

// Each has 128 words. A node for each letter of each of their tails would take over a gigabyte.
fn longest_phrases(edit rng: random.Rng) -> List<Text> {
  List.filled_by(
    5000,
    _ => List.filled_by(128, _ => random_word(edit rng, 1, latin)).join(" ") + ".",
  )
}

fn main() {
  var rng = random.new(4)
  short = short_phrases(edit rng)
  with_server(short, "4G", any_word: true, port => {
    wanted = short[..1000].filter(phrase => phrase.count(" ") > 1)
    check_typing(port, wanted, backward)
    check_typing(port, wanted, phrase => phrase[4..])
    check_replacing(port)
  })

  longest = longest_phrases(edit rng)
  with_server(longest, "600M", any_word: true, port => {
    check_typing(port, longest[..2], backward)
    check_typing(port, longest[..2], phrase => "0" + phrase[3..])
  })
}
