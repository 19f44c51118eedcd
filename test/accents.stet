// Tries a million phrases, of which a third have accents.
import net
import random
import ./support/checks { check_typing }
import ./support/front_end { ask, connect, max_boxes, with_server }
import ./support/texts { backward, random_vocabulary }

// Each phrase has three words. The first is "cafe" in a third of them, "café" in a third, and "bar"
// in the rest.
fn phrases_of(edit rng: random.Rng) -> List<Text> {
  vocabulary = random_vocabulary(edit rng)
  List.filled_by(1_000_000, i => {
    var phrase: Text = ["cafe", "café", "bar"][i % 3]
    for _ in 0..2 { phrase += " " + vocabulary[rng.below(vocabulary.size)] }
    phrase
  })
}

// No phrase has exactly this text, and two thirds of them have it with another accent or none.
// Looking through those for an exact one would take minutes in all.
fn check_wrong_accent(port: net.Port) {
  var front = connect(port)
  start = Clock.monotonic()
  for i in 0..max_boxes { front.socket.add(ask("{i}", 1, "cafè ")) }
  for _ in 0..max_boxes {
    if front.reply().suggestions.count(`"mistakes":0`) != 5 { panic("an accent cost a mistake") }
  }

  if Clock.monotonic() - start > 10s { panic("a wrong accent was slow") }
}

fn main() {
  var rng = random.new(5)
  phrases = phrases_of(edit rng)
  with_server(phrases, "4G", any_word: true, port => {
    wanted = phrases[..600]
    check_typing(port, wanted, mistakes: 0, phrase => phrase.replace("é", "e"))
    check_typing(port, wanted, mistakes: 0, phrase => phrase.replace("é", "è").replace("o", "ø"))
    check_typing(
      port,
      wanted,
      mistakes: 0,
      phrase => phrase[phrase.find_or_end(' ') + 1..].replace("a", "ã"),
    )
    check_typing(port, wanted, mistakes: 0, phrase => backward(phrase.replace("é", "e")))
    check_wrong_accent(port)
  })
}
