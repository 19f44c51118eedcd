// Tries --any-word at real sizes.
import net
import random
import ./support/checks {
  check_replaced_searches_stop, check_typing, max_slow_searches, start_slow_searches,
}
import ./support/front_end { with_server }
import ./support/texts { backward, latin, random_vocabulary, random_word }

// Each phrase has two to four words. The first is "1st" in half of them, and "2nd" in the rest.
fn short_phrases(edit rng: random.Rng) -> List<Text> {
  vocabulary = random_vocabulary(edit rng)
  List.filled_by(1_000_000, i => {
    var phrase = if i % 2 == 0 { "1st" } else { "2nd" }
    for _ in 0..rng.between(1, 3) { phrase += " " + vocabulary[rng.below(vocabulary.size)] }
    phrase
  })
}

// These words are each in half a million phrases, and never together. The searches for them would
// take many seconds in all.
fn check_replacing(port: net.Port) {
  // This has more cells to fill than they have, so they're scanning by the time that it's answered.
  quick_text = "x".repeat(20)
  var front = start_slow_searches(port, max_slow_searches, "2nd 1st", quick_text)
  check_replaced_searches_stop(edit front, max_slow_searches)
}

// Each has 128 words. A node for each letter of each of their tails would take over a gigabyte.
fn longest_phrases(edit rng: random.Rng) -> List<Text> {
  List.filled_by(
    5000,
    _ => List.filled_by(128, _ => random_word(edit rng, 1, latin)).join(" ") + ".",
  )
}

fn main() {
  var rng = random.new(4)
  short = short_phrases(edit rng)
  with_server(short, "4G", any_word: true, port => {
    wanted = short[..1000].filter(phrase => phrase.count(" ") > 1)
    check_typing(port, wanted, mistakes: 0, backward)
    check_typing(port, wanted, mistakes: 0, phrase => phrase[4..])
    check_replacing(port)
  })

  longest = longest_phrases(edit rng)
  with_server(longest, "600M", any_word: true, port => {
    check_typing(port, longest[..2], mistakes: 0, backward)
    check_typing(port, longest[..2], mistakes: 1, phrase => "0" + phrase[3..])
  })
}
