// The phrases and their index, which every connection reads and none changes.
import ./letters
import ./marks
import ./protocol { Suggestion }
import ./ranking { Match }
import ./trie { Trie }

pub type Catalog { phrases: List<Text>, pub readonly trie: Frozen<Trie> }
  // A rank means the same phrase in both.
  claim @trie.keys == @phrases.map(phrase => letters.folded(phrase))

// `phrases` is in order of rank.
pub fn Catalog.new(take phrases: List<Text>) -> Catalog {
  trie = Frozen.of(Trie.new(phrases.map(phrase => letters.folded(phrase))))
  Catalog { phrases, trie }
}

// Spells out a match for `typed`, and marks its letters.
pub fn Catalog.suggestion(self, typed: [Char], found: Match) -> Suggestion {
  phrase = @phrases[found.rank]
  marked = marks.positions(typed, letters.folded(phrase), found.mistakes)
    else panic("the search found that this phrase is within that many mistakes")
  Suggestion {
    phrase,
    mistakes: found.mistakes,
    marks: marks.runs(marked).map(run => (run.start, run.end)),
  }
}
