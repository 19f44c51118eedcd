// The phrases and their index, which every connection reads and none changes.
import ./accents { seen }
import ./index { Index }
import ./letters
import ./marking { is_marking }
import ./marks
import ./protocol { Suggestion }
import ./ranking { Match, is_match }
import ./scattering
import ./spans { are_spans_of }

pub type Catalog { pub readonly phrases: List<Text>, pub readonly index: Index }
  // A rank means the same phrase in both.
  claim @index.scope().keys == @phrases.map(phrase => letters.of(phrase))

spec fn are_marks_of(found: Match, marked: [Size], typed: [Char], key: [Char]) -> Bool {
  match found.way {
    :start => is_marking(marked, typed, key, 0, found.mistakes)
    :inside => marks.is_inside_marking(marked, typed, key, found.mistakes)
    :scattered => scattering.is_scattered_marking(marked, typed, key)
  }
}

// Whether the suggestion has the match's phrase and mistakes, and marks that phrase for that text.
pub spec fn Catalog.shows(self, suggestion: Suggestion, typed: [Char], found: Match) -> Bool {
  @phrases.get(found.rank) == suggestion.phrase
    and suggestion.mistakes == found.mistakes
    and found.rank < @index.scope().keys.size
    and any marked: List<Size> {
      are_marks_of(
        found,
        marked,
        seen(typed, found.accents),
        seen(@index.scope().keys[found.rank], found.accents),
      )
        and are_spans_of(
          suggestion.marks,
          letters.sources(suggestion.phrase, @index.scope().keys[found.rank], marked),
        )
    }
}

// `phrases` is in order of rank.
pub fn Catalog.new(take phrases: List<Text>, any_word: Bool = false) -> Catalog {
  claim result.phrases == old phrases and result.index.scope().any_word == any_word

  index = Index.new(phrases.map(phrase => letters.of(phrase)), any_word)
  Catalog { phrases, index }
}

// Spells out a match for `typed`, and marks the characters that its typed letters come from.
pub fn Catalog.suggestion(self, typed: [Char], found: Match) -> Suggestion {
  proved require is_match(@index.scope(), typed, found)
  claim @shows(result, typed, found)
  claim never panics except ["deep recursion"]

  phrase = @phrases[found.rank]
  text = accents.compared(typed, found.accents)
  own_letters = letters.of(phrase)
  key = accents.compared(own_letters, found.accents)
  positions = match found.way {
    :start => marks.positions(text, key, found.mistakes)
    :inside => marks.inside_positions(text, key, found.mistakes)
    :scattered => scattering.positions(text, key)
  }

  marked = positions else panic("the search found that this phrase matches in that way")
  characters = letters.sources(phrase, own_letters, marked)
  Suggestion { phrase, mistakes: found.mistakes, marks: spans.of(characters) }
}
