// The phrases and their index, which every connection reads and none changes.
import ./accents { seen }
import ./index { Index }
import ./letters
import ./marking { is_marking }
import ./marks
import ./protocol { Suggestion }
import ./ranking { Match, is_match }
import ./scattering
import ./spans { are_spans_of }

pub type Catalog { pub readonly phrases: List<Text>, pub readonly index: Index }
  // A rank means the same phrase in both.
  claim @index.scope().keys == @phrases.map(phrase => letters.of(phrase))

spec fn are_marks_of(found: Match, marked: [Size], typed: [Char], key: [Char]) -> Bool {
  match found.way {
    :start => is_marking(marked, typed, key, 0, found.mistakes)
    :inside => marks.is_inside_marking(marked, typed, key, found.mistakes)
    :scattered => scattering.is_scattered_marking(marked, typed, key)
  }
}

// Whether the suggestion has the match's phrase and mistakes, and marks that phrase for that text.
pub spec fn Catalog.shows(self, suggestion: Suggestion, typed: [Char], found: Match) -> Bool {
  keys = @index.scope().keys
  @phrases.get(found.rank) == suggestion.phrase
    and suggestion.mistakes == found.mistakes
    and found.rank < keys.size
    and any marked_letters: List<Size> {
      are_marks_of(
        found,
        marked_letters,
        seen(typed, found.accents),
        seen(keys[found.rank], found.accents),
      )
        and are_spans_of(
          suggestion.marks,
          letters.code_points_of(suggestion.phrase, keys[found.rank], marked_letters),
        )
    }
}

// `phrases` is in order of rank.
pub fn Catalog.new(take phrases: List<Text>, any_word: Bool) -> Catalog {
  claim result.phrases == old phrases and result.index.scope().any_word == any_word

  index = Index.new(phrases.map(phrase => letters.of(phrase)), any_word)
  Catalog { phrases, index }
}

// Spells out a match for `typed`, and marks the code points that its typed letters come from.
pub fn Catalog.suggestion(self, typed: [Char], found: Match) -> Suggestion {
  proved require is_match(@index.scope(), typed, found)
  claim @shows(result, typed, found)
  claim never panics except ["deep recursion"]

  phrase = @phrases[found.rank]
  key = letters.of(phrase)
  marked_letters = mark_letters(found, typed, key)
    else panic("the search found that this phrase matches in that way")
  marked_code_points = letters.code_points_of(phrase, key, marked_letters)
  Suggestion { phrase, mistakes: found.mistakes, marks: spans.of(marked_code_points) }
}

// Returns the positions of the key's letters that were typed. The text and the key both come with
// their accents, and lose them here if the match ignored them.
fn mark_letters(found: Match, typed: [Char], key: [Char]) -> List<Size>? {
  compared_text = accents.compared(typed, found.accents)
  compared_key = accents.compared(key, found.accents)
  match found.way {
    :start => marks.positions(compared_text, compared_key, found.mistakes)
    :inside => marks.inside_positions(compared_text, compared_key, found.mistakes)
    :scattered => scattering.positions(compared_text, compared_key)
  }
}
