// Finds which of a phrase's letters were typed.
import ./alignments { Mistakes }
import ./letters
import ./marking { is_marking, rise_within }
import ./readings { fits }
import ./spelling { is_within }
import ./tails { is_inside, is_inside_at }
import ./words { is_word_start }

// Returns the positions in `key` of the typed letters, in rising order, or none if no prefix of its
// letters from `start` on is within that many mistakes. Swapped letters count as typed. Where a
// mistake can be explained in several ways, this takes the one that leads to the most marks.
pub fn positions(typed: [Char], key: [Char], mistakes: Mistakes, start: Size = 0) -> List<Size>? {
  require start <= key.size
  claim if result is some(marked) {
    is_marking(marked, typed, key, start, mistakes) and rise_within(marked, key)
  }

  claim if is_within(typed, key[start..], mistakes) { result is not none }
  claim if typed.is_prefix_of(key[start..]) {
    result is some(marked) and marked == range_list(start, start + typed.size)
  }

  prove if is_within(typed, key[start..], mistakes) { fits(typed, key, start, mistakes) } by {
    readings.every_match_fits(typed, key[start..], mistakes)
    readings.in_whole_key(typed, key, start, 0, mistakes)
  }

  marked = try positions_from(typed, key, start, mistakes)
  proof marking.marks_are_typed(marked, typed, key, start, mistakes, ' ')
  marked
}

// Whether these are marks for the text from one of the key's later words, and it doesn't match from
// an earlier one.
pub spec fn is_inside_marking(marked: [Size], typed: [Char], key: [Char], mistakes: Int) -> Bool {
  any start in 1..key.size {
    is_word_start(key, start)
      and is_marking(marked, typed, key, start, mistakes)
      and every earlier in 0..start { not is_inside_at(typed, key, earlier, mistakes) }
  }
}

// The same as `positions`, from the earliest of the key's later words that the text matches.
pub fn inside_positions(typed: [Char], key: [Char], mistakes: Mistakes) -> List<Size>? {
  claim if result is some(marked) {
    is_inside_marking(marked, typed, key, mistakes) and rise_within(marked, key)
  }

  claim if is_inside(typed, key, mistakes) { result is not none }

  for start in 1..key.size {
    if words.starts_at(key, start) and positions(typed, key, mistakes, start) is some(marked) {
      return marked
    }
  }

  none
}

// `typed` is what remains to be matched against the key's letters from `start` on.
fn positions_from(typed: [Char], key: [Char], start: Size, mistakes: Mistakes) -> List<Size>? {
  require start <= key.size
  decreases (mistakes, 0)
  claim if result is some(marked) { is_marking(marked, typed, key, start, mistakes) }
  claim if fits(typed, key, start, mistakes) { result is not none }
  claim if typed.is_prefix_of(key[start..]) {
    result is some(marked) and marked == range_list(start, start + typed.size)
  }

  same = letters.shared_prefix_size(typed, key[start..])
  proof readings.past_right_letters(typed, key, start, same, mistakes)
  var marked = List.filled_by(same, i => Size(start + i))
  if same < typed.size {
    if mistakes == 0 { return none }

    // allow(deep-input): each level uses up one of at most two mistakes
    marked.append(try past_mistake(typed[same..], key, start + same, mistakes - 1))
  }

  proof marking.after_right_letters(marked, typed, key, start, same, mistakes)
  marked
}

// Tries each kind of mistake for the first letter of `typed`. `mistakes` more may follow it.
fn past_mistake(typed: [Char], key: [Char], at: Size, mistakes: Mistakes) -> List<Size>? {
  require typed.size > 0, at <= key.size
  decreases (mistakes, 1)
  claim if result is some(marked) { is_marking(marked, typed, key, at, mistakes + 1) }
  claim if fits(typed, key, at, mistakes + 1) and key.get(at) != typed[0] { result is not none }

  extra = positions_from(typed[1..], key, at, mistakes)
  if at == key.size { return extra }

  wrong = positions_from(typed[1..], key, at + 1, mistakes)
  missing = positions_from(typed, key, at + 1, mistakes)
  best = longer(longer(wrong, extra), missing)

  is_swap = typed.size > 1 and at + 1 < key.size and typed[0] == key[at + 1] and typed[1] == key[at]
  if not is_swap { return best }
  after_swap = positions_from(typed[2..], key, at + 2, mistakes) else return best
  longer([at, at + 1] + after_swap, best)
}

// A tie goes to the first.
fn longer(take first: List<Size>?, take second: List<Size>?) -> List<Size>? {
  if (first?.size else -1) >= (second?.size else -1) { first } else { second }
}
