// Finds which of a phrase's letters were typed.
import ./alignments { Mistakes }
import ./letters

// A run of marked letters, from `start` up to but not including `end`.
pub data Run { start: Size, end: Size }

// Whether these are rising positions in `key`, from `start` on, and each has a letter that was
// typed.
pub spec fn are_typed(marked: [Size], typed: [Char], key: [Char], start: Int) -> Bool {
  (every at in marked { start <= at < key.size and typed.has(key[at]) })
    and every i in 1..marked.size { marked[i - 1] < marked[i] }
}

// Whether the marks are typed letters, and each mistake leaves out at most one of those.
pub spec fn is_marking(
  marked: [Size],
  typed: [Char],
  key: [Char],
  start: Int,
  mistakes: Int,
) -> Bool {
  are_typed(marked, typed, key, start) and typed.size - mistakes <= marked.size <= typed.size
}

// Returns the positions in `key` of the typed letters, in rising order, or none if no prefix of it
// is within that many mistakes. Swapped letters count as typed. Where a mistake can be explained in
// several ways, this takes the one that leads to the most marks.
pub fn positions(typed: [Char], key: [Char], mistakes: Mistakes) -> List<Size>? {
  claim if result is some(marked) { is_marking(marked, typed, key, 0, mistakes) }
  claim if typed.is_prefix_of(key) {
    result is some(marked) and marked == range_list(0, typed.size)
  }

  positions_from(typed, key, 0, mistakes)
}

// `typed` is what remains to be matched against the key's letters from `start` on.
fn positions_from(typed: [Char], key: [Char], start: Size, mistakes: Mistakes) -> List<Size>? {
  decreases (mistakes, 0)
  claim if result is some(marked) { is_marking(marked, typed, key, start, mistakes) }
  claim if start == 0 and typed.is_prefix_of(key) {
    result is some(marked) and marked == range_list(0, typed.size)
  }

  same = letters.shared_prefix_size(typed, key[start..])
  marked = List.filled_by(same, i => Size(start + i))
  if same == typed.size { return marked }
  if mistakes == 0 { return none }

  // allow(deep-input): each level uses up one of at most two mistakes
  marked + try past_mistake(typed[same..], key, start + same, mistakes - 1)
}

// Tries each kind of mistake for the first letter of `typed`. `mistakes` more may follow it.
fn past_mistake(typed: [Char], key: [Char], at: Size, mistakes: Mistakes) -> List<Size>? {
  decreases (mistakes, 1)
  claim if result is some(marked) { is_marking(marked, typed, key, at, mistakes + 1) }

  extra = positions_from(typed[1..], key, at, mistakes)
  if at == key.size { return extra }

  wrong = positions_from(typed[1..], key, at + 1, mistakes)
  missing = positions_from(typed, key, at + 1, mistakes)
  best = longer(longer(wrong, extra), missing)

  is_swap = typed.size > 1 and at + 1 < key.size and typed[0] == key[at + 1] and typed[1] == key[at]
  if not is_swap { return best }
  after_swap = positions_from(typed[2..], key, at + 2, mistakes) else return best
  longer([at, at + 1] + after_swap, best)
}

// A tie goes to the first.
fn longer(take first: List<Size>?, take second: List<Size>?) -> List<Size>? {
  if (first?.size else -1) >= (second?.size else -1) { first } else { second }
}

pub spec fn covers(runs: [Run], at: Int) -> Bool {
  any run in runs { run.start <= at < run.end }
}

// Joins the positions that are next to each other.
pub fn runs(positions: [Size]) -> List<Run> {
  claim every at: Size { covers(result, at) == positions.has(at) }

  var joined = List<Run>()
  for at in positions {
    invariant every run in joined { run.start < run.end }

    if edit joined.last() is some(run) and run.end == at {
      run.end += 1
    } else {
      joined.push(Run { start: at, end: at + 1 })
    }
  }

  joined
}
