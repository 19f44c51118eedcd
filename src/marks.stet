// Finds which of a phrase's letters were typed.

// A run of marked letters, from `start` up to but not including `end`.
pub data Run { start: Size, end: Size }

// Returns the positions in `key` of the typed letters, in rising order, or none if no prefix of it
// is within that many mistakes. Swapped letters count as typed. If the mistakes can be explained in
// several ways, this takes one that marks the most letters.
pub fn positions(typed: [Char], key: [Char], mistakes: Size) -> List<Size>? {
  positions_from(typed, key, 0, mistakes)
}

// `typed` is what remains to be matched against the key's letters from `start` on.
fn positions_from(typed: [Char], key: [Char], start: Size, mistakes: Size) -> List<Size>? {
  var marked = List<Size>(), rest = typed, at = start
  while rest.size > 0 and at < key.size and rest[0] == key[at] {
    marked.push(at)
    rest = rest[1..]
    at += 1
  }

  if rest.is_empty() { return marked }
  if mistakes == 0 { return none }
  marked + try past_mistake(rest, key, at, mistakes - 1)
}

// Tries each kind of mistake for the first letter of `typed`. `mistakes` more may follow it.
fn past_mistake(typed: [Char], key: [Char], at: Size, mistakes: Size) -> List<Size>? {
  extra = positions_from(typed[1..], key, at, mistakes)
  if at == key.size { return extra }

  wrong = positions_from(typed[1..], key, at + 1, mistakes)
  missing = positions_from(typed, key, at + 1, mistakes)
  best = longer(longer(wrong, extra), missing)

  is_swap = typed.size > 1 and at + 1 < key.size and typed[0] == key[at + 1] and typed[1] == key[at]
  if not is_swap { return best }
  after_swap = positions_from(typed[2..], key, at + 2, mistakes) else return best
  longer([at, at + 1] + after_swap, best)
}

// A tie goes to the first.
fn longer(take first: List<Size>?, take second: List<Size>?) -> List<Size>? {
  if (first?.size else -1) >= (second?.size else -1) { first } else { second }
}

// Joins the positions that are next to each other.
pub fn runs(positions: [Size]) -> List<Run> {
  var joined = List<Run>()
  for at in positions {
    if edit joined.last() is some(run) and run.end == at {
      run.end += 1
    } else {
      joined.push(Run { start: at, end: at + 1 })
    }
  }

  joined
}
