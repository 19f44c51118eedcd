// Which phrases a text should get, and in what order. search.stet is proved to find just these.
import ./alignments { Mistakes }
import ./phrases { Rank }
import ./spelling { is_within }

pub const max_matches = 5

pub data Match { rank: Rank, mistakes: Mistakes }

// A short text gets fewer, or it would match nearly everything.
pub spec fn allowance(typed: [Char]) -> Int {
  if typed.size >= 6 { 2 } else if typed.size >= 3 { 1 } else { 0 }
}

// Whether the phrase starts with `typed` but for that many mistakes, and no fewer.
pub spec fn is_match(keys: [List<Char>], typed: [Char], found: Match) -> Bool {
  found.rank < keys.size
    and is_within(typed, keys[found.rank], found.mistakes)
    and every fewer in 0..found.mistakes { not is_within(typed, keys[found.rank], fewer) }
}

// Fewer mistakes come first, and then a better rank.
pub spec fn Match.is_before(self, mistakes: Int, rank: Int) -> Bool {
  @mistakes < mistakes or (@mistakes == mistakes and @rank < rank)
}

pub spec fn Match.beats(self, other: Match) -> Bool { @is_before(other.mistakes, other.rank) }

// Whether `list` has the best of the matches that come before that many mistakes and that rank.
pub spec fn is_best_before(
  keys: [List<Char>],
  typed: [Char],
  list: [Match],
  mistakes: Int,
  rank: Int,
) -> Bool {
  list.size <= max_matches
    and (every found in list {
      is_match(keys, typed, found) and found.is_before(mistakes, rank)
    })
    and (every j in 0..list.size {
      every i in 0..j { list[i].beats(list[j]) }
    })
    and every other: Match {
      if is_match(keys, typed, other) and other.is_before(mistakes, rank) and not list.has(other) {
        list.size == max_matches and list[max_matches - 1].beats(other)
      }
    }
}

// Whether `list` has the best of all the matches that are within the allowance.
pub spec fn is_best(keys: [List<Char>], typed: [Char], list: [Match]) -> Bool {
  is_best_before(keys, typed, list, allowance(typed) + 1, 0)
}

// A text has only one best list, so a search that reuses work gives that of a fresh one.
pub proof fn best_is_unique(keys: [List<Char>], typed: [Char], a: [Match], b: [Match]) {
  require is_best(keys, typed, a), is_best(keys, typed, b)
  claim a == b

  same_start(keys, typed, a, b, max_matches)
}

proof fn same_start(keys: [List<Char>], typed: [Char], a: [Match], b: [Match], count: Int) {
  require is_best(keys, typed, a), is_best(keys, typed, b), count >= 0
  decreases count
  claim every i in 0..count { a.get(i) == b.get(i) }

  if count > 0 { same_start(keys, typed, a, b, count - 1) }
}

// If a list shows a phrase that doesn't start with exactly what was typed, then every phrase that
// does is above it.
pub proof fn exact_comes_first(
  keys: [List<Char>],
  typed: [Char],
  list: [Match],
  at: Int,
  exact: Rank,
) {
  require is_best(keys, typed, list),
    0 <= at < list.size,
    exact < keys.size,
    typed.size <= Int.max_value()
  require typed.is_prefix_of(keys[exact]), not typed.is_prefix_of(keys[list[at].rank])
  claim any above in list[..at] { above.rank == exact }

  spelling.no_mistakes_is_a_prefix(typed, keys[exact])
  prove is_match(keys, typed, Match { rank: exact, mistakes: 0 })
}
