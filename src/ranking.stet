// Which phrases a text should get, and in what order. search.stet is proved to find just these.
import ./accents { Accents, plain_of, seen }
import ./alignments { Mistakes }
import ./phrases { Rank }
import ./scattering { is_scattered }
import ./spelling { is_within }
import ./tails { is_inside }

pub const max_matches = 5

// The ways in which a phrase can match, the best first.
pub type Way = start | inside | scattered

// A match is exact if it keeps the accents. Any other is corrected, even if it has no mistakes.
pub data Match { rank: Rank, accents: Accents, mistakes: Mistakes, way: Way }

// The phrases' letters, and whether the server has --any-word.
pub spec data Scope { keys: List<List<Char>>, any_word: Bool }

pub spec fn Scope.plain(self) -> Scope {
  Scope { keys: @keys.map(key => plain_of(key)), any_word: @any_word }
}

pub spec fn Scope.seen(self, accents: Accents) -> Scope {
  if accents is :kept { self } else { @plain() }
}

// A short text gets fewer, or it would match nearly everything.
pub spec fn allowance(typed: [Char]) -> Int {
  if typed.size >= 6 { 2 } else if typed.size >= 3 { 1 } else { 0 }
}

// Whether the phrase matches in that way, letter for letter, with at most that many mistakes.
pub spec fn Scope.has(self, typed: [Char], rank: Rank, mistakes: Mistakes, way: Way) -> Bool {
  rank < @keys.size and match way {
    :start => is_within(typed, @keys[rank], mistakes)
    :inside => @any_word and is_inside(typed, @keys[rank], mistakes)
    :scattered => @any_word and mistakes == 0 and is_scattered(typed, @keys[rank])
  }
}

// Mistakes are only counted once the accents are gone.
pub spec fn Scope.finds(self, typed: [Char], found: Match) -> Bool {
  (found.accents is :ignored or found.mistakes == 0)
    and @seen(found.accents).has(seen(typed, found.accents), found.rank, found.mistakes, found.way)
}

// Whether enough of the phrases before `end` match like that to fill a list.
pub spec fn Scope.fills_list(self, typed: [Char], mistakes: Mistakes, way: Way, end: Rank) -> Bool {
  any ranks: List<Rank> {
    ranks.size == max_matches
      and ranks.all_distinct(rank => rank)
      and every rank in ranks { rank < end and @has(typed, rank, mistakes, way) }
  }
}

// A lower grade is better. Exact matches come first, then fewer mistakes, and then a better way.
pub spec fn grade_of(accents: Accents, mistakes: Int, way: Way) -> Int {
  3 * (Int(accents) + mistakes) + Int(way)
}

pub spec fn Match.grade(self) -> Int { grade_of(@accents, @mistakes, @way) }

// Whether this is the phrase's best match.
pub spec fn is_match(scope: Scope, typed: [Char], found: Match) -> Bool {
  scope.finds(typed, found) and every other: Match {
    if other.rank == found.rank and other.grade() < found.grade() { not scope.finds(typed, other) }
  }
}

// A better grade comes first, and then a better rank.
pub spec fn Match.is_before(self, grade: Int, rank: Int) -> Bool {
  @grade() < grade or (@grade() == grade and @rank < rank)
}

pub spec fn Match.beats(self, other: Match) -> Bool { @is_before(other.grade(), other.rank) }

// Whether `list` has the best of the matches that come before that grade and that rank.
pub spec fn is_best_before(
  scope: Scope,
  typed: [Char],
  list: [Match],
  grade: Int,
  rank: Int,
) -> Bool {
  list.size <= max_matches
    and (every found in list {
      is_match(scope, typed, found) and found.is_before(grade, rank)
    })
    and (every j in 0..list.size {
      every i in 0..j { list[i].beats(list[j]) }
    })
    and every other: Match {
      if is_match(scope, typed, other) and other.is_before(grade, rank) and not list.has(other) {
        list.size == max_matches and list[max_matches - 1].beats(other)
      }
    }
}

// Whether `list` has the best of all the matches that are within the allowance.
pub spec fn is_best(scope: Scope, typed: [Char], list: [Match]) -> Bool {
  is_best_before(scope, typed, list, grade_of(:ignored, allowance(typed) + 1, :start), 0)
}

// A list that has room already has each phrase that matches before that grade and that rank.
pub proof fn has_earlier(
  scope: Scope,
  typed: [Char],
  list: [Match],
  grade: Int,
  rank: Int,
  earlier: Match,
) {
  require is_best_before(scope, typed, list, grade, rank), list.size < max_matches
  decreases earlier.grade()
  claim if scope.finds(typed, earlier) and earlier.is_before(grade, rank) {
    any found in list { found.rank == earlier.rank }
  }

  prove every better: Match {
    if better.rank == earlier.rank
        and better.grade() < earlier.grade()
        and scope.finds(typed, better)
        and earlier.is_before(grade, rank) {
      any found in list { found.rank == earlier.rank }
    }
  } by {
    has_earlier(scope, typed, list, grade, rank, better)
  }
}

// So it can't have passed enough matches to fill it.
pub proof fn has_passed_few(
  scope: Scope,
  typed: [Char],
  list: [Match],
  accents: Accents,
  mistakes: Mistakes,
  way: Way,
  from: Rank,
) {
  spec grade = grade_of(accents, mistakes, way)

  require is_best_before(scope, typed, list, grade, from), list.size < max_matches
  require accents is :ignored or mistakes == 0

  claim not scope.seen(accents).fills_list(seen(typed, accents), mistakes, way, from)

  spec shown = list.map(found => found.rank)
  prove every rank: Rank {
    if rank < from and scope.finds(typed, Match { rank, accents, mistakes, way }) {
      shown.has(rank)
    }
  } by {
    has_earlier(scope, typed, list, grade, from, Match { rank, accents, mistakes, way })
  }

  prove every ranks: List<Rank> {
    if ranks.all_distinct(rank => rank) and every rank in ranks { shown.has(rank) } {
      ranks.size < max_matches
    }
  }
}

// With no accent in the list or the text, there's no match that only needs its accents corrected.
pub proof fn no_accents_to_correct(scope: Scope, typed: [Char], list: [Match]) {
  require scope.plain() == scope, plain_of(typed) == typed
  require is_best_before(scope, typed, list, grade_of(:ignored, 0, :start), 0)
  claim is_best_before(scope, typed, list, grade_of(:ignored, 1, :start), 0)

  prove every found: Match {
    if found.accents is :ignored and found.mistakes == 0 and scope.finds(typed, found) {
      scope.finds(typed, Match { ..found, accents: :kept }) and not is_match(scope, typed, found)
    }
  }
}

// A text has only one best list, so a search that reuses work gives that of a fresh one.
pub proof fn best_is_unique(scope: Scope, typed: [Char], a: [Match], b: [Match]) {
  require is_best(scope, typed, a), is_best(scope, typed, b)
  claim a == b

  same_start(scope, typed, a, b, max_matches)
}

proof fn same_start(scope: Scope, typed: [Char], a: [Match], b: [Match], count: Int) {
  require is_best(scope, typed, a), is_best(scope, typed, b), count >= 0
  decreases count
  claim every i in 0..count { a.get(i) == b.get(i) }

  if count > 0 { same_start(scope, typed, a, b, count - 1) }
}

// If a list shows a phrase that doesn't start with exactly what was typed, then every phrase that
// does is above it.
pub proof fn exact_comes_first(scope: Scope, typed: [Char], list: [Match], at: Int, exact: Rank) {
  require is_best(scope, typed, list),
    0 <= at < list.size,
    exact < scope.keys.size,
    typed.size <= Int.max_value()
  require typed.is_prefix_of(scope.keys[exact]), not typed.is_prefix_of(scope.keys[list[at].rank])
  claim any above in list[..at] { above.rank == exact }

  spelling.no_mistakes_is_a_prefix(typed, scope.keys[exact])
  prove is_match(scope, typed, Match { rank: exact, accents: :kept, mistakes: 0, way: :start })
}

// With --any-word, if a list shows a corrected phrase, every phrase that has all the typed words is
// above it.
pub proof fn all_words_come_first(scope: Scope, typed: [Char], list: [Match], at: Int, rank: Rank) {
  require scope.any_word, is_best(scope, typed, list), 0 <= at < list.size
  require list[at].mistakes > 0 or list[at].accents is :ignored
  require rank < scope.keys.size, is_scattered(typed, scope.keys[rank])
  claim any above in list[..at] { above.rank == rank }

  prove is_match(scope, typed, Match { rank, accents: :kept, mistakes: 0, way: :start })
    or is_match(scope, typed, Match { rank, accents: :kept, mistakes: 0, way: :inside })
    or is_match(scope, typed, Match { rank, accents: :kept, mistakes: 0, way: :scattered })
}

// A phrase that starts with exactly what was typed has the same place with --any-word as without.
pub proof fn exact_keeps_its_place(
  keys: [List<Char>],
  typed: [Char],
  without: [Match],
  with_option: [Match],
  at: Int,
) {
  require is_best(Scope { keys, any_word: false }, typed, without)
  require is_best(Scope { keys, any_word: true }, typed, with_option)
  require 0 <= at < without.size,
    typed.size <= Int.max_value(),
    typed.is_prefix_of(keys[without[at].rank])
  claim with_option.get(at) == without[at]

  spelling.no_mistakes_is_a_prefix(typed, keys[without[at].rank])
  prove Scope { keys, any_word: false }.finds(typed, Match {
    rank: without[at].rank,
    accents: :kept,
    mistakes: 0,
    way: :start,
  })

  same_exact_start(keys, typed, without, with_option, at)
}

proof fn same_exact_start(keys: [List<Char>], typed: [Char], a: [Match], b: [Match], at: Int) {
  spec from_start = Scope { keys, any_word: false }
  spec from_any_word = Scope { keys, any_word: true }

  require is_best(from_start, typed, a), is_best(from_any_word, typed, b)
  require 0 <= at < a.size, a[at].grade() == 0
  decreases at

  claim every i in 0..=at { b.get(i) == a[i] }

  if at > 0 { same_exact_start(keys, typed, a, b, at - 1) }

  prove at < b.size and not a[at].beats(b[at])
}

pub proof fn no_phrase_is_shown_twice(scope: Scope, typed: [Char], list: [Match]) {
  require is_best(scope, typed, list)
  claim every j in 0..list.size {
    every i in 0..j { list[i].rank != list[j].rank }
  }
}
