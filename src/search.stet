// Finds the best phrases for a typed text, in small steps, so that it can be put aside at any time.
//
// It takes the exact matches first, in each way, then those with one mistake, and so on. It stops
// as soon as it has enough, so it never looks for matches that wouldn't be shown.
import ./alignments { Mistakes }
import ./finder { Finder }
import ./index { Index }
import ./phrases { Rank, no_phrase }
import ./ranking {
  Match, Scope, Way, allowance, grade_of, is_best, is_best_before, is_match, max_matches,
}

table allowed_mistakes(typed_letters: Size) -> Mistakes {
  0..=2 => 0
  3..=5 => 1
  else  => 2
}

pub type Search {
  finder: Finder,
  mistakes: Size = 0,  // The matches of a better grade than these two have been taken already.
  way: Way = :start,
  taken: List<Match> = [],
}
  claim @mistakes <= allowance(@finder.typed())
    or (@mistakes == allowance(@finder.typed()) + 1 and @way is :start)
  claim @way is :start or @finder.scope().any_word
  claim @way is not :scattered or @mistakes == 0
  claim is_best_before(@finder.scope(), @finder.typed(), @taken, grade_of(@mistakes, @way), 0)

pub fn Search.new(index: Index, take typed: List<Char>) -> Search {
  claim result.scope() == index.scope() and result.typed() == old typed
  claim result.saved_size() == 0

  Search { finder: Finder.new(index.exact, typed) }
}

// Drops the search for the old text, finished or not, and keeps the work that the new one can use.
pub fn Search.retype(edit self, take typed: List<Char>) {
  claim @scope() == (old self).scope() and @typed() == old typed and not @is_done()
  claim @saved_size() <= (old self).saved_size()

  @finder.retype(typed)
  (@mistakes, @way) = (0, :start)
  @taken.clear()
}

pub spec fn Search.scope(self) -> Scope { @finder.scope() }

pub fn Search.typed(self) -> [Char] { @finder.typed() }

// The size of the work that it has saved, in spots.
pub fn Search.saved_size(self) -> Int { @finder.saved_size }

pub fn Search.is_done(self) -> Bool {
  @taken.size == max_matches or @mistakes > allowed_mistakes(@typed().size)
}

pub fn Search.matches(self) -> [Match] {
  require @is_done()
  claim is_best(@scope(), @typed(), result)

  @taken
}

// The most steps that the search may yet take: one for each missing cell and unscanned phrase, and
// one to rank each grade.
pub spec fn Search.steps_left(self) -> Int {
  claim result >= 0 and (@scope().any_word or result <= 3 * (@typed().size + 2))

  if not @scope().any_word { return @finder.missing_cells() + 3 - @mistakes }

  // A scan may forget every cell, so until it's over they're all still to come.
  cells = if @way is :scattered { 0 } else { @finder.missing_cells() }
  repeats = if @mistakes == 0 { 6 * (@typed().size + 1) } else { 0 }
  cells + repeats + @finder.unscanned() + grade_of(3, :start) - grade_of(@mistakes, @way)
}

pub fn Search.is_scanning(self) -> Bool { @way is :scattered and not @finder.is_ready(0, @way) }

// Takes one step, and forgets what it can until its saved work fits in `room`. It only keeps more
// than that if it isn't done, and would otherwise lose its place.
pub fn Search.step_within(edit self, room: Size) {
  require not @is_done()
  claim @scope() == (old self).scope() and @typed() == (old self).typed()
  claim if @is_done() { @saved_size() <= room } else { @steps_left() < (old self).steps_left() }
  claim if (old self).is_scanning() and @is_scanning() { @saved_size() <= room }

  was_scanning = @is_scanning()
  @step()
  @finder.forget_passed(room)

  // A long scan uses no cells, and keeping them would make the other boxes wait for all of it.
  can_forget = @is_done() or (was_scanning and @is_scanning())
  if can_forget and @saved_size() > room { @finder.forget_all() }
}

pub fn Search.step(edit self) {
  require not @is_done()
  claim @scope() == (old self).scope() and @typed() == (old self).typed()
  claim @steps_left() < (old self).steps_left()

  if not @finder.is_ready(@mistakes, @way) { return @finder.advance(@mistakes, @way) }
  add_matches(edit @taken, @finder, @mistakes, @way)
  if @way is :start and @finder.is_any_word() {
    @way = :inside
  } else if @way is :inside and @mistakes == 0 {
    @way = :scattered
  } else {
    (@mistakes, @way) = (@mistakes + 1, :start)
  }
}

// Adds the most popular phrases whose best match is of that grade, while there's room.
fn add_matches(edit taken: List<Match>, finder: Finder, mistakes: Mistakes, way: Way) {
  spec scope = finder.scope()
  spec typed = finder.typed()
  spec grade = grade_of(mistakes, way)
  proved require finder.is_ready(mistakes, way) and (way is not :scattered or mistakes == 0)
  proved require is_best_before(scope, typed, taken, grade, 0)
  claim is_best_before(scope, typed, taken, grade + 1, 0)

  var from: Rank = 0
  while taken.size < max_matches {
    invariant is_best_before(scope, typed, taken, grade, from)
    decreases no_phrase - from

    proof ranking.has_passed_few(scope, typed, taken, mistakes, way, from)
    rank = finder.best_from(mistakes, way, from)
    if rank == no_phrase { return }

    // A phrase that's been taken has a better match.
    is_new = not taken.any(found => found.rank == rank)
    prove every better: Match {
      if better.rank == rank and better.grade() < grade and scope.finds(typed, better) {
        not is_new
      }
    } by {
      ranking.has_earlier(scope, typed, taken, grade, from, better)
    }

    if is_new { taken.push(Match { rank, mistakes, way }) }
    from = rank + 1
  }
}
