// Finds the best phrases for a typed text, in small steps, so that it can be put aside at any time.
//
// It takes the exact matches first, in each way, then those that only need their accents corrected,
// then those with one mistake, and so on. It stops as soon as it has enough, so it never looks for
// matches that wouldn't be shown.
import ./accents { Accents }
import ./alignments { Mistakes }
import ./finders { Finders }
import ./index { Index }
import ./phrases { Rank, no_phrase }
import ./ranking {
  Match, Scope, Way, allowance, grade_of, is_best, is_best_before, is_match, max_matches,
}

table allowed_mistakes(typed_letters: Size) -> Mistakes {
  0..=2 => 0
  3..=5 => 1
  else  => 2
}

pub type Search {
  finders: Finders,
  accents: Accents = :kept,  // The matches of a better grade than these three have been taken.
  mistakes: Size = 0,
  way: Way = :start,
  taken: List<Match> = [],
}
  claim @mistakes <= allowance(@finders.typed())
    or (@mistakes == allowance(@finders.typed()) + 1 and @way is :start)
  claim @way is :start or @finders.scope().any_word
  claim @mistakes == 0 or (@accents is :ignored and @way is not :scattered)
  claim @mistakes > 0 or @accents is :kept or @finders.has_accents()
  claim is_best_before(
    @finders.scope(),
    @finders.typed(),
    @taken,
    grade_of(@accents, @mistakes, @way),
    0,
  )

pub fn Search.new(index: Index, take typed: List<Char>) -> Search {
  claim result.scope() == index.scope() and result.typed() == old typed
  claim result.saved_size() == 0

  Search { finders: Finders.new(index, typed) }
}

// Drops the search for the old text, finished or not, and keeps the work that the new one can use.
pub fn Search.retype(edit self, take typed: List<Char>) {
  claim @scope() == (old self).scope() and @typed() == old typed and not @is_done()
  claim @saved_size() <= (old self).saved_size()

  @finders.retype(typed)
  (@accents, @mistakes, @way) = (:kept, 0, :start)
  @taken.clear()
}

pub spec fn Search.scope(self) -> Scope { @finders.scope() }

pub fn Search.typed(self) -> [Char] { @finders.typed() }

// The size of the work that it has saved, in spots.
pub fn Search.saved_size(self) -> Int { @finders.saved_size }

pub fn Search.is_done(self) -> Bool {
  @taken.size == max_matches or @mistakes > allowed_mistakes(@typed().size)
}

pub fn Search.matches(self) -> [Match] {
  require @is_done()
  claim is_best(@scope(), @typed(), result)

  @taken
}

// The most steps that the search may yet take: one for each missing cell and unscanned phrase, and
// one to rank each grade.
pub spec fn Search.steps_left(self) -> Int {
  claim result >= 0
  claim @scope().any_word
    or result <= (if @finders.has_accents() { 6 } else { 3 }) * (@typed().size + 2)

  // The passes that allow no mistakes and aren't over. With --any-word, each ends in a scan.
  passes = if @mistakes > 0 {
    0
  } else if @accents is :kept and @finders.has_accents() {
    2
  } else {
    1
  }

  if not @scope().any_word {
    return @finders.missing_cells() + passes + min(3 - @mistakes, 2)
  }

  // A scan may forget every cell, so until it's over they're all still to come.
  cells = if @way is :scattered { 0 } else { @finders.missing_cells() }
  repeats = passes * 12 * (@typed().size + 1)
  cells
    + repeats
    + @finders.unscanned()
    + grade_of(:ignored, 3, :start)
    - grade_of(@accents, @mistakes, @way)
}

pub fn Search.is_scanning(self) -> Bool {
  @way is :scattered and not @finders.get(@accents).is_ready(0, @way)
}

// Takes one step, and forgets what it can until its saved work fits in `room`. It only keeps more
// than that if it isn't done, and would otherwise lose its place.
pub fn Search.step_within(edit self, room: Size) {
  require not @is_done()
  claim @scope() == (old self).scope() and @typed() == (old self).typed()
  claim if @is_done() { @saved_size() <= room } else { @steps_left() < (old self).steps_left() }
  claim if (old self).is_scanning() and @is_scanning() { @saved_size() <= room }

  was_scanning = @is_scanning()
  @step()
  @finders.forget_passed(room)

  // A long scan uses no cells, and keeping them would make the other boxes wait for all of it.
  can_forget = @is_done() or (was_scanning and @is_scanning())
  if can_forget and @saved_size() > room { @finders.forget_all() }
}

pub fn Search.step(edit self) {
  require not @is_done()
  claim @scope() == (old self).scope() and @typed() == (old self).typed()
  claim @steps_left() < (old self).steps_left()

  if not @finders.get(@accents).is_ready(@mistakes, @way) {
    return @finders.advance(@accents, @mistakes, @way)
  }

  add_matches(edit @taken, @finders, @accents, @mistakes, @way)
  if @way is :start and @finders.get(@accents).is_any_word() {
    @way = :inside
  } else if @way is :inside and @mistakes == 0 {
    @way = :scattered
  } else if @accents is :kept and @finders.has_accents() {
    (@accents, @way) = (:ignored, :start)
  } else {
    proof if @accents is :kept {
      ranking.no_accents_to_correct(@finders.scope(), @finders.typed(), @taken)
    }

    (@accents, @mistakes, @way) = (:ignored, @mistakes + 1, :start)
  }
}

// Adds the most popular phrases whose best match is of that grade, while there's room.
fn add_matches(
  edit taken: List<Match>,
  finders: Finders,
  accents: Accents,
  mistakes: Mistakes,
  way: Way,
) {
  spec scope = finders.scope()
  spec typed = finders.typed()
  spec grade = grade_of(accents, mistakes, way)
  proved require finders.get(accents).is_ready(mistakes, way)
  proved require mistakes == 0 or (accents is :ignored and way is not :scattered)
  proved require is_best_before(scope, typed, taken, grade, 0)
  claim is_best_before(scope, typed, taken, grade + 1, 0)

  var from: Rank = 0
  while taken.size < max_matches {
    invariant is_best_before(scope, typed, taken, grade, from)
    decreases no_phrase - from

    proof ranking.has_passed_few(scope, typed, taken, accents, mistakes, way, from)
    rank = finders.get(accents).best_from(mistakes, way, from)
    if rank == no_phrase { return }

    // A phrase that's been taken has a better match.
    is_new = not taken.any(found => found.rank == rank)
    prove every better: Match {
      if better.rank == rank and better.grade() < grade and scope.finds(typed, better) {
        not is_new
      }
    } by {
      ranking.has_earlier(scope, typed, taken, grade, from, better)
    }

    if is_new { taken.push(Match { rank, accents, mistakes, way }) }
    from = rank + 1
  }
}
