// Finds the best phrases for a typed text, in small steps, so that it can be put aside at any time.
//
// It goes through the stages in stages.stet, the best matches' first. It stops as soon as it has
// enough, so it never looks for matches that wouldn't be shown.
import ./alignments { Mistakes, row_count }
import ./finders { Finders }
import ./index { Index }
import ./phrases { Rank, no_phrase }
import ./ranking { Match, Scope, allowance, is_best, is_best_before, max_matches }
import ./stages { Route, Stage, first_stage }

table allowed_mistakes(typed_letters: Size) -> Mistakes {
  0..=2 => 0
  3..=5 => 1
  else  => 2
}

pub type Search {
  finders: Finders,
  stage: Stage = first_stage,
  taken: List<Match> = [],  // the best matches of the earlier stages
}
  claim @stage.mistakes <= allowance(@finders.typed())
    or (@stage.mistakes == allowance(@finders.typed()) + 1 and @stage.way is :start)
  claim Route { any_word: @finders.scope().any_word, has_accents: @finders.has_accents() }.visits(
    @stage
  )
  claim is_best_before(@finders.scope(), @finders.typed(), @taken, @stage.grade(), 0)

pub fn Search.new(index: Index, take typed: List<Char>) -> Search {
  claim result.scope() == index.scope() and result.typed() == old typed
  claim result.saved_size() == 0

  Search { finders: Finders.new(index, typed) }
}

// Drops the search for the old text, finished or not, and keeps the work that the new one can use.
pub fn Search.retype(edit self, take typed: List<Char>) {
  claim @scope() == (old self).scope() and @typed() == old typed and not @is_done()
  claim @saved_size() <= (old self).saved_size()

  @finders.retype(typed)
  @stage = first_stage
  @taken.clear()
}

pub spec fn Search.scope(self) -> Scope { @finders.scope() }

pub fn Search.typed(self) -> [Char] { @finders.typed() }

// The size of the work that it has saved, in spots.
pub fn Search.saved_size(self) -> Int { @finders.saved_size }

pub fn Search.is_done(self) -> Bool {
  @taken.size == max_matches or @stage.mistakes > allowed_mistakes(@typed().size)
}

pub fn Search.matches(self) -> [Match] {
  require @is_done()
  claim is_best(@scope(), @typed(), result)

  @taken
}

fn Search.route(self) -> Route {
  Route { any_word: @finders.get(:ignored).is_any_word(), has_accents: @finders.has_accents() }
}

// The most cells that it can need. Each way but a scan has a table of them, with a column for each
// prefix of the text. If there are accents, that's so both with them and without.
spec fn Search.max_cells(self) -> Int {
  tables = (if @scope().any_word { 2 } else { 1 }) * (if @finders.has_accents() { 2 } else { 1 })
  tables * row_count * (@typed().size + 1)
}

// The most steps that the search may yet take: one to fill each cell, one to scan each phrase, and
// one to take each stage's matches.
pub spec fn Search.steps_left(self) -> Int {
  spec spellings = if @finders.has_accents() { 2 } else { 1 }
  claim result >= 0

  // Without a scan, no row costs more than a step for each of its cells and one for its stage.
  claim @scope().any_word or result <= spellings * row_count * (@typed().size + 2)

  // A scan may forget every cell, so each one that isn't over counts them all again.
  cells_before_scan = if @stage.way is :scattered { 0 } else { @finders.missing_cells() }
  cells = cells_before_scan + @route().scans_left(@stage) * @max_cells()
  cells + @finders.unscanned() + @route().stages_left(@stage)
}

pub fn Search.is_scanning(self) -> Bool {
  @stage.way is :scattered and not @finders.get(@stage.accents).is_ready(0, :scattered)
}

// Takes one step, and forgets what it can until its saved work fits in `room`. It only keeps more
// than that if it isn't done, and would otherwise lose its place.
pub fn Search.step_within(edit self, room: Size) {
  require not @is_done()
  claim @scope() == (old self).scope() and @typed() == (old self).typed()
  claim if @is_done() { @saved_size() <= room } else { @steps_left() < (old self).steps_left() }
  claim if (old self).is_scanning() and @is_scanning() { @saved_size() <= room }

  was_scanning = @is_scanning()
  @step()
  @finders.forget_passed(room)

  // A long scan uses no cells, and keeping them would make the other boxes wait for all of it.
  can_forget = @is_done() or (was_scanning and @is_scanning())
  if can_forget and @saved_size() > room { @finders.forget_all() }
}

pub fn Search.step(edit self) {
  require not @is_done()
  claim @scope() == (old self).scope() and @typed() == (old self).typed()
  claim @steps_left() < (old self).steps_left()

  if not @finders.get(@stage.accents).is_ready(@stage.mistakes, @stage.way) {
    return @finders.advance(@stage.accents, @stage.mistakes, @stage.way)
  }

  next = @route().after(@stage)
  add_matches(edit @taken, @finders, @stage)
  proof if @stage.accents is :kept and next.mistakes > 0 {
    ranking.no_accents_to_correct(@finders.scope(), @finders.typed(), @taken)
  }

  @stage = next
}

// Adds the most popular phrases whose best match is of that stage, while there's room.
fn add_matches(edit taken: List<Match>, finders: Finders, stage: Stage) {
  spec scope = finders.scope()
  spec typed = finders.typed()
  spec grade = stage.grade()
  proved require stage is not :three_mistakes
  proved require finders.get(stage.accents).is_ready(stage.mistakes, stage.way)
  proved require is_best_before(scope, typed, taken, grade, 0)
  claim is_best_before(scope, typed, taken, grade + 1, 0)

  (accents, mistakes, way) = (stage.accents, stage.mistakes, stage.way)
  var from: Rank = 0
  while taken.size < max_matches {
    invariant is_best_before(scope, typed, taken, grade, from)
    decreases no_phrase - from

    proof ranking.has_passed_few(scope, typed, taken, accents, mistakes, way, from)
    rank = finders.get(accents).best_from(mistakes, way, from)
    if rank == no_phrase { return }

    // A phrase that's been taken has a better match.
    is_new = not taken.any(found => found.rank == rank)
    prove every better: Match {
      if better.rank == rank and better.grade() < grade and scope.finds(typed, better) {
        not is_new
      }
    } by {
      ranking.has_earlier(scope, typed, taken, grade, from, better)
    }

    if is_new { taken.push(Match { rank, accents, mistakes, way }) }
    from = rank + 1
  }
}
