// Finds the best phrases for a typed text, in small steps, so that it can be put aside at any time.
//
// It goes through the stages in stages.stet, and stops as soon as it has enough, so it never looks
// for matches that wouldn't be shown. It has a Finder for the text with its accents, and one for
// the text without. Those do each stage's work, and save it for the next keystroke.
import ./accents { Accents, plain_of, seen }
import ./alignments { Mistakes, row_count }
import ./finder { Finder }
import ./index { Index }
import ./phrases { Rank, no_phrase }
import ./ranking { Match, Scope, allowance, is_best, is_best_before, max_matches }
import ./stages { Route, Stage, first_stage }

table allowed_mistakes(typed_letters: Size) -> Mistakes {
  0..=2 => 0
  3..=5 => 1
  else  => 2
}

pub type Search {
  index: Index,
  plain: Finder,   // looks for the text without accents, in the phrases without theirs
  exact: Finder?,  // keeps the accents of both, or is none if there are none to keep
  stage: Stage = first_stage,
  taken: List<Match> = [],  // the best matches of the earlier stages
}
  claim @plain.scope() == @index.plain.scope()
  claim if @exact is some(exact) {
    exact.scope() == @index.scope()
      and @plain.typed() == plain_of(exact.typed())
      and (@index.has_accents or @plain.typed() != exact.typed())
  } else {
    not @index.has_accents and @plain.typed() == plain_of(@plain.typed())
  }
  claim @stage.mistakes <= allowance(@plain.typed())
    or (@stage.mistakes == allowance(@plain.typed()) + 1 and @stage.way is :start)
  claim Route { any_word: @index.scope().any_word, has_accents: @exact is not none }.visits(@stage)
  claim is_best_before(
    @index.scope(),
    @exact?.typed() else @plain.typed(),
    @taken,
    @stage.grade(),
    0,
  )

pub fn Search.new(index: Index, take typed: List<Char>) -> Search {
  claim result.scope() == index.scope() and result.typed() == old typed
  claim result.saved_size() == 0

  plain = Finder.new(index.plain, accents.plain(typed))
  Search { index, plain, exact: exact_finder(index, typed, earlier: none) }
}

// Drops the search for the old text, finished or not, and keeps the work that the new one can use.
pub fn Search.retype(edit self, take typed: List<Char>) {
  claim @scope() == (old self).scope() and @typed() == old typed and not @is_done()
  claim @saved_size() <= (old self).saved_size()

  @plain.retype(accents.plain(typed))
  @exact = exact_finder(@index, typed, earlier: @exact.take())
  @stage = first_stage
  @taken.clear()
}

// Returns the finder that keeps the text's accents, which reuses the earlier one's work. If neither
// the text nor any phrase has an accent, it returns none, since the plain finder does the same job.
fn exact_finder(index: Index, take typed: List<Char>, take earlier: Finder?) -> Finder? {
  if not index.has_accents and not accents.are_in(typed) { return none }

  var finder = earlier else return Finder.new(index.exact, typed)
  finder.retype(typed)
  finder
}

pub spec fn Search.scope(self) -> Scope { @index.scope() }

pub fn Search.typed(self) -> [Char] {
  if @exact is some(exact) { exact.typed() } else { @plain.typed() }
}

// Whether the text or any phrase has an accent.
fn Search.has_accents(self) -> Bool {
  claim result == (@scope().plain() != @scope() or plain_of(@typed()) != @typed())

  @exact is not none
}

fn Search.finder(self, accents: Accents) -> read Finder {
  claim result.scope() == @scope().seen(accents) and result.typed() == seen(@typed(), accents)

  if accents is :kept and @exact is some(exact) { exact } else { @plain }
}

// The size of the work that it has saved, in spots. An i128 holds the sum, whatever its parts are.
pub fn Search.saved_size(self) -> i128 { i128(@plain.saved_size) + (@exact?.saved_size else 0) }

pub fn Search.is_done(self) -> Bool {
  @taken.size == max_matches or @stage.mistakes > allowed_mistakes(@typed().size)
}

pub fn Search.matches(self) -> [Match] {
  require @is_done()
  claim is_best(@scope(), @typed(), result)

  @taken
}

fn Search.route(self) -> Route {
  Route { any_word: @plain.is_any_word(), has_accents: @has_accents() }
}

spec fn Search.finder_count(self) -> Int {
  if @has_accents() { 2 } else { 1 }
}

spec fn Search.missing_cells(self) -> Int {
  @plain.missing_cells() + if @exact is some(exact) { exact.missing_cells() } else { 0 }
}

spec fn Search.unscanned(self) -> Int {
  @plain.unscanned() + if @exact is some(exact) { exact.unscanned() } else { 0 }
}

// The most steps that the search may yet take: one to fill each cell, one to scan each phrase, and
// one to take each stage's matches.
pub spec fn Search.steps_left(self) -> Int {
  claim result >= 0

  // Without scans, a row takes at most a step for each prefix of the text, and one for its stage.
  claim @scope().any_word or result <= @finder_count() * row_count * (@typed().size + 2)

  // A scan may forget every cell, so each one that isn't over counts them all again.
  cells_before_scan = if @stage.way is :scattered { 0 } else { @missing_cells() }
  cells_after_scans = @route().scans_left(@stage) * @finder_count() * @plain.cell_count()
  cells_before_scan + cells_after_scans + @unscanned() + @route().stages_left(@stage)
}

// Whether the stage's finder can tell yet which phrases match.
fn Search.is_ready(self, stage: Stage) -> Bool {
  require stage is not :three_mistakes

  @finder(stage.accents).is_ready(stage.mistakes, stage.way)
}

pub fn Search.is_scanning(self) -> Bool { @stage.way is :scattered and not @is_ready(@stage) }

// Takes one step, and forgets what it can until its saved work fits in `room`. It only keeps more
// than that if it isn't done, and would otherwise lose its place.
pub fn Search.step_within(edit self, room: Size) {
  require not @is_done()
  claim @scope() == (old self).scope() and @typed() == (old self).typed()
  claim if @is_done() { @saved_size() <= room } else { @steps_left() < (old self).steps_left() }
  claim if (old self).is_scanning() and @is_scanning() { @saved_size() <= room }

  was_scanning = @is_scanning()
  @step()
  if @saved_size() <= room { return }

  // The exact finder's cells have one spot at most, so there's little to gain from emptying those.
  @plain.forget_passed(max(room - (@exact?.saved_size else 0), 0))

  // A long scan uses no cells, and keeping them would make the other boxes wait for all of it.
  can_forget = @is_done() or (was_scanning and @is_scanning())
  if can_forget and @saved_size() > room {
    @plain.forget_all()
    if edit @exact is some(exact) { exact.forget_all() }
  }
}

pub fn Search.step(edit self) {
  require not @is_done()
  claim @scope() == (old self).scope() and @typed() == (old self).typed()
  claim @steps_left() < (old self).steps_left()

  if not @is_ready(@stage) { return @work_toward(@stage) }

  (taken, next) = (@taken_by_end_of_stage(), @route().after(@stage))
  proof if @stage.accents is :kept and next.mistakes > 0 {
    ranking.no_accents_to_correct(@scope(), @typed(), taken)
  }

  (@taken, @stage) = (taken, next)
}

// Fills one cell that the stage needs, or scans one batch of phrases.
fn Search.work_toward(edit self, stage: Stage) {
  require stage is not :three_mistakes, not @is_ready(stage)
  claim @scope() == (old self).scope() and @typed() == (old self).typed()
  claim if stage.way is :scattered {
    @unscanned() < (old self).unscanned()
  } else {
    @missing_cells() < (old self).missing_cells() and @unscanned() == (old self).unscanned()
  }

  if stage.accents is :kept and edit @exact is some(exact) {
    exact.advance(stage.mistakes, stage.way)
  } else {
    @plain.advance(stage.mistakes, stage.way)
  }
}

// Returns the matches so far, and then the most popular phrases whose best match is of this stage,
// while there's room.
fn Search.taken_by_end_of_stage(self) -> List<Match> {
  spec scope = @scope()
  spec typed = @typed()
  spec grade = @stage.grade()
  proved require not @is_done() and @is_ready(@stage)
  claim is_best_before(scope, typed, result, grade + 1, 0)

  (accents, mistakes, way) = (@stage.accents, @stage.mistakes, @stage.way)
  var taken = copy @taken, from: Rank = 0
  while taken.size < max_matches {
    invariant is_best_before(scope, typed, taken, grade, from)
    decreases no_phrase - from

    proof ranking.has_passed_few(scope, typed, taken, accents, mistakes, way, from)
    rank = @finder(accents).best_from(mistakes, way, from)
    if rank == no_phrase { break }

    // A phrase that's been taken has a better match.
    is_new = not taken.any(found => found.rank == rank)
    prove every better: Match {
      if better.rank == rank and better.grade() < grade and scope.finds(typed, better) {
        not is_new
      }
    } by {
      ranking.has_earlier(scope, typed, taken, grade, from, better)
    }

    if is_new { taken.push(Match { rank, accents, mistakes, way }) }
    from = rank + 1
  }

  taken
}
