// The work toward finding a text with its accents, and without. If neither the text nor any phrase
// has one, those are the same job, and one finder does it.
import ./accents { Accents, plain_of, seen }
import ./alignments { Mistakes, too_many_spots }
import ./finder { Finder }
import ./index { Index }
import ./ranking { Scope, Way }

pub type Finders { index: Index, plain: Finder, exact: Finder?, pub readonly saved_size: Int = 0 }
  claim @plain.scope() == @index.plain.scope()
  claim if @exact is some(exact) {
    exact.scope() == @index.scope()
      and @plain.typed() == plain_of(exact.typed())
      and (@index.has_accents or @plain.typed() != exact.typed())
  } else {
    not @index.has_accents and @plain.typed() == plain_of(@plain.typed())
  }
  claim 0 <= @saved_size == @plain.saved_size + (@exact?.saved_size else 0)

pub fn Finders.new(index: Index, take typed: List<Char>) -> Finders {
  claim result.scope() == index.scope() and result.typed() == old typed and result.saved_size == 0

  plain = Finder.new(index.plain, accents.plain(typed))
  if not index.has_accents and not accents.are_in(typed) {
    return Finders { index, plain, exact: none }
  }

  Finders { index, plain, exact: Finder.new(index.exact, typed) }
}

pub spec fn Finders.scope(self) -> Scope { @index.scope() }

pub fn Finders.typed(self) -> [Char] {
  if @exact is some(exact) { exact.typed() } else { @plain.typed() }
}

// Whether the text or any phrase has an accent.
pub fn Finders.has_accents(self) -> Bool {
  claim result == (@scope().plain() != @scope() or plain_of(@typed()) != @typed())

  @exact is not none
}

pub fn Finders.get(self, accents: Accents) -> read Finder {
  claim result.scope() == @scope().seen(accents) and result.typed() == seen(@typed(), accents)

  if accents is :kept and @exact is some(exact) { exact } else { @plain }
}

spec fn Finders.has_same_task(self, before: Finders) -> Bool {
  @scope() == before.scope() and @typed() == before.typed()
}

fn size_of(plain: Finder, exact: Finder?) -> Int {
  plain.saved_size.checked_add(exact?.saved_size else 0) else too_many_spots()
}

pub fn Finders.retype(edit self, take typed: List<Char>) {
  claim @scope() == (old self).scope() and @typed() == old typed
  claim @saved_size <= old @saved_size

  @plain.retype(accents.plain(typed))
  if not @index.has_accents and not accents.are_in(typed) {
    @exact = none
  } else if edit @exact is some(exact) {
    exact.retype(typed)
  } else {
    @exact = Finder.new(@index.exact, typed)
  }

  @saved_size = size_of(@plain, @exact)
}

pub fn Finders.forget_all(edit self) {
  claim @has_same_task(old self) and @saved_size == 0 and @unscanned() == (old self).unscanned()

  @plain.forget_all()
  if edit @exact is some(exact) { exact.forget_all() }
  @saved_size = 0
}

// An exact finder's cells have one spot at most, so there's little to gain from emptying those.
pub fn Finders.forget_passed(edit self, room: Size) {
  claim @has_same_task(old self) and @missing_cells() == (old self).missing_cells()
  claim @unscanned() == (old self).unscanned()

  @plain.forget_passed(max(room - (@exact?.saved_size else 0), 0))
  @saved_size = size_of(@plain, @exact)
}

pub spec fn Finders.missing_cells(self) -> Int {
  @plain.missing_cells() + if @exact is some(exact) { exact.missing_cells() } else { 0 }
}

pub spec fn Finders.unscanned(self) -> Int {
  @plain.unscanned() + if @exact is some(exact) { exact.unscanned() } else { 0 }
}

// Takes one step toward being ready.
pub fn Finders.advance(edit self, accents: Accents, mistakes: Mistakes, way: Way) {
  require not @get(accents).is_ready(mistakes, way)
  claim @has_same_task(old self)
  claim if way is :scattered {
    @unscanned() < (old self).unscanned()
  } else {
    @missing_cells() < (old self).missing_cells() and @unscanned() == (old self).unscanned()
  }

  if accents is :kept and edit @exact is some(exact) {
    exact.advance(mistakes, way)
  } else {
    @plain.advance(mistakes, way)
  }

  @saved_size = size_of(@plain, @exact)
}
