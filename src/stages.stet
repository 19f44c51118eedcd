// The stages of a search. Each takes the matches of one grade, and the best grade comes first.
import ./accents { Accents }
import ./ranking { Way, grade_of }

// A search goes down this table, and is done at a stage with more mistakes than its text may have.
// No text may have three. A scattered match never has any.
pub table Stage       | accents: Accents | mistakes: Size | way: Way {
  exact_start         | :kept            | 0              | :start
  exact_inside        | :kept            | 0              | :inside
  exact_scattered     | :kept            | 0              | :scattered
  plain_start         | :ignored         | 0              | :start
  plain_inside        | :ignored         | 0              | :inside
  plain_scattered     | :ignored         | 0              | :scattered
  one_mistake_start   | :ignored         | 1              | :start
  one_mistake_inside  | :ignored         | 1              | :inside
  two_mistakes_start  | :ignored         | 2              | :start
  two_mistakes_inside | :ignored         | 2              | :inside
  three_mistakes      | :ignored         | 3              | :start
}

pub const first_stage = Stage.exact_start

pub spec fn Stage.grade(self) -> Int { grade_of(@accents, @mistakes, @way) }

// What decides the stages that a search goes through: whether the server has --any-word, and
// whether the text or any phrase has an accent.
pub data Route { any_word: Bool, has_accents: Bool }

pub fn Route.visits(self, stage: Stage) -> Bool {
  corrects_only_accents = stage.accents is :ignored and stage.mistakes == 0
  (@any_word or stage.way is :start) and (@has_accents or not corrects_only_accents)
}

pub fn Route.after(self, stage: Stage) -> Stage {
  require stage is not :three_mistakes

  Stage.all[Int(stage) + 1..].first_where(later => @visits(later))
    else panic("every route visits the last stage")
}

// The stages that a search may yet work on, from this one on.
pub spec fn Route.stages_left(self, stage: Stage) -> Int {
  Stage.all.count(
    later => Int(later) >= Int(stage) and @visits(later) and later is not :three_mistakes
  )
}

// How many of those are scans.
pub spec fn Route.scans_left(self, stage: Stage) -> Int {
  Stage.all.count(later => Int(later) >= Int(stage) and @visits(later) and later.way is :scattered)
}
