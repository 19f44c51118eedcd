// Finds the best phrases for a typed text, in small steps, so that it can be put aside at any time.
//
// It takes the exact matches first, then those with one mistake, and so on. It stops as soon as it
// has enough, so it never looks for corrections that wouldn't be shown.
import ./alignments { Alignments, Mistakes }
import ./phrases { Rank, no_phrase }
import ./ranking { Match, allowance, is_best, is_best_before, is_match, max_matches }
import ./trie { Trie }

table allowed_mistakes(typed_letters: Size) -> Mistakes {
  0..=2 => 0
  3..=5 => 1
  else  => 2
}

pub type Search {
  alignments: Alignments,
  mistakes: Size = 0,  // The phrases with fewer mistakes than this have been taken already.
  taken: List<Match> = [],
}
  claim @mistakes <= allowance(@alignments.typed) + 1
  claim is_best_before(@alignments.trie.keys, @alignments.typed, @taken, @mistakes, 0)

  // Until it's done, it has the whole of each row that it has passed.
  claim @taken.size == max_matches
    or @mistakes > allowance(@alignments.typed)
    or every row in 0..@mistakes { @alignments.missing_cells(row) == 0 }

pub fn Search.new(take trie: Frozen<Trie>, take typed: List<Char>) -> Search {
  claim result.keys() == (old trie).keys and result.typed() == old typed
  claim result.saved_size() == 0

  Search { alignments: Alignments.new(trie, typed) }
}

// Drops the search for the old text, finished or not, and keeps the work that the new one can use.
pub fn Search.retype(edit self, take typed: List<Char>) {
  claim @keys() == (old self).keys() and @typed() == old typed and not @is_done()
  claim @saved_size() <= (old self).saved_size()

  @alignments.retype(typed)
  @mistakes = 0
  @taken.clear()
}

pub spec fn Search.keys(self) -> [List<Char>] { @alignments.trie.keys }

pub fn Search.typed(self) -> [Char] { @alignments.typed }

// The size of the work that it has saved, in spots.
pub fn Search.saved_size(self) -> Int { @alignments.saved_size }

pub fn Search.is_done(self) -> Bool {
  @taken.size == max_matches or @mistakes > allowed_mistakes(@typed().size)
}

pub fn Search.matches(self) -> [Match] {
  require @is_done()
  claim is_best(@keys(), @typed(), result)

  @taken
}

// The most steps that the search may yet take: one for each missing cell, and one to rank each row.
pub spec fn Search.steps_left(self) -> Int {
  claim 0 <= result <= 3 * (@typed().size + 2)

  @steps_left_in(0) + @steps_left_in(1) + @steps_left_in(2)
}

spec fn Search.steps_left_in(self, row: Mistakes) -> Int {
  if row < @mistakes { 0 } else { @alignments.missing_cells(row) + 1 }
}

// Takes one step, and forgets what it can until its saved work fits in `room`. It only keeps more
// than that if it isn't done, and would otherwise lose its place.
pub fn Search.step_within(edit self, room: Size) {
  require not @is_done()
  claim @keys() == (old self).keys() and @typed() == (old self).typed()
  claim if @is_done() { @saved_size() <= room } else { @steps_left() < (old self).steps_left() }

  @step()
  @alignments.forget_passed(room)
  if @is_done() and @saved_size() > room { @alignments.forget_all() }
}

pub fn Search.step(edit self) {
  require not @is_done()
  claim @keys() == (old self).keys() and @typed() == (old self).typed()
  claim @steps_left() < (old self).steps_left()

  if @alignments.missing_cells(@mistakes) > 0 { return @alignments.extend(@mistakes) }
  add_matches(edit @taken, @alignments, @mistakes)
  @mistakes += 1
}

// Adds the most popular phrases that have that many mistakes, while there's room.
fn add_matches(edit taken: List<Match>, alignments: Alignments, mistakes: Mistakes) {
  spec keys = alignments.trie.keys
  proved require alignments.missing_cells(mistakes) == 0
  proved require is_best_before(keys, alignments.typed, taken, mistakes, 0)
  claim is_best_before(keys, alignments.typed, taken, mistakes + 1, 0)

  var from: Rank = 0
  while taken.size < max_matches {
    invariant is_best_before(keys, alignments.typed, taken, mistakes, from)
    decreases no_phrase - from

    rank = alignments.best_from(mistakes, from)
    if rank == no_phrase { return }

    // A phrase that's been taken has fewer mistakes.
    is_new = not taken.any(found => found.rank == rank)
    prove every fewer: Mistakes {
      if fewer < mistakes and is_match(keys, alignments.typed, Match { rank, mistakes: fewer }) {
        not is_new
      }
    }

    if is_new { taken.push(Match { rank, mistakes }) }
    from = rank + 1
  }
}
