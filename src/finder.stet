// The work that's been done toward finding a text in each way, which the next text can reuse. A
// finder compares letters just as it's given them, and leaves accents to the search that owns it.
import ./alignments { Alignments, Mistakes, row_count, too_many_spots }
import ./index { KeyIndex }
import ./phrases { Rank, no_phrase }
import ./ranking { Scope, Way }
import ./scan { Scan }
import ./tails { Tails }

data WordFinder { tails: Frozen<Tails>, inside: Alignments, scan: Scan }

pub type Finder { starts: Alignments, words: WordFinder?, pub readonly saved_size: Int = 0 }
  claim if @words is some(words) {
    words.tails.keys == @starts.trie.keys
      and words.inside.trie.keys == words.tails.trie.keys
      and words.inside.typed == @starts.typed
      and words.scan.postings.keys == @starts.trie.keys
      and words.scan.typed == @starts.typed
  }
  claim @saved_size == @starts.saved_size + (@words?.inside.saved_size else 0)

// Its parts share one copy of the text, since every box has one however short memory is.
pub fn Finder.new(index: KeyIndex, take typed: List<Char>) -> Finder {
  claim result.scope() == index.scope() and result.typed() == old typed and result.saved_size == 0

  text = Frozen.of(typed)
  words = index.words.map(found => WordFinder {
    tails: found.tails,
    inside: Alignments.new(found.tails.trie, text),
    scan: Scan.new(found.postings, text),
  })

  Finder { starts: Alignments.new(index.trie, text), words }
}

pub spec fn Finder.scope(self) -> Scope {
  Scope { keys: @starts.trie.keys, any_word: @words is not none }
}

pub fn Finder.is_any_word(self) -> Bool { @words is not none }

pub fn Finder.typed(self) -> [Char] { @starts.typed }

spec fn Finder.has_same_task(self, before: Finder) -> Bool {
  @scope() == before.scope() and @typed() == before.typed()
}

fn size_of(starts: Alignments, words: WordFinder?) -> Int {
  starts.saved_size.checked_add(words?.inside.saved_size else 0) else too_many_spots()
}

pub fn Finder.retype(edit self, take typed: List<Char>) {
  claim @scope() == (old self).scope() and @typed() == old typed
  claim @saved_size <= old @saved_size

  text = Frozen.of(typed)
  if edit @words is some(words) {
    words.inside.retype(text)
    words.scan.retype(text)
  }

  @starts.retype(text)
  @saved_size = size_of(@starts, @words)
}

// Forgets every cell. A scan takes no room, so it keeps its place.
pub fn Finder.forget_all(edit self) {
  claim @has_same_task(old self) and @saved_size == 0 and @unscanned() == (old self).unscanned()

  @starts.forget_all()
  if edit @words is some(words) { words.inside.forget_all() }
  @saved_size = 0
}

// Forgets the cells that it's past until what's left fits in `room`, if it can.
pub fn Finder.forget_passed(edit self, room: Size) {
  claim @has_same_task(old self) and @missing_cells() == (old self).missing_cells()
  claim @unscanned() == (old self).unscanned()

  @starts.forget_passed(max(room - (@words?.inside.saved_size else 0), 0))
  if edit @words is some(words) {
    words.inside.forget_passed(max(room - @starts.saved_size, 0))
  }

  @saved_size = size_of(@starts, @words)
}

// Start and inside matches each have a table, with a column for each prefix of the text.
pub spec fn Finder.cell_count(self) -> Int {
  tables = if @scope().any_word { 2 } else { 1 }
  tables * row_count * (@typed().size + 1)
}

pub spec fn Finder.missing_cells(self) -> Int {
  claim 0 <= result <= @cell_count()

  @starts.all_missing_cells()
    + if @words is some(words) { words.inside.all_missing_cells() } else { 0 }
}

// The number of phrases that the scan has yet to pass.
pub spec fn Finder.unscanned(self) -> Int {
  claim result >= 0

  if @words is some(words) { words.scan.postings.keys.size - words.scan.next } else { 0 }
}

// Whether it can tell yet which phrases match in that way, with at most that many mistakes.
pub fn Finder.is_ready(self, mistakes: Mistakes, way: Way) -> Bool {
  if way is :start { return @starts.missing_cells(mistakes) == 0 }
  words = @words else return true
  if way is :inside { words.inside.missing_cells(mistakes) == 0 } else { words.scan.is_done() }
}

// Takes one step toward being ready.
pub fn Finder.advance(edit self, mistakes: Mistakes, way: Way) {
  require not @is_ready(mistakes, way)
  claim @has_same_task(old self)
  claim if way is :scattered {
    @unscanned() < (old self).unscanned()
  } else {
    @missing_cells() < (old self).missing_cells() and @unscanned() == (old self).unscanned()
  }

  if way is :start {
    @starts.extend(mistakes)
  } else if edit @words is some(words) {
    if way is :inside { words.inside.extend(mistakes) } else { words.scan.step() }
  }

  @saved_size = size_of(@starts, @words)
}

// Returns the best rank, from `from` on, of a phrase that matches in that way with at most that
// many mistakes, or else `no_phrase`. It may not know of more than will fill a list.
pub fn Finder.best_from(self, mistakes: Mistakes, way: Way, from: Rank) -> Rank {
  proved require @is_ready(mistakes, way) and (way is not :scattered or mistakes == 0)
  claim result == no_phrase or (from <= result and @scope().has(@typed(), result, mistakes, way))
  claim every rank: Rank {
    if from <= rank and @scope().has(@typed(), rank, mistakes, way) {
      result <= rank < no_phrase or @scope().fills_list(@typed(), mistakes, way, from)
    }
  }

  if way is :start { return @starts.best_from(mistakes, from) }
  words = @words else return no_phrase
  if way is :scattered { return words.scan.best_from(from) }
  words.tails.best_from(words.inside, mistakes, from)
}
