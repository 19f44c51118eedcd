// Finds the best phrases for a typed text, in small steps, so that it can be put aside at any time.
//
// It takes the exact matches first, then those with one mistake, and so on. It stops as soon as it
// has enough, so it never looks for corrections that wouldn't be shown.
import ./alignments { Alignments, Mistakes }
import ./phrases { Rank, no_phrase }
import ./spots { Spot }
import ./trie { Trie }

pub const max_matches = 5

pub data Match { rank: Rank, mistakes: Mistakes }

// A short text gets fewer, or it would match nearly everything.
pub table allowed_mistakes(typed_letters: Size) -> Mistakes {
  0..=2 => 0
  3..=5 => 1
  else  => 2
}

pub type Search {
  alignments: Alignments,
  mistakes: Size = 0,  // The phrases with fewer mistakes than this have been taken already.
  pub readonly matches: List<Match> = [],
}

pub fn Search.new(take trie: Frozen<Trie>, take typed: List<Char>) -> Search {
  Search { alignments: Alignments.new(trie, typed) }
}

// Drops the search for the old text, finished or not, and keeps the work that the new one can use.
pub fn Search.retype(edit self, take typed: List<Char>) {
  @alignments.retype(typed)
  @mistakes = 0
  @matches.clear()
}

pub fn Search.typed(self) -> [Char] { @alignments.typed }

pub fn Search.is_done(self) -> Bool {
  @matches.size == max_matches or @mistakes > allowed_mistakes(@typed().size)
}

pub fn Search.step(edit self) {
  require not @is_done()

  if @alignments.missing_cells(@mistakes) > 0 { return @alignments.extend(@mistakes) }
  add_matches(edit @matches, @alignments.trie, @alignments.spots(@mistakes), @mistakes)
  @mistakes += 1
}

// Adds the most popular of the phrases at `spots`, while there's room. Those that are there already
// have fewer mistakes.
fn add_matches(edit matches: List<Match>, trie: Trie, spots: [Spot], mistakes: Mistakes) {
  var from: Rank = 0
  while matches.size < max_matches {
    rank = best_from(trie, spots, from)
    if rank == no_phrase { return }
    if not matches.any(found => found.rank == rank) { matches.push(Match { rank, mistakes }) }
    from = rank + 1
  }
}

fn best_from(trie: Trie, spots: [Spot], from: Rank) -> Rank {
  var best = no_phrase
  for spot in spots { best = min(best, trie.best_from(spot.node, from)) }
  best
}
