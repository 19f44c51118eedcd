// Works out where in the trie a typed text can lead, with each number of mistakes.
//
// This is the usual table for edit distance, filled in for all the phrases at once. It has a row
// for each number of mistakes, and a column for each prefix of the text. A cell lists the spots
// that its prefix leads to with at most that many mistakes. Cells are only filled in on demand.
import ./trie { Node, Trie, root }

pub const max_mistakes = 2

pub type Mistakes = Int where 0 <= it <= max_mistakes

// A node's prefix followed by any `skipped` letters. A wrong or missing letter could be anything,
// so counting it keeps a cell far smaller than listing every node that it might lead to.
pub data Spot { node: Node, skipped: u8 }

type Row = List<List<Spot>>

pub type Alignments {
  pub readonly trie: Frozen<Trie>,
  pub readonly typed: List<Char>,
  rows: List<Row>,  // No row is longer than the one before it.
}

pub fn Alignments.new(take trie: Frozen<Trie>, take typed: List<Char>) -> Alignments {
  Alignments { trie, typed, rows: List.filled(max_mistakes + 1, Row()) }
}

// Changes the text. A cell depends only on its own prefix, so those that both texts share are kept.
pub fn Alignments.retype(edit self, take typed: List<Char>) {
  shared = shared_prefix_size(@typed, typed)
  for edit row in @rows { row.truncate(shared + 1) }
  @typed = typed
}

fn shared_prefix_size(a: [Char], b: [Char]) -> Size {
  var size: Size = 0
  while size < a.size and size < b.size and a[size] == b[size] { size += 1 }
  size
}

pub fn Alignments.is_complete(self, mistakes: Mistakes) -> Bool {
  @rows[mistakes].size > @typed.size
}

// Returns the spots that the whole text leads to.
pub fn Alignments.spots(self, mistakes: Mistakes) -> [Spot] {
  require @is_complete(mistakes)

  @rows[mistakes][@typed.size]
}

// Fills in one more cell of a row.
pub fn Alignments.extend(edit self, mistakes: Mistakes) {
  require not @is_complete(mistakes), mistakes == 0 or @is_complete(mistakes - 1)

  prefix = @typed[..@rows[mistakes].size]
  var spots = without_new_mistake(@trie, prefix, @rows[mistakes])
  if mistakes > 0 {
    spots.append(with_new_mistake(@trie, prefix, @rows[mistakes - 1]))
  }

  // Different mistakes can lead to the same spot, and repeats would multiply from cell to cell.
  spots.sort_by_int(spot => Int(spot.node) * 256 + spot.skipped)
  spots.dedup()
  @rows[mistakes].push(spots)
}

// Where `prefix` leads if it ends correctly.
fn without_new_mistake(trie: Trie, prefix: [Char], row: [List<Spot>]) -> List<Spot> {
  last = prefix.last() else return [Spot { node: root, skipped: 0 }]
  followed(trie, row[prefix.size - 1], last)
}

// Where `prefix` leads if it ends with a mistake. `above` is the row with one mistake fewer.
fn with_new_mistake(trie: Trie, prefix: [Char], above: [List<Spot>]) -> List<Spot> {
  size = prefix.size
  missing = skipping_one(above[size])
  if size == 0 { return missing }

  wrong = skipping_one(above[size - 1])
  extra = above[size - 1]
  if size == 1 { return missing + wrong + extra }

  swapped = followed(trie, followed(trie, above[size - 2], prefix[size - 1]), prefix[size - 2])
  missing + wrong + extra + swapped
}

fn skipping_one(spots: [Spot]) -> List<Spot> {
  spots.map(spot => Spot { node: spot.node, skipped: spot.skipped + 1 })
}

// Where these spots lead if their next letter is `letter`.
fn followed(trie: Trie, spots: [Spot], letter: Char) -> List<Spot> {
  var found = List<Spot>()
  for spot in spots { follow(trie, spot, letter, edit found) }
  found
}

fn follow(trie: Trie, spot: Spot, letter: Char, edit found: List<Spot>) {
  if spot.skipped == 0 {
    if trie.child(spot.node, letter) is some(node) { found.push(Spot { node, skipped: 0 }) }
    return
  }

  (start, end) = trie.children(spot.node)
  for node in start..end {
    follow(trie, Spot { node, skipped: spot.skipped - 1 }, letter, edit found)
  }
}
