// Works out where in the trie a typed text can lead, with each number of mistakes.
//
// This is the usual table for edit distance, filled in for all the phrases at once. It has a row
// for each number of mistakes, and a column for each prefix of the text. A cell lists the spots
// that its prefix leads to with at most that many mistakes. Cells are only filled in on demand.
import ./letters
import ./phrases { Rank, no_phrase }
import ./spelling { aligns, is_within }
import ./spots { Spot, are_valid, at_root, distinct, followed, reaches, skipping_one }
import ./trie { Trie }

pub const max_mistakes = 2

// There's a row for each number of mistakes, from none on.
pub const row_count = max_mistakes + 1

pub type Mistakes = Int where 0 <= it <= max_mistakes

type Row = List<List<Spot>>

// Whether these are just the spots that `typed` leads to with at most that many mistakes.
spec fn is_cell(trie: Trie, cell_spots: [Spot], typed: [Char], mistakes: Int) -> Bool {
  are_valid(trie, cell_spots, mistakes) and every rank: Rank, size: Int {
    reaches(trie, cell_spots, rank, size)
      == (rank < trie.keys.size and aligns(typed, trie.keys[rank], size, mistakes))
  }
}

// Whether the row's cells are right, from that column on.
spec fn is_row(trie: Trie, row: [List<Spot>], typed: [Char], mistakes: Int, from: Int) -> Bool {
  row.size <= typed.size + 1
    and every i in max(from, 0)..row.size { is_cell(trie, row[i], typed[..i], mistakes) }
}

// A new cell is worked out from this many of the columns before it.
const needed_columns = 2

// Saved work is measured in spots, of 8 bytes each. Even an empty cell takes this many.
const cell_overhead = 3

spec fn size_of(row: [List<Spot>]) -> Int {
  claim result >= 0

  row.sum(cell_spots => cell_overhead + cell_spots.size)
}

pub type Alignments {
  pub readonly trie: Frozen<Trie>,
  pub readonly typed: Frozen<List<Char>>,
  rows: List<Row>,
  forgotten: Size = 0,  // The cells of this many columns have been emptied, to save memory.
  pub readonly saved_size: Int = 0,
}
  // No cell is ever out of date, whatever was typed before.
  claim @rows.size == row_count
    and every mistakes, row in @rows { is_row(@trie, row, @typed, mistakes, @forgotten) }
  claim @forgotten == 0 or every row in @rows { @forgotten + needed_columns <= row.size }
  claim @saved_size == size_of(@rows[0]) + size_of(@rows[1]) + size_of(@rows[2])

pub fn Alignments.new(take trie: Frozen<Trie>, take typed: Frozen<List<Char>>) -> Alignments {
  claim identical(result.trie, old trie) and result.typed == old typed and result.saved_size == 0

  Alignments { trie, typed, rows: List.filled(row_count, Row()) }
}

// Changes the text. A cell depends only on its own prefix, so those that both texts share are kept.
pub fn Alignments.retype(edit self, take typed: Frozen<List<Char>>) {
  claim identical(@trie, old @trie) and @typed == old typed and @saved_size <= old @saved_size

  shared = letters.shared_prefix_size(@typed, typed)
  if @forgotten > 0 and shared + 1 < @forgotten + needed_columns { @forget_all() }

  // The cells that are kept are for the same prefixes as before.
  prove every i in 0..=shared { @typed[..i] == typed[..i] }
  for edit row in @rows { @saved_size -= shorten(edit row, shared + 1) }
  @typed = typed
}

// Returns how much room that freed.
fn shorten(edit row: Row, size: Size) -> Int {
  proved require size_of(row) <= Int.max_value()
  claim row == (old row)[..min(size, old row.size)]
  claim 0 <= result == size_of(old row) - size_of(row)

  if row.size <= size { return 0 }
  freed = row[size..].sum(cell_spots => cell_overhead + cell_spots.size)
  row.truncate(size)
  row.shrink_to_fit()
  freed
}

pub fn Alignments.forget_all(edit self) {
  claim identical(@trie, old @trie) and @typed == old @typed and @saved_size == 0

  self = Alignments.new(@trie, @typed)
}

// Empties the first columns until what's left fits in `room`, or the rest are all needed. The
// first columns are usually by far the largest, and only a change near the start would use them.
pub fn Alignments.forget_passed(edit self, room: Size) {
  claim identical(@trie, old @trie) and @typed == old @typed
  claim every row: Mistakes { @missing_cells(row) == (old self).missing_cells(row) }

  while @saved_size > room and @rows.all(row => @forgotten + needed_columns < row.size) {
    decreases @rows[0].size - @forgotten

    for edit row in @rows { @saved_size -= replace(edit row[@forgotten], []).size }
    @forgotten += 1
  }
}

// The number of cells that a row has yet to get.
pub fn Alignments.missing_cells(self, mistakes: Mistakes) -> Int {
  claim 0 <= result <= @typed.size + 1

  @typed.size + 1 - @rows[mistakes].size
}

pub spec fn Alignments.all_missing_cells(self) -> Int {
  @missing_cells(0) + @missing_cells(1) + @missing_cells(2)
}

// Returns the best rank, from `from` on, of a phrase that's within that many mistakes of the text,
// or else `no_phrase`.
pub fn Alignments.best_from(self, mistakes: Mistakes, from: Rank) -> Rank {
  require @missing_cells(mistakes) == 0
  claim result == no_phrase
    or (from <= result < @trie.keys.size and is_within(@typed, @trie.keys[result], mistakes))
  claim every rank: Rank {
    if from <= rank < @trie.keys.size and is_within(@typed, @trie.keys[rank], mistakes) {
      result <= rank
    }
  }

  spots.best_from(@trie, @rows[mistakes][@typed.size], from)
}

// Fills in one more cell of that row, or of one that it's worked out from.
pub fn Alignments.extend(edit self, goal: Mistakes) {
  require @missing_cells(goal) > 0
  claim identical(@trie, old @trie) and @typed == old @typed
  claim @all_missing_cells() == (old self).all_missing_cells() - 1

  var mistakes = goal
  while mistakes > 0 and @missing_cells(mistakes - 1) > 0 { mistakes -= 1 }
  at = @rows[mistakes].size
  prefix = @typed[..at]
  above: [List<Spot>] = if mistakes == 0 { [] } else { @rows[mistakes - 1][..at + 1] }
  next = cell(@trie, prefix, mistakes, @rows[mistakes], above)
  @saved_size = @saved_size.checked_add(cell_overhead + next.size) else too_many_spots()
  @rows[mistakes].push(next)
}

pub fn too_many_spots() -> never { panic("no memory holds 2^63 spots") }

// Works out the cell for `prefix`, from those before it in its row and those in the row above.
fn cell(
  trie: Trie,
  prefix: [Char],
  mistakes: Mistakes,
  row: [List<Spot>],
  above: [List<Spot>],
) -> List<Spot> {
  spec from = prefix.size - needed_columns
  proved require row.size == prefix.size and is_row(trie, row, prefix, mistakes, from)
  proved require mistakes == 0
    or (above.size == prefix.size + 1 and is_row(trie, above, prefix, mistakes - 1, from))
  claim is_cell(trie, result, prefix, mistakes)

  at = prefix.size
  right = if at == 0 { at_root(trie) } else { followed(trie, row[at - 1], prefix[at - 1]) }
  if mistakes == 0 { return right }

  missing = skipping_one(above[at])
  wrong = if at == 0 { List<Spot>() } else { skipping_one(above[at - 1]) }
  extra: [Spot] = if at == 0 { [] } else { above[at - 1] }
  swapped = if at <= 1 {
    List<Spot>()
  } else {
    followed(trie, followed(trie, above[at - 2], prefix[at - 1]), prefix[at - 2])
  }

  prove every rank: Rank, size: Int {
    reaches(trie, missing, rank, size) == reaches(trie, above[at], rank, size - 1)
  }

  prove every rank: Rank, size: Int {
    reaches(trie, wrong, rank, size) == reaches(trie, extra, rank, size - 1)
  }

  spec all = right + missing + wrong + extra + swapped
  prove is_cell(trie, all, prefix, mistakes)
  distinct(right + missing + wrong + extra + swapped)
}
