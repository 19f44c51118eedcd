// The places in the trie that a search has got to, and how they move on.
import ./phrases { Rank, no_phrase }
import ./trie { Node, Trie, root }

// A node's prefix, then `along` letters of its run, and then any `skipped` letters. A wrong or
// missing letter could be anything, so counting it keeps a cell far smaller than listing every node
// that it might lead to.
pub data Spot { node: Node, along: u8 = 0, skipped: u8 }

spec fn size_at(trie: Trie, spot: Spot) -> Int { trie.depth(spot.node) + spot.along + spot.skipped }

spec fn is_in(trie: Trie, spot: Spot) -> Bool {
  trie.has(spot.node) and trie.depth(spot.node) + spot.along <= trie.full_depth(spot.node)
}

// Whether one of the spots is the first `size` letters of that phrase.
pub spec fn reaches(trie: Trie, spots: [Spot], rank: Rank, size: Int) -> Bool {
  any spot in spots { trie.holds(spot.node, rank) and size_at(trie, spot) == size }
}

// Whether each spot is at one of the trie's nodes, and skips at most that many letters.
pub spec fn are_valid(trie: Trie, spots: [Spot], max_skipped: Int) -> Bool {
  every spot in spots { is_in(trie, spot) and spot.skipped <= max_skipped }
}

pub fn at_root(trie: Trie) -> List<Spot> {
  claim are_valid(trie, result, 0)
  claim every rank: Rank, size: Int {
    reaches(trie, result, rank, size) == (rank < trie.keys.size and size == 0)
  }

  [Spot { node: root, skipped: 0 }]
}

// Different mistakes can lead to the same spot, and repeats would multiply from cell to cell.
pub fn distinct(take spots: List<Spot>) -> List<Spot> {
  claim every spot: Spot { result.has(spot) == (old spots).has(spot) }

  spots.sort_by_int(spot => (Int(spot.along) << 40) + Int(spot.node) * 256 + spot.skipped)
  spots.dedup()
  spots.shrink_to_fit()  // The limits on memory don't count unused capacity.
  spots
}

pub fn skipping_one(spots: [Spot]) -> List<Spot> {
  proved require every spot in spots { spot.skipped < u8.max_value() }

  spots.map(spot => Spot { ..spot, skipped: spot.skipped + 1 })
}

// Whether one of the spots, and then `letter`, is the first `size` letters of that phrase.
pub spec fn leads_on(trie: Trie, spots: [Spot], letter: Char, rank: Rank, size: Int) -> Bool {
  rank < trie.keys.size
    and trie.keys[rank].get(size - 1) == letter
    and reaches(trie, spots, rank, size - 1)
}

// Where these spots lead if their next letter is `letter`.
pub fn followed(trie: Trie, spots: [Spot], letter: Char) -> List<Spot> {
  proved require every spot in spots { is_in(trie, spot) }
  claim are_valid(trie, result, 0)
  claim every rank: Rank, size: Int {
    reaches(trie, result, rank, size) == leads_on(trie, spots, letter, rank, size)
  }

  var found = List<Spot>()
  for spot in spots { follow(trie, spot, letter, edit found) }
  found
}

fn follow(trie: Trie, spot: Spot, letter: Char, edit found: List<Spot>) {
  proved require is_in(trie, spot) and are_valid(trie, found, 0)
  decreases spot.skipped
  claim are_valid(trie, found, 0)
  claim every rank: Rank, size: Int {
    reaches(trie, found, rank, size)
      == (reaches(trie, old found, rank, size) or leads_on(trie, [spot], letter, rank, size))
  }

  if trie.run_letter(spot.node, spot.along) is some(next) {
    further = Spot { ..spot, along: spot.along + 1 }
    if spot.skipped > 0 {
      follow(trie, Spot { ..further, skipped: spot.skipped - 1 }, letter, edit found)
    } else if next == letter {
      found.push(further)
    }

    return
  }

  if spot.skipped == 0 {
    if trie.child(spot.node, letter) is some(node) { found.push(Spot { node, skipped: 0 }) }
    return
  }

  if spot.skipped == 1 and not trie.has_runs() {
    return follow_children(trie, spot, letter, edit found)
  }

  (start, end) = trie.children(spot.node)
  for node in start..end {
    invariant every rank: Rank, size: Int {
      reaches(trie, found, rank, size)
        == (reaches(trie, old found, rank, size)
          or (leads_on(trie, [spot], letter, rank, size)
            and any earlier in start..node { trie.holds(earlier, rank) }))
    }

    follow(trie, Spot { node, skipped: spot.skipped - 1 }, letter, edit found)
  }
}

// Most of a costly search is spent here, where looking for runs would make it a third slower.
fn follow_children(trie: Trie, spot: Spot, letter: Char, edit found: List<Spot>) {
  proved require is_in(trie, spot) and spot.skipped == 1 and not trie.has_runs()
  proved require are_valid(trie, found, 0)
  claim are_valid(trie, found, 0)
  claim every rank: Rank, size: Int {
    reaches(trie, found, rank, size)
      == (reaches(trie, old found, rank, size) or leads_on(trie, [spot], letter, rank, size))
  }

  (start, end) = trie.children(spot.node)
  for child in start..end {
    invariant every rank: Rank, size: Int {
      reaches(trie, found, rank, size)
        == (reaches(trie, old found, rank, size)
          or (leads_on(trie, [spot], letter, rank, size)
            and any earlier in start..child { trie.holds(earlier, rank) }))
    }

    if trie.child(child, letter) is some(node) { found.push(Spot { node, skipped: 0 }) }
  }
}

// Returns the best rank at any of the spots, from `from` on, or else `no_phrase`.
pub fn best_from(trie: Trie, spots: [Spot], from: Rank) -> Rank {
  proved require every spot in spots { trie.has(spot.node) }
  claim result == no_phrase
    or (result >= from and any size: Int { reaches(trie, spots, result, size) })
  claim every rank: Rank, size: Int {
    if rank >= from and reaches(trie, spots, rank, size) { result <= rank }
  }

  var best = no_phrase
  for at, spot in spots {
    invariant every earlier in spots[..at] {
      every rank: Rank {
        if rank >= from and trie.holds(earlier.node, rank) { best <= rank }
      }
    }

    found = trie.best_from(spot.node, from)
    prove found == no_phrase or reaches(trie, spots, found, size_at(trie, spot))
    best = min(best, found)
  }

  best
}
