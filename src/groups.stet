// Sorts phrases into groups by their prefixes. Each group becomes a node of the trie.
import ./keys { Keys }
import ./phrases { Rank, no_phrase }

// The phrases that share a prefix, which has `depth` letters and ends in `letter`.
pub data Group { depth: Size, letter: Char, ranks: List<Rank> }

pub spec fn is_least(least: Rank, ranks: [Rank]) -> Bool {
  (least == no_phrase or ranks.has(least)) and every rank in ranks { least <= rank }
}

// `endings` has the group's keys that have no more than `size` letters, in order.
pub spec fn are_endings(keys: [[Char]], group: Group, size: Int, endings: [Rank]) -> Bool {
  (every rank in endings { group.ranks.has(rank) })
    and (every rank in group.ranks {
      rank < keys.size and (keys[rank].size > size or endings.has(rank))
    })
    and every j in 0..endings.size {
      every i in 0..j { endings[i] <= endings[j] }
    }
}

pub spec fn has_letter(keys: [[Char]], rank: Rank, at: Int, letter: Char) -> Bool {
  rank < keys.size and 0 <= at < keys[rank].size and keys[rank][at] == letter
}

// `children` divide the phrases that go on past `size` letters by their next one.
pub spec fn is_split(keys: [[Char]], group: Group, size: Int, children: [Group]) -> Bool {
  (every j in 0..children.size {
    every i in 0..j { children[i].letter < children[j].letter }
  })
    and (every child in children {
      child.depth == size + 1 and every rank in child.ranks {
        group.ranks.has(rank) and has_letter(keys, rank, size, child.letter)
      }
    })
    and every rank in group.ranks {
      if rank < keys.size and keys[rank].size > size {
        any child in children { child.ranks.has(rank) }
      }
    }
}

// The group for the empty prefix, whose letter means nothing.
pub fn everything(keys: Keys) -> Group {
  require keys.count() < no_phrase
  claim result.depth == 0
  claim every rank: Rank { result.ranks.has(rank) == (rank < keys.all.size) }

  Group { depth: 0, letter: '\0', ranks: List.filled_by(keys.count(), rank => Rank(rank)) }
}

pub fn Group.best(self) -> Rank {
  claim is_least(result, @ranks)

  @ranks.min() else no_phrase
}

pub fn endings(keys: Keys, group: Group, size: Size) -> List<Rank> {
  proved require every rank in group.ranks { rank < keys.all.size }
  claim are_endings(keys.all, group, size, result)

  var ranks = group.ranks.filter(rank => keys.at(rank).size <= size)
  ranks.sort()
  ranks
}

// Counts the letters after the group's prefix that all of its keys share, as far as a u8 can.
pub fn shared_run(keys: Keys, group: Group) -> u8 {
  proved require every rank in group.ranks { rank < keys.all.size }
  require not group.ranks.is_empty()
  spec first = keys.all[group.ranks[0]]
  claim every at in group.depth..group.depth + result {
    at < first.size and every rank in group.ranks { has_letter(keys.all, rank, at, first[at]) }
  }

  var size: u8 = 0
  while size < u8.max_value() {
    at = group.depth + size
    letter = keys.at(group.ranks[0]).get(at) else break
    if group.ranks[1..].any(rank => keys.at(rank).get(at) != letter) { break }
    size += 1
  }

  size
}

data Continuation { rank: Rank, letter: Char }

pub fn split(keys: Keys, group: Group, size: Size) -> List<Group> {
  proved require every rank in group.ranks { rank < keys.all.size }
  claim is_split(keys.all, group, size, result)

  var longer = group.ranks
    .filter(rank => keys.at(rank).size > size)
    .map(rank => Continuation { rank, letter: keys.at(rank)[size] })
  longer.sort_by_int(next => Int(next.letter))

  prove every rank in group.ranks {
    if keys.all[rank].size > size {
      any next in longer { next.rank == rank }
    }
  }

  var children = List<Group>()
  for at, next in longer {
    invariant every child in children { at > 0 and child.letter <= longer[at - 1].letter }
    invariant every i in 0..at {
      any child in children { child.ranks.has(longer[i].rank) }
    }

    if children.last()?.letter != next.letter {
      children.push(Group { depth: size + 1, letter: next.letter, ranks: [] })
    }

    children[children.size - 1].ranks.push(next.rank)
  }

  children
}
