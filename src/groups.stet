// Sorts phrases into groups by their prefixes. Each group becomes a node of the trie.
import ./phrases { Rank, no_phrase }

// The phrases that share a prefix, which has `depth` letters and ends in `letter`.
pub data Group { depth: Size, letter: Char, ranks: List<Rank> }

pub spec fn is_least(least: Rank, ranks: [Rank]) -> Bool {
  (least == no_phrase or ranks.has(least)) and every rank in ranks { least <= rank }
}

// `ending` is the group's one phrase that has no more letters, or `no_phrase` if there's none.
pub spec fn is_ending(keys: [List<Char>], group: Group, ending: Rank) -> Bool {
  (ending == no_phrase or group.ranks.has(ending)) and every rank in group.ranks {
    rank < keys.size and (keys[rank].size > group.depth or rank == ending)
  }
}

pub spec fn has_letter(keys: [List<Char>], rank: Rank, at: Int, letter: Char) -> Bool {
  rank < keys.size and 0 <= at < keys[rank].size and keys[rank][at] == letter
}

// `children` divide the phrases that go on past the group's prefix by their next letter.
pub spec fn is_split(keys: [List<Char>], group: Group, children: [Group]) -> Bool {
  (every j in 0..children.size {
    every i in 0..j { children[i].letter < children[j].letter }
  })
    and (every child in children {
      child.depth == group.depth + 1 and every rank in child.ranks {
        group.ranks.has(rank) and has_letter(keys, rank, group.depth, child.letter)
      }
    })
    and every rank in group.ranks {
      if rank < keys.size and keys[rank].size > group.depth {
        any child in children { child.ranks.has(rank) }
      }
    }
}

// The group for the empty prefix, whose letter means nothing.
pub fn everything(keys: [List<Char>]) -> Group {
  require keys.size < no_phrase
  claim result.depth == 0
  claim every rank: Rank { result.ranks.has(rank) == (rank < keys.size) }

  Group { depth: 0, letter: '\0', ranks: List.filled_by(keys.size, rank => Rank(rank)) }
}

pub fn Group.best(self) -> Rank {
  claim is_least(result, @ranks)

  @ranks.min() else no_phrase
}

pub fn ending(keys: [List<Char>], group: Group) -> Rank {
  proved require every rank in group.ranks { rank < keys.size }
  claim is_ending(keys, group, result)

  match group.ranks.filter(rank => keys[rank].size <= group.depth) {
    [] => no_phrase
    [rank] => rank
    else => panic("two phrases have the same letters")
  }
}

data Continuation { rank: Rank, letter: Char }

pub fn split(keys: [List<Char>], group: Group) -> List<Group> {
  proved require every rank in group.ranks { rank < keys.size }
  claim is_split(keys, group, result)

  var longer = group.ranks
    .filter(rank => keys[rank].size > group.depth)
    .map(rank => Continuation { rank, letter: keys[rank][group.depth] })
  longer.sort_by_int(next => Int(next.letter))

  prove every rank in group.ranks {
    if keys[rank].size > group.depth {
      any next in longer { next.rank == rank }
    }
  }

  var children = List<Group>()
  for at, next in longer {
    invariant every child in children { at > 0 and child.letter <= longer[at - 1].letter }
    invariant every i in 0..at {
      any child in children { child.ranks.has(longer[i].rank) }
    }

    if children.last()?.letter != next.letter {
      children.push(Group { depth: group.depth + 1, letter: next.letter, ranks: [] })
    }

    children[children.size - 1].ranks.push(next.rank)
  }

  children
}
