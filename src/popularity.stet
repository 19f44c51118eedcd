// Adds up the counts of each phrase's lines, and ranks the phrases.
import ./letters

pub type Count = Int where it >= 0

// One line of the list. Lines that have the same identity are one phrase. It isn't the key that's
// searched, since two phrases can share that.
pub type Entry {
  pub readonly spelling: Text,
  pub readonly count: Count,
  pub readonly identity: List<Char>,
}
  claim @identity == letters.identity(@spelling)

pub fn Entry.new(take spelling: Text, count: Count) -> Entry {
  claim result.spelling == old spelling and result.count == count

  identity = letters.identity(spelling)
  Entry { spelling, count, identity }
}

pub spec fn total(entries: [Entry], identity: [Char]) -> Int {
  entries.sum(entry => if entry.identity == identity { entry.count } else { 0 })
}

// Whether that's the first line with that identity.
spec fn is_first(entries: [Entry], identity: [Char], at: Int) -> Bool {
  0 <= at < entries.size
    and entries[at].identity == identity
    and every i in 0..at { entries[i].identity != identity }
}

// Whether that's the phrase's line with the highest count, or the first of those that tie.
spec fn is_favorite(entries: [Entry], identity: [Char], at: Int) -> Bool {
  0 <= at < entries.size and entries[at].identity == identity and every i, other in entries {
    if other.identity == identity {
      other.count < entries[at].count or (other.count == entries[at].count and at <= i)
    }
  }
}

// Whether the one phrase is more popular than the other, or as popular and earlier in the list.
spec fn comes_before(entries: [Entry], one: [Char], other: [Char]) -> Bool {
  total(entries, one) > total(entries, other)
    or (total(entries, one) == total(entries, other) and any i in 0..entries.size {
      entries[i].identity == one and every j in 0..=i { entries[j].identity != other }
    })
}

// Whether `phrases` has each of the lines' phrases once, the most popular first, and each spelled
// as on its favorite line. `identities` says which phrase each one is.
pub spec fn is_ranking(entries: [Entry], phrases: [Text], identities: [List<Char>]) -> Bool {
  identities.size == phrases.size
    and (every entry in entries { identities.has(entry.identity) })
    and (every rank, phrase in phrases {
      any at in 0..entries.size {
        is_favorite(entries, identities[rank], at) and entries[at].spelling == phrase
      }
    })
    and every j in 0..identities.size {
      every i in 0..j { comes_before(entries, identities[i], identities[j]) }
    }
}

spec data Origin { identity: List<Char>, first: Int, favorite: Int }

// All the lines of one phrase so far, and the spelling and count of its favorite.
data Tally { total: Count, spelling: Text, count: Int, origin: ProofOnly<Origin> }

spec fn is_tally(entries: [Entry], tally: Tally) -> Bool {
  tally.total == total(entries, tally.origin.identity)
    and is_first(entries, tally.origin.identity, tally.origin.first)
    and is_favorite(entries, tally.origin.identity, tally.origin.favorite)
    and tally.spelling == entries[tally.origin.favorite].spelling
    and tally.count == entries[tally.origin.favorite].count
}

pub type Tallies {
  by_identity: Map<List<Char>, Tally> = Map(),
  pub readonly entries: ProofOnly<List<Entry>> = proof_only([]),
}
  claim every entry in @entries { @by_identity.has(entry.identity) }
  claim every identity, tally in @by_identity {
    tally.origin.identity == identity and is_tally(@entries, tally)
  }
  claim every j in 0..@by_identity.size {
    every i in 0..j {
      @by_identity.values()[i].origin.first < @by_identity.values()[j].origin.first
    }
  }

pub fn Tallies.new() -> Tallies {
  claim result.entries == []

  Tallies {}
}

// Returns false if the phrase's counts would add up to more than an Int holds.
pub fn Tallies.add(edit self, take entry: Entry) -> Bool {
  spec added = old entry
  claim result == (total(old @entries, added.identity) + added.count <= Int.max_value())
  claim @entries == if result { old @entries + [added] } else { old @entries }

  spec line = entry
  spec at = @entries.size
  if edit @by_identity.get(entry.identity) is some(tally) {
    tally.total = tally.total.checked_add(entry.count) else return false
    if entry.count > tally.count {
      tally.count = entry.count
      tally.spelling = entry.spelling
      tally.origin = proof_only(Origin { ..tally.origin, favorite: at })
    }
  } else {
    spec origin = Origin { identity: entry.identity, first: at, favorite: at }
    @by_identity[entry.identity] = Tally {
      total: entry.count,
      spelling: entry.spelling,
      count: entry.count,
      origin: proof_only(origin),
    }
  }

  @entries = proof_only(@entries + [line])
  true
}

// Returns the places in `totals`, the highest total first. Those that tie keep their order.
fn highest_first(totals: [Count]) -> List<Size> {
  claim every place: Size { result.has(place) == (place < totals.size) }
  claim every j in 0..result.size {
    every i in 0..j {
      totals[result[i]] > totals[result[j]]
        or (totals[result[i]] == totals[result[j]] and result[i] < result[j])
    }
  }

  var places = List.filled_by(totals.size, place => Size(place))
  places.sort_by_int(place => -totals[place])
  places
}

pub fn Tallies.ranked(self) -> List<Text> {
  claim any identities: List<List<Char>> { is_ranking(@entries, result, identities) }

  tallies = @by_identity.values()
  places = highest_first(tallies.map(tally => tally.total))
  phrases = places.map(place => copy tallies[place].spelling)
  spec identities = places.map(place => tallies[place].origin.identity)
  prove every tally in tallies { is_tally(@entries, tally) }
  prove every entry in @entries {
    any tally in tallies { tally.origin.identity == entry.identity }
  }

  prove every place in 0..tallies.size {
    places.has(place) and identities.has(tallies[place].origin.identity)
  }

  prove every entry in @entries { identities.has(entry.identity) }
  prove every j in 0..identities.size {
    every i in 0..j { comes_before(@entries, identities[i], identities[j]) }
  }

  prove is_ranking(@entries, phrases, identities)
  phrases
}
