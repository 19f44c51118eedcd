// Lists the phrases by how their words begin, so that few have to be tried for a scattered match.
//
// A beginning's hash chooses its list, and no letters are stored. So a list may also have phrases
// that are only there for another beginning, and every candidate still has to be tried.
import ./phrases { Rank, no_phrase }
import ./scattering { begins }
import ./words { is_word_letter, is_word_start }

fn mixed(hash: u64, letter: Char) -> u64 { (hash +% u64(Int(letter))) *% 0x9e37_79b9_7f4a_7c15 }

spec fn hash_of(letters: [Char]) -> u64 {
  last = letters.last() else return 0
  mixed(hash_of(letters[..letters.size - 1]), last)
}

spec fn slot_of(hash: u64, count: Int) -> Int { Int(hash >> 32) % max(count, 1) }

fn slot(hash: u64, count: Size) -> Size {
  require count > 0
  claim result == slot_of(hash, count) and result < count

  Int(hash >> 32) % count
}

pub spec fn is_word(letters: [Char]) -> Bool {
  letters.size > 0 and every letter in letters { is_word_letter(letter) }
}

pub spec fn is_rising(ranks: [Rank]) -> Bool {
  every j in 0..ranks.size {
    every i in 0..j { ranks[i] < ranks[j] }
  }
}

// Whether the phrase is listed for each beginning of the word that starts there.
spec fn lists_word(lists: [List<Rank>], rank: Int, key: [Char], start: Int) -> Bool {
  lists.size > 0 and start >= 0 and every end in start + 1..=key.size {
    if is_word(key[start..end]) {
      any listed in lists[slot_of(hash_of(key[start..end]), lists.size)] { listed == rank }
    }
  }
}

// Whether just the first `count` phrases are listed, in order, and each for all of its words.
spec fn lists_phrases(lists: [List<Rank>], keys: [List<Char>], count: Int) -> Bool {
  lists.size > 0
    and count <= keys.size
    and (every list in lists {
      is_rising(list) and every rank in list { rank < count }
    })
    and every rank in 0..count {
      every start in 0..keys[rank].size {
        if is_word_start(keys[rank], start) { lists_word(lists, rank, keys[rank], start) }
      }
    }
}

pub type Postings { pub readonly keys: Frozen<List<List<Char>>>, lists: List<List<Rank>> }
  claim @keys.size < no_phrase and lists_phrases(@lists, @keys, @keys.size)

pub fn Postings.new(take keys: Frozen<List<List<Char>>>) -> Postings {
  require keys.size < no_phrase
  claim result.keys == old keys

  var lists = List.filled(keys.size + 1, List<Rank>())
  for rank, key in keys.value {
    for start in words.starts(key) { add_word(edit lists, Rank(rank), key, start) }
  }

  Postings { keys, lists }
}

fn add_word(edit lists: List<List<Rank>>, rank: Rank, key: [Char], start: Size) {
  var hash: u64 = 0
  for at in start..key.size {
    if not is_word_letter(key[at]) { return }
    hash = mixed(hash, key[at])
    edit list = lists[slot(hash, lists.size)]
    if list.last() != rank { list.push(rank) }
  }
}

fn Postings.slot_for(self, word: [Char]) -> Size {
  claim result == slot_of(hash_of(word), @lists.size) and result < @lists.size

  var hash: u64 = 0
  for at, letter in word {
    invariant hash == hash_of(word[..at])

    hash = mixed(hash, letter)
  }

  slot(hash, @lists.size)
}

// Returns the ranks from `from` on.
fn skip_to(ranks: [Rank], from: Rank) -> [Rank] {
  ranks[ranks.partition_point(rank => rank < from)..]
}

// Keeps just the ranks that `list` has too. None of them is as high as `end`.
fn keep_shared(edit ranks: List<Rank>, list: [Rank], end: Rank) {
  near = list[..list.partition_point(rank => rank < end)]
  ranks.retain(rank => skip_to(near, rank).first() == rank)
}

// The candidates that were found before `end`.
pub data Batch { ranks: List<Rank>, end: Rank }

// Looks at the next `size` phrases of the rarest word, from `from` on, and returns those that may
// have all the words.
pub fn Postings.candidates(self, typed_words: [[Char]], from: Rank, size: Size) -> Batch {
  proved require from < @keys.size and size > 0
  proved require typed_words.size > 0 and every word in typed_words { is_word(word) }
  claim from < result.end <= @keys.size
  claim is_rising(result.ranks) and every rank in result.ranks { from <= rank < result.end }
  claim every rank in from..result.end {
    if every word in typed_words {
      any at in 0..@keys[rank].size { begins(word, @keys[rank], at) }
    } {
      result.ranks.has(rank)
    }
  }

  // A word that's typed again has the same list.
  var slots = typed_words.map(word => @slot_for(word))
  slots.sort()
  slots.dedup()

  lists = slots.map(at => skip_to(@lists[at], from))
  rarest = lists.find_min_by(list => list.size) else panic("there's a word")
  end = lists[rarest].get(size) else Rank(@keys.size)
  var ranks = copy lists[rarest].first_items(size)
  for i, list in lists {
    if i != rarest { keep_shared(edit ranks, list, end) }
  }

  Batch { ranks, end }
}
