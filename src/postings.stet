// Lists the phrases by how their words begin, so that few have to be tried for a scattered match.
//
// A beginning's hash chooses its list, and no letters are stored. So a list may also have phrases
// that are only there for another beginning, and every candidate still has to be tried.
import ./phrases { Rank, no_phrase }
import ./rising { is_rising }
import ./scattering { begins, has_words }
import ./words { is_word_letter, is_word_start }

fn mixed(hash: u64, letter: Char) -> u64 { (hash +% u64(Int(letter))) *% 0x9e37_79b9_7f4a_7c15 }

spec fn hash_of(letters: [Char]) -> u64 {
  last = letters.last() else return 0
  mixed(hash_of(letters[..letters.size - 1]), last)
}

spec fn slot_of(hash: u64, count: Int) -> Int { Int(hash >> 32) % max(count, 1) }

fn slot(hash: u64, count: Size) -> Size {
  require count > 0
  claim result == slot_of(hash, count) and result < count

  Int(hash >> 32) % count
}

pub spec fn is_word(letters: [Char]) -> Bool {
  letters.size > 0 and every letter in letters { is_word_letter(letter) }
}

// Whether the phrase is listed for each beginning of the word at `start`, as far as `limit`.
spec fn lists_word(lists: [List<Rank>], rank: Rank, key: [Char], start: Int, limit: Int) -> Bool {
  lists.size > 0 and start >= 0 and every end in start + 1..=min(limit, key.size) {
    if is_word(key[start..end]) {
      lists[slot_of(hash_of(key[start..end]), lists.size)].has(rank)
    }
  }
}

spec fn lists_phrase(lists: [List<Rank>], rank: Rank, key: [Char]) -> Bool {
  every start in 0..key.size {
    if is_word_start(key, start) { lists_word(lists, rank, key, start, key.size) }
  }
}

// Whether each list rises, and has only the first `count` phrases.
spec fn are_lists_of_first(lists: [List<Rank>], count: Int) -> Bool {
  lists.size > 0 and every list in lists {
    is_rising(list) and every rank in list { rank < count }
  }
}

// Whether each list still has all that it had.
spec fn has_grown(lists: [List<Rank>], before: [List<Rank>]) -> Bool {
  lists.size == before.size and every i in 0..lists.size {
    every rank in before[i] { lists[i].has(rank) }
  }
}

pub type Postings { pub readonly keys: Frozen<List<List<Char>>>, lists: List<List<Rank>> }
  claim @keys.size < no_phrase and are_lists_of_first(@lists, @keys.size)
  claim every rank: Rank {
    if rank < @keys.size { lists_phrase(@lists, rank, @keys[rank]) }
  }

pub fn Postings.new(take keys: Frozen<List<List<Char>>>) -> Postings {
  require keys.size < no_phrase
  claim result.keys == old keys

  var lists = List.filled(keys.size + 1, List<Rank>())
  for rank, key in keys.value {
    invariant every done: Rank {
      if done < rank { lists_phrase(lists, done, keys[done]) }
    }

    add_phrase(edit lists, Rank(rank), key)
  }

  Postings { keys, lists }
}

fn add_phrase(edit lists: List<List<Rank>>, rank: Rank, key: [Char]) {
  proved require are_lists_of_first(lists, rank + 1)
  claim are_lists_of_first(lists, rank + 1) and has_grown(lists, old lists)
  claim lists_phrase(lists, rank, key)

  for start in 0..key.size {
    invariant every done in 0..start {
      if is_word_start(key, done) { lists_word(lists, rank, key, done, key.size) }
    }

    if words.starts_at(key, start) { add_word(edit lists, rank, key, start) }
  }
}

fn add_word(edit lists: List<List<Rank>>, rank: Rank, key: [Char], start: Size) {
  proved require are_lists_of_first(lists, rank + 1) and start < key.size
  claim are_lists_of_first(lists, rank + 1) and has_grown(lists, old lists)
  claim lists_word(lists, rank, key, start, key.size)

  var hash: u64 = 0
  for at in start..key.size {
    // The rank is listed under each beginning of the word so far.
    invariant hash == hash_of(key[start..at]) and lists_word(lists, rank, key, start, at)

    if not is_word_letter(key[at]) { return }
    hash = mixed(hash, key[at])
    prove hash == hash_of(key[start..at + 1])
    edit list = lists[slot(hash, lists.size)]
    if list.last() != rank { list.push(rank) }
  }
}

fn Postings.slot_for(self, word: [Char]) -> Size {
  claim result == slot_of(hash_of(word), @lists.size) and result < @lists.size

  var hash: u64 = 0
  for letter in word { hash = mixed(hash, letter) }
  slot(hash, @lists.size)
}

// Returns the ranks from `from` on.
fn skip_to(ranks: [Rank], from: Rank) -> [Rank] {
  proved require is_rising(ranks)
  claim is_rising(result)
    and every rank: Rank { result.has(rank) == (rank >= from and ranks.has(rank)) }

  ranks[ranks.partition_point(rank => rank < from)..]
}

fn lists_rank(ranks: [Rank], rank: Rank) -> Bool {
  ranks.get(ranks.partition_point(other => other < rank)) == rank
}

// Keeps just the ranks before `end` that `list` has too.
fn keep_shared(edit ranks: List<Rank>, list: [Rank], end: Rank) {
  proved require is_rising(ranks) and is_rising(list)
  claim is_rising(ranks)
  claim every rank: Rank {
    ranks.has(rank) == ((old ranks).has(rank) and rank < end and list.has(rank))
  }

  near = list[..list.partition_point(rank => rank < end)]
  ranks.retain(rank => lists_rank(near, rank))
}

// Returns each typed word's list, from `from` on. A word that's typed again adds no other.
fn Postings.lists_for(self, typed_words: [[Char]], from: Rank) -> List<[Rank]> {
  proved require typed_words.size > 0 and every word in typed_words { is_word(word) }
  claim result.size > 0
  claim every list in result {
    is_rising(list) and every rank in list { from <= rank < @keys.size }
  }

  claim every rank: Rank {
    if from <= rank < @keys.size and has_words(typed_words, @keys[rank]) {
      every list in result { list.has(rank) }
    }
  }

  var slots = typed_words.map(word => @slot_for(word))
  slots.sort()
  slots.dedup()
  prove every at in slots {
    any word in typed_words { at == slot_of(hash_of(word), @lists.size) }
  }

  prove every rank: Rank {
    if rank < @keys.size and has_words(typed_words, @keys[rank]) {
      every word in typed_words { @lists[slot_of(hash_of(word), @lists.size)].has(rank) }
    }
  } by {
    is_listed(@lists, rank, @keys[rank], typed_words)
  }

  slots.map(at => skip_to(@lists[at], from))
}

proof fn is_listed(lists: [List<Rank>], rank: Rank, key: [Char], typed_words: [[Char]]) {
  require lists.size > 0, lists_phrase(lists, rank, key), has_words(typed_words, key)
  require every word in typed_words { is_word(word) }
  claim every word in typed_words { lists[slot_of(hash_of(word), lists.size)].has(rank) }

  prove every word in typed_words {
    every at in 0..key.size {
      if begins(word, key, at) {
        key[at..at + word.size] == word and lists[slot_of(hash_of(word), lists.size)].has(rank)
      }
    }
  }
}

// The candidates that were found before `end`.
pub data Batch { ranks: List<Rank>, end: Rank }

// Looks at the next `size` phrases of the rarest word, from `from` on, and returns those that may
// have all the words.
pub fn Postings.candidates(self, typed_words: [[Char]], from: Rank, size: Size) -> Batch {
  proved require from < @keys.size and size > 0
  proved require typed_words.size > 0 and every word in typed_words { is_word(word) }
  claim from < result.end <= @keys.size
  claim is_rising(result.ranks) and every rank in result.ranks { from <= rank < result.end }
  claim every rank: Rank {
    if from <= rank < result.end and has_words(typed_words, @keys[rank]) { result.ranks.has(rank) }
  }

  lists = @lists_for(typed_words, from)
  rarest = lists.find_min_by(list => list.size) else panic("there's a word")
  end = lists[rarest].get(size) else Rank(@keys.size)
  var ranks = copy lists[rarest].first_items(size)
  for i, list in lists {
    if i != rarest { keep_shared(edit ranks, list, end) }
  }

  Batch { ranks, end }
}
