// An index of each phrase from each of its later words on, to find a text inside the phrases.
import ./alignments { Alignments, Mistakes }
import ./keys { Tail, is_tail }
import ./phrases { Rank, no_phrase }
import ./spelling { is_within }
import ./trie { Trie }
import ./words { is_word_start }

// Whether the text matches from the first letter of a word that begins further along the key.
pub spec fn is_inside_at(typed: [Char], key: [Char], at: Int, mistakes: Int) -> Bool {
  at > 0 and is_word_start(key, at) and is_within(typed, key[at..], mistakes)
}

pub spec fn is_inside(typed: [Char], key: [Char], mistakes: Int) -> Bool {
  any at in 0..key.size { is_inside_at(typed, key, at, mistakes) }
}

// Whether `tails` has just the first `count` keys' later words, with each key's after the last's.
spec fn are_tails(tails: [Tail], keys: [List<Char>], count: Int) -> Bool {
  count <= keys.size
    and (every tail in tails {
      tail.phrase < count and tail.start > 0 and is_word_start(keys[tail.phrase], tail.start)
    })
    and (every rank in 0..count {
      every at in 1..keys[rank].size {
        if is_word_start(keys[rank], at) {
          any tail in tails { tail.phrase == rank and tail.start == at }
        }
      }
    })
    and every j in 0..tails.size {
      every i in 0..j { tails[i].phrase <= tails[j].phrase }
    }
}

// A tail's rank in the trie is its place in `tails`, so a better one is of a more popular phrase.
pub type Tails {
  pub readonly keys: Frozen<List<List<Char>>>,
  pub readonly trie: Frozen<Trie>,
  tails: List<Tail>,
}
  claim @keys.size < no_phrase and are_tails(@tails, @keys, @keys.size)
  claim @trie.keys.size == @tails.size
    and every i, tail in @tails { is_tail(@keys, tail, @trie.keys[i]) }

pub fn Tails.new(take keys: Frozen<List<List<Char>>>) -> Tails {
  require keys.size < no_phrase
  claim result.keys == old keys

  var tails = List<Tail>()
  for rank, key in keys.value {
    invariant are_tails(tails, keys, rank)

    later = words.starts(key).filter(start => start > 0)
    tails.append(later.map(start => Tail { phrase: Rank(rank), start: u16(start) }))
  }

  trie = Frozen.of(Trie.of_tails(keys, tails))
  Tails { keys, trie, tails }
}

// Returns the best rank, from `from` on, of a phrase that has the text inside it with at most that
// many mistakes, or else `no_phrase`.
pub fn Tails.best_from(self, alignments: Alignments, mistakes: Mistakes, from: Rank) -> Rank {
  spec typed = alignments.typed
  proved require alignments.trie.keys == @trie.keys and alignments.missing_cells(mistakes) == 0
  claim result == no_phrase
    or (from <= result < @keys.size and is_inside(typed, @keys[result], mistakes))
  claim every rank: Rank {
    if from <= rank < @keys.size and is_inside(typed, @keys[rank], mistakes) { result <= rank }
  }

  first = @tails.partition_point(tail => tail.phrase < from)
  best = alignments.best_from(mistakes, Rank(first))
  if best == no_phrase { no_phrase } else { @tails[best].phrase }
}
