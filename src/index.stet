// What the searches read. It only has the phrases' words with --any-word.
import ./postings { Postings }
import ./ranking { Scope }
import ./tails { Tails }
import ./trie { Trie }

pub type Index { pub readonly trie: Frozen<Trie>, pub readonly words: WordIndex? }
  claim if @words is some(words) {
    words.tails.keys == @trie.keys and words.postings.keys == @trie.keys
  }

pub data WordIndex { tails: Frozen<Tails>, postings: Frozen<Postings> }

pub spec fn Index.scope(self) -> Scope { Scope { keys: @trie.keys, any_word: @words is not none } }

// `keys` has each phrase's letters, by rank.
pub fn Index.new(take keys: List<List<Char>>, any_word: Bool = false) -> Index {
  claim result.scope() == Scope { keys: old keys, any_word }

  trie = Frozen.of(Trie.new(keys))
  if not any_word { return Index { trie, words: none } }

  shared = Frozen.of(keys)
  tails = Frozen.of(Tails.new(shared))
  Index { trie, words: WordIndex { tails, postings: Frozen.of(Postings.new(shared)) } }
}
