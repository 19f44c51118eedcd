// What the searches read. It only has the phrases' words with --any-word.
import ./accents
import ./postings { Postings }
import ./ranking { Scope }
import ./tails { Tails }
import ./trie { Trie }

// An index of one spelling of the phrases. A copy shares all of its parts.
pub type KeyIndex { pub readonly trie: Frozen<Trie>, pub readonly words: WordIndex? }
  claim if @words is some(words) {
    words.tails.keys == @trie.keys and words.postings.keys == @trie.keys
  }

pub data WordIndex { tails: Frozen<Tails>, postings: Frozen<Postings> }

pub spec fn KeyIndex.scope(self) -> Scope {
  Scope { keys: @trie.keys, any_word: @words is not none }
}

fn KeyIndex.new(take keys: List<List<Char>>, any_word: Bool) -> KeyIndex {
  claim result.scope() == Scope { keys: old keys, any_word }

  trie = Frozen.of(Trie.new(keys))
  if not any_word { return KeyIndex { trie, words: none } }

  shared = Frozen.of(keys)
  tails = Frozen.of(Tails.new(shared))
  KeyIndex { trie, words: WordIndex { tails, postings: Frozen.of(Postings.new(shared)) } }
}

// The phrases with their accents, and without. If they have none, one index does for both.
pub type Index {
  pub readonly exact: KeyIndex,
  pub readonly plain: KeyIndex,
  pub readonly has_accents: Bool,
}
  claim @plain.scope() == @exact.scope().plain()
  claim @has_accents == (@plain.scope() != @exact.scope())

pub spec fn Index.scope(self) -> Scope { @exact.scope() }

// `keys` has each phrase's letters, by rank.
pub fn Index.new(take keys: List<List<Char>>, any_word: Bool) -> Index {
  claim result.scope() == Scope { keys: old keys, any_word }

  if not keys.any(key => accents.are_in(key)) {
    both = KeyIndex.new(keys, any_word)
    return Index { exact: both, plain: both, has_accents: false }
  }

  plain = KeyIndex.new(keys.map(key => accents.plain(key)), any_word)
  Index { exact: KeyIndex.new(keys, any_word), plain, has_accents: true }
}
