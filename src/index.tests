import ./phrases { no_phrase }
import ./trie { root }

// The best two ranks of the phrases that begin with that letter.
fn KeyIndex.first_two(self, letter: Char) -> List<Int> {
  node = @trie.child(root, letter) else return []
  first = @trie.best_from(node, 0)
  [first, @trie.best_from(node, first + 1)].filter(rank => rank != no_phrase).map(rank => Int(rank))
}

test "phrases that differ in an accent keep their own ranks, with it and without" {
  index = Index.new(["été", "ete"].map(key => key.char_list()), each(false, true))
  expect index.has_accents
  expect index.exact.first_two('é') == [0] and index.exact.first_two('e') == [1]
  expect index.plain.first_two('é').is_empty() and index.plain.first_two('e') == [0, 1]
}

expect not Index.new(["gießen", "йорк"].map(key => key.char_list()), any_word: false).has_accents
