import ./model { Letter, spelled }

fn Trie.ranks_starting(self, prefix: [Char]) -> List<Rank> {
  var node = root
  for letter in prefix { node = @child(node, letter) else return [] }

  var ranks = List<Rank>(), rank = @best_from(node, 0)
  while rank != no_phrase {
    ranks.push(rank)
    rank = @best_from(node, rank + 1)
  }

  ranks
}

test "a prefix leads to just the phrases that start with it, by rank" (
  words: List<List<Letter>>,
  word: List<Letter>,
) {
  keys = model.distinct_keys(words)
  trie = Trie.new(keys)
  for size in 0..=word.size {
    prefix = spelled(word[..size])
    all = List.filled_by(keys.size, rank => Rank(rank))
    expect trie.ranks_starting(prefix) == all.filter(rank => keys[rank].first_items(size) == prefix)
  }
}

test "a phrase can be a prefix of a more popular one, or of a less popular one" {
  trie = Trie.new(["tea", "teapot", "te", "東京"].map(text => text.char_list()))
  expect trie.ranks_starting(['t']) == [0, 1, 2]
  expect trie.ranks_starting(['t', 'e', 'a']) == [0, 1]
  expect trie.ranks_starting(['東']) == [3]
}

expect Trie.new([]).ranks_starting([]).is_empty()
