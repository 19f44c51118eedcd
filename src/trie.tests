import ./model { Letter, spelled }

fn Trie.ranks_starting(self, prefix: [Char]) -> List<Rank> {
  var node = root, along: u8 = 0
  for letter in prefix {
    if @run_letter(node, along) is some(next) {
      if next != letter { return [] }
      along += 1
    } else {
      node = @child(node, letter) else return []
      along = 0
    }
  }

  var ranks = List<Rank>(), rank = @best_from(node, 0)
  while rank != no_phrase {
    ranks.push(rank)
    rank = @best_from(node, rank + 1)
  }

  ranks
}

test "a prefix leads to just the phrases that start with it, by rank" (
  words: List<List<Letter>>,
  word: List<Letter>,
) {
  keys = model.distinct_keys(words)
  trie = Trie.new(keys)
  for size in 0..=word.size {
    prefix = spelled(word[..size])
    all = List.filled_by(keys.size, rank => Rank(rank))
    expect trie.ranks_starting(prefix) == all.filter(rank => keys[rank].first_items(size) == prefix)
  }
}

test "a phrase can be a prefix of a more popular one, or of a less popular one" {
  trie = Trie.new(["tea", "teapot", "te", "東京"].map(text => text.char_list()))
  expect trie.ranks_starting(['t']) == [0, 1, 2]
  expect trie.ranks_starting(['t', 'e', 'a']) == [0, 1]
  expect trie.ranks_starting(['東']) == [3]
}

expect Trie.new([]).ranks_starting([]).is_empty()

fn of_all_tails(phrases: [List<Char>]) -> (List<List<Char>>, Trie) {
  var tails = List<Tail>(), keys = List<List<Char>>()
  for rank, phrase in phrases {
    for start in 0..=phrase.size {
      tails.push(Tail { phrase: Rank(rank), start: u16(start) })
      keys.push(phrase[start..])
    }
  }

  (keys, Trie.of_tails(Frozen.of(copy phrases), tails))
}

test "a prefix leads to just the tails that start with it, though some are the same" (
  words: List<List<Letter>>,
  word: List<Letter>,
) {
  (keys, trie) = of_all_tails(words.map(spelled))
  all = List.filled_by(keys.size, rank => Rank(rank))
  for size in 0..=word.size {
    prefix = spelled(word[..size])
    expect trie.ranks_starting(prefix) == all.filter(rank => keys[rank].starts_with(prefix))
  }
}

test "tails take at most two nodes each, however long they are" {
  stem = List.filled_by(255, i => Char.of(u32(0x4e00 + i)) else panic("not a letter"))
  (keys, trie) = of_all_tails([stem + ['a'], stem + ['b']])
  expect trie.letters.size <= 2 * keys.size
  expect trie.ranks_starting(stem + ['b']) == [257]
}

test "a run may go on for longer than a u8 can count" {
  key = "a".repeat(256).char_list()
  trie = Trie.of_tails(Frozen.of([key]), [Tail { phrase: 0, start: 0 }])
  expect trie.ranks_starting(key) == [0] and trie.ranks_starting(key + ['a']).is_empty()
}
