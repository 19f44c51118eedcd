// The ranks of the phrases that have the text inside them.
fn ranks_with(phrases: [Str], text: Str, mistakes: Mistakes) -> List<Rank> {
  tails = Tails.new(Frozen.of(phrases.map(phrase => phrase.char_list())))
  var alignments = Alignments.new(tails.trie, Frozen.of(text.char_list()))
  while alignments.missing_cells(mistakes) > 0 { alignments.extend(mistakes) }

  var ranks = List<Rank>(), rank = tails.best_from(alignments, mistakes, 0)
  while rank != no_phrase {
    ranks.push(rank)
    rank = tails.best_from(alignments, mistakes, rank + 1)
  }

  ranks
}

test "a text is found from any later word, and once in each phrase" {
  phrases = ["york", "new york", "newyork", "(york)", "old york york", "a york minster", "n york"]
  expect ranks_with(phrases, "york", 0) == [1, 3, 4, 5, 6]
  expect ranks_with(phrases, "york min", 0) == [5]
  expect ranks_with(phrases, "ork", 0).is_empty()
}

test "each kind of mistake is forgiven, where tails branch and where they don't" {
  typed = each("xlan", "plxn", "plax", "lane", "plne", "xplan", "plaan", "lpan", "paln", "plna")
  expect ranks_with(["red planet", "no " + each("", "q", "pq", "plqq")], typed, 1).has(0)
}

expect ranks_with([], "", 0).is_empty() and ranks_with(["one"], "", 0).is_empty()
