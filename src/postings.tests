import ./model { Letter }

// All the candidates for a text, and the number of batches that they took.
fn Postings.all_candidates(self, text: [Char], size: Size) -> (List<Rank>, Int) {
  var ranks = List<Rank>(), from: Rank = 0, batches = 0
  while from < @keys.size {
    batch = @candidates(words.split(text), from, size)
    ranks.extend(batch.ranks)
    from = batch.end
    batches += 1
  }

  (ranks, batches)
}

test "every scattered match is a candidate, once and in order" (
  phrases: List<List<Letter>>,
  text: List<Letter>,
) {
  keys = model.distinct_keys(phrases)
  typed = ['a'] + model.spelled(text)
  (ranks, _) = Postings.new(Frozen.of(keys)).all_candidates(typed, each(1, 2, 100))
  expect ranks == Set.of(ranks).keys().sorted()
  for rank, key in keys {
    expect ranks.has(Rank(rank)) or not model.is_scattered(typed, key)
  }
}

test "the rarest word sets the work, and words that are never together leave no candidates" {
  phrases = List.filled_by(1000, i => "{if i % 2 == 0 { "red" } else { "blue" }} x") + ["red fox"]
  postings = Postings.new(Frozen.of(phrases.map(phrase => phrase.char_list())))
  expect postings.all_candidates("re fo".char_list(), 10) == ([1000], 1)

  // Each batch passes ten of blue's 500 phrases.
  expect postings.all_candidates("red blue".char_list(), 10) == ([], 50)
}
