import ./phrases { no_phrase }

fn new_finders(phrases: [Str], typed: Str) -> Finders {
  Finders.new(Index.new(phrases.map(phrase => phrase.char_list())), typed.char_list())
}

// Returns the best rank that starts with the text, and the number of steps that it took.
fn Finders.first(edit self, accents: Accents) -> (Int, Int) {
  var steps = 0
  while not @get(accents).is_ready(0, :start) {
    @advance(accents, 0, :start)
    steps += 1
  }

  (@get(accents).best_from(0, :start, 0), steps)
}

test "a text is found with its accents and without, and each reuses its own work" {
  var finders = new_finders(["perú", "peru"], "peru")
  expect finders.first(:kept) == (1, 5) and finders.first(:ignored) == (0, 5)
  finders.retype("perú".char_list())
  expect finders.first(:kept) == (0, 1) and finders.first(:ignored) == (0, 0)
  finders.forget_all()
  expect finders.saved_size == 0 and finders.first(:kept) == (0, 5)
}

test "while there's no accent in the list or the text, the work is done and kept only once" {
  var finders = new_finders(["peru"], "peru")
  expect finders.first(:kept) == (0, 5) and finders.first(:ignored) == (0, 0)
  size = finders.saved_size

  finders.retype("perú".char_list())
  expect finders.first(:kept) == (Int(no_phrase), 5) and finders.first(:ignored) == (0, 0)
  expect finders.has_accents() and finders.saved_size > size

  finders.retype("peru".char_list())
  expect not finders.has_accents() and finders.saved_size == size
}
