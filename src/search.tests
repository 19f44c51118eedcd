import random
import ./model { Letter }

// Runs the search to its end, and returns each match's mistakes and rank.
fn Search.finish(edit self) -> List<(Int, Int)> {
  while not @is_done() { @step() }
  @matches().map(found => (Int(found.mistakes), Int(found.rank)))
}

// Takes steps until the search fits in `room`, as a box does in its turn.
fn Search.take_turn(edit self, room: Size) {
  @step_within(room)
  while @saved_size() > room { @step_within(room) }
}

fn fresh(index: Index, typed: [Char]) -> List<(Int, Int)> {
  var search = Search.new(index, typed)
  search.finish()
}

// The phrases are given by rank.
fn new_search(phrases: [Str], typed: Str, any_word: Bool = false) -> Search {
  Search.new(Index.new(phrases.map(phrase => phrase.char_list()), any_word), typed.char_list())
}

// Each result is a phrase and its number of mistakes.
fn suggest(phrases: [Str], typed: Str) -> List<Text> {
  var search = new_search(phrases, typed)
  search.finish().map(((mistakes, rank)) => "{phrases[rank]} {mistakes}")
}

test "a wrong, missing, extra or swapped letter is one mistake, wherever it is" {
  typed = each("xlan", "plxn", "plax", "lane", "plne", "xplan", "plaan", "lpan", "paln", "plna")
  expect suggest(["planet"], typed) == ["planet 1"]
}

test "a longer text is allowed more mistakes" {
  expect suggest(["planet"], "px").is_empty()
  expect suggest(["planet"], "plx") == ["planet 1"]
  expect suggest(["planet"], "pxaxe").is_empty()
  expect suggest(["planet"], "lpante") == ["planet 2"]
  expect suggest(["planet"], "planetxx") == ["planet 2"]
  expect suggest(["planet"], "planetxxx").is_empty()
}

test "the least popular exact match is above every corrected one" {
  phrases = ["cart", "cars", "care", "card", "carp", "carb", "cat"]
  expect suggest(phrases, "cat") == ["cat 0", "cart 1", "cars 1", "care 1", "card 1"]
}

test "an empty text gets the most popular phrases, if there are any" {
  expect suggest(["f", "e", "d", "c", "b", "a"], "") == ["f 0", "e 0", "d 0", "c 0", "b 0"]
  expect suggest([], each("", "abc", "abcdef")).is_empty()
}

test "the longest text can match the longest phrase, even if its letters are all the same" {
  phrase = "a".repeat(256)
  expect suggest([phrase], "b{"a".repeat(254)}b") == ["{phrase} 2"]
}

test "a search agrees with the model" (words: List<List<Letter>>, word: List<Letter>) {
  set_time_limit(120s)
  any_word = each(false, true)
  keys = model.distinct_keys(words)
  typed = model.spelled(word)
  expect fresh(Index.new(keys, any_word), typed) == model.best(keys, typed, any_word)
}

test "every short text agrees with the model, on sparse lists and on dense ones" {
  set_time_limit(120s)
  var keys = model.all_words("abc", 7), rng = random.new(1)
  rng.shuffle(edit keys)
  keys.truncate(each(4, 15, 60))
  index = Index.new(keys, any_word: false)
  for typed in model.all_words("abc", 7) { expect fresh(index, typed) == model.best(keys, typed) }
}

test "with any word, every short text agrees with the model" {
  set_time_limit(120s)
  var keys = model.all_words("ab ", 8), rng = random.new(1)
  rng.shuffle(edit keys)
  keys.truncate(each(4, 15, 40))
  index = Index.new(keys, any_word: true)
  for typed in model.all_words("ab ", 6) {
    expect fresh(index, typed) == model.best(keys, typed, any_word: true)
  }
}

test "five scattered matches are enough, when some of them have matched in better ways" {
  keys = ["a b", "x a b", "b a", "b x a", "a x b", "b a x", "x b a"].map(key => key.char_list())
  expect fresh(Index.new(keys, any_word: true), "a b".char_list())
    == [(0, 0), (0, 1), (0, 2), (0, 3), (0, 4)]
}

test "corrections are still found after a long scan that had to forget its cells" {
  keys = List.filled_by(2000, i => "{if i % 2 == 0 { "red" } else { "blue" }} {i}".char_list())
    + ["x red bleu", "red glue", "blue red"].map(key => key.char_list())
  var search = Search.new(Index.new(keys, any_word: true), "red blue".char_list())
  while not search.is_done() { search.take_turn(0) }
  expect search.finish() == [(0, 2002), (1, 2001), (1, 2000)]
}

type Edit = append(Letter) | backspace | insert(u8, Letter) | paste(List<Letter>)

fn edited(typed: [Char], change: Edit) -> List<Char> {
  match change {
    :append(letter) => typed + model.spelled([letter])
    :backspace => copy typed[..max(typed.size - 1, 0)]
    :insert(place, letter) => {
      at = Int(place) % (typed.size + 1)
      typed[..at] + model.spelled([letter]) + typed[at..]
    }
    :paste(word) => model.spelled(word)
  }
}

test "after any edits, each cut short at any step, the list is that of a fresh search" (
  words: List<List<Letter>>,
  changes: List<(Edit, u8)>,
) {
  set_time_limit(120s)
  any_word = each(false, true)
  keys = model.distinct_keys(words)
  index = Index.new(keys, any_word)
  var typed = List<Char>(), search = Search.new(index, [])
  for (change, steps) in changes {
    typed = edited(typed, change)
    search.retype(typed)
    var finished = copy search
    found = finished.finish()
    expect found == fresh(index, typed) and found == model.best(keys, typed, any_word)

    for _ in 0..steps % 32 {
      if not search.is_done() { search.step() }
    }
  }
}

fn with_c_as(letter: Char, text: [Char]) -> List<Char> {
  text.map(other => if other == 'c' { letter } else { other })
}

// Each change is an edit, a number of turns to take after it, and the room for those. The generated
// letter c stands for `in_list` in the list, and for `in_text` in the text.
fn check_little_room(
  words: [List<Letter>],
  changes: [(Edit, u8, u8)],
  in_list: Char,
  in_text: Char,
) {
  any_word = each(false, true)
  keys = model.distinct_keys(words).map(key => with_c_as(in_list, key))
  var typed = List<Char>(), search = Search.new(Index.new(keys, any_word), [])
  for (change, turns, room) in changes {
    typed = with_c_as(in_text, edited(typed, change))
    search.retype(typed)
    for _ in 0..turns % 32 {
      if search.is_done() { break }
      search.take_turn(room)
      expect search.saved_size() <= room
    }

    var finished = copy search
    expect finished.finish() == model.best(keys, typed, any_word)
  }
}

test "with little room, and any edits, a search stays within it and finds the same list" (
  words: List<List<Letter>>,
  changes: List<(Edit, u8, u8)>,
) {
  set_time_limit(120s)
  check_little_room(words, changes, in_list: 'c', in_text: 'c')
}

test "as accents come and go, with little room and any edits, a search finds the model's list" (
  words: List<List<Letter>>,
  changes: List<(Edit, u8, u8)>,
) {
  set_time_limit(120s)
  (in_list, in_text) = each(('c', 'á'), ('á', 'á'), ('á', 'à'))
  check_little_room(words, changes, in_list, in_text)
}

test "an exact match is never left out for accents, nor an accent's match for a mistake" {
  expect suggest(["éa", "èb", "êc", "ëd", "ēe", "ef"], "e")
    == ["ef 0", "éa 0", "èb 0", "êc 0", "ëd 0"]
  expect suggest(["ea", "eb", "ec", "ed", "ee", "éf"], "é")
    == ["éf 0", "ea 0", "eb 0", "ec 0", "ed 0"]
  expect suggest(["sana", "sanb", "sanc", "sand", "sane", "śãø"], "sao")
    == ["śãø 0", "sana 1", "sanb 1", "sanc 1", "sand 1"]
}

test "the longest text can have every accent wrong, and two mistakes too" {
  phrase = "é".repeat(256)
  expect suggest([phrase], "b{each("e", "è").repeat(254)}b") == ["{phrase} 2"]
}

test "with accents in the list, the text or both, every short text agrees with the model" {
  set_time_limit(120s)
  any_word = each(false, true)
  var keys = model.all_words(each("ab ", "aáb "), 6), rng = random.new(1)
  rng.shuffle(edit keys)
  keys.truncate(each(6, 30))
  index = Index.new(keys, any_word)
  var search = Search.new(index, [])
  for typed in model.all_words("aáàb ", 4) + keys.map(key => key.reversed() + ['à']) {
    search.retype(typed)
    expected = model.best(keys, typed, any_word)
    expect search.finish() == expected and fresh(index, typed) == expected
  }
}

// What the search below keeps besides its spots: three rows of eight cells.
const empty_cells = 3 * 8 * 3

// Returns a finished search that has kept at most `room` spots. Its first cells have hundreds.
fn crowded_search(room: Size) -> (List<List<Char>>, Search) {
  keys = model.all_words("abcdefghij", 2).map(start => start + "xy".char_list() + start + start)
  var search = Search.new(Index.new(keys, any_word: false), "xyabwbc".char_list())
  while not search.is_done() { search.take_turn(room) }
  (keys, search)
}

test "a change at any letter finds the best list, however many columns were forgotten" {
  (keys, search) = crowded_search(each(0, 30, 100, 200, 300, 1000) + each(0, empty_cells))
  for kept in 0..=7 {
    typed = search.typed()[..kept] + "xyababa".char_list()[kept..]
    var changed = copy search
    changed.retype(typed)
    expect changed.finish() == model.best(keys, typed)
  }
}

test "a search that's short of room keeps its last columns for the next keystroke" {
  expect crowded_search(10_000).1.saved_size() > 300 + empty_cells
  var search = crowded_search(30 + empty_cells).1
  expect search.count_steps("xyabwbcd") == 3 * (1 + 1)
}

fn Search.count_steps(edit self, typed: Str) -> Int {
  @retype(typed.char_list())
  var steps = 0
  while not @is_done() {
    @step()
    steps += 1
  }

  steps
}

// For each number of mistakes, a search takes a step for each new cell, and one to rank.
test "a keystroke pays only for its own letter, and a backspace for none" {
  var search = new_search(["international"], "")
  expect search.count_steps("intrenatio") == 3 * (11 + 1)
  expect search.count_steps("intrenation") == 3 * (1 + 1)
  expect search.count_steps("intrenati") == 3
}

// There are six rows of cells, seven grades to rank, and one step to scan.
test "with any word, a keystroke still pays only for its own letter" {
  var search = new_search(["the international"], "", any_word: true)
  expect search.count_steps("intrenatio") == 6 * 11 + 7 + 1
  expect search.count_steps("intrenation") == 6 + 7
  expect search.count_steps("intrenati") == 7 + 1
}

// The exact matches add a row of cells, and a grade to rank.
test "with accents, a keystroke still pays only for its own letter" {
  var search = new_search(["intérnational"], "")
  expect search.count_steps("intrenatio") == 4 * (11 + 1)
  expect search.count_steps("intrenatioñ") == 4 * (1 + 1)
  expect search.count_steps("intrenati") == 4
}

test "the work of a search that was cut short is reused too" {
  var search = new_search(["international"], "intrenatio")
  for _ in 0..8 { search.step() }
  expect search.count_steps("intrenation") == 3 * (12 + 1) - 8
}

// Returns the best rank that the stage's finder has, and the number of steps that it took.
fn Search.first(edit self, stage: Stage) -> (Int, Int) {
  var steps = 0
  while not @is_ready(stage) {
    @work_toward(stage)
    steps += 1
  }

  (@finder(stage.accents).best_from(stage.mistakes, stage.way, 0), steps)
}

test "a text is found with its accents and without, and each reuses its own work" {
  var search = new_search(["perú", "peru"], "peru")
  expect search.first(:exact_start) == (1, 5) and search.first(:plain_start) == (0, 5)
  search.retype("perú".char_list())
  expect search.first(:exact_start) == (0, 1) and search.first(:plain_start) == (0, 0)
  while not search.is_done() { search.take_turn(0) }
  expect search.saved_size() == 0 and search.first(:exact_start) == (0, 5)
}

test "while there's no accent in the list or the text, the work is done and kept only once" {
  var search = new_search(["peru"], "peru")
  expect search.first(:exact_start) == (0, 5) and search.first(:plain_start) == (0, 0)
  size = search.saved_size()

  search.retype("perú".char_list())
  expect search.first(:exact_start) == (Int(no_phrase), 5) and search.first(:plain_start) == (0, 0)
  expect search.has_accents() and search.saved_size() > size

  search.retype("peru".char_list())
  expect not search.has_accents() and search.saved_size() == size
}
