import json
import random
import ./marks
import ./model
import ./protocol { max_line_size }

// Feeds `bytes` to a session in pieces, as a connection would, and then finishes the searches.
fn replies(bytes: [u8], piece_size: Size) -> List<Text> {
  catalog = Catalog.new(["pear"], any_word: false)
  var session = Session.new(catalog), buffer = List<u8>()
  for piece in bytes.chunks(piece_size) {
    buffer.extend(piece)
    buffer.remove_range(0, session.receive(buffer))
    expect buffer.size <= max_line_size + Int(buffer.ends_with("\r"))
  }

  while session.has_work() { session.step(:ample, :open) }
  session.take_output().lines().map(line => copy line)
}

test "lines may be split anywhere and end in CR LF, and an unfinished one waits" {
  bytes = "ask a 1 \"x\"\r\nask b 1 \"é\"\nask c 1 \"x\"\nclose c\r\nask a 2 \"x\""
  expect replies(bytes, each(1..60)) == ["suggest a 1 []", "suggest b 1 []"]
}

test "a huge paste is refused for its own box, and the next line is read" {
  paste = "x".repeat(each(max_line_size - 10, max_line_size - 9, 20_000))
  bytes = "ask a 1 \"x\"\nask a 2 \"{paste}\"\nask b 1 \"x\"\n"
  expect replies(bytes, each(1, 1000, 100_000)) == ["refuse a 2 too_long", "suggest b 1 []"]
}

test "the longest line may end in CR LF" {
  expect replies(`ask a 1 "x"`.pad_end(4096) + "\r\n", 5000) == ["suggest a 1 []"]
}

test "a number that runs past the longest line isn't taken for a smaller one" {
  expect replies("ask a {"0".repeat(4089)}12 \"x\"\n", 5000) fails NotACommand {}
}

test "wherever the limit falls, a reply has its request's number, however the line ends or arrives" {
  size = each(4094..4106)
  line = "ask a " + `123 "x"`.pad_start(size - 6, '0')
  bytes = line + each("\n", "\r\n")
  piece_size = each(4095..4100)
  if size <= 4096 {
    expect replies(bytes, piece_size) == ["suggest a 123 []"]
  } else if line[..4096].contains("123 ") {
    expect replies(bytes, piece_size) == ["refuse a 123 too_long"]
  } else {
    expect replies(bytes, piece_size) fails NotACommand {}
  }
}

test "a long line that isn't a request is an error" {
  expect replies(each("", "close ") + "x".repeat(5000), 1000) fails NotACommand {}
}

// The positions of the marked letters, as the model finds them for the phrase's best match.
fn expected_marks(text: [Char], phrase: [Char]) -> List<Int> {
  (mistakes, is_corrected, way, start) = model.best_match(text, phrase, any_word: true)
  typed = if is_corrected { model.unaccented(text) } else { copy text }
  key = if is_corrected { model.unaccented(phrase) } else { copy phrase }
  if way == 2 { return model.scattered_marks(typed, key) }

  // An inside match is marked as a start match would be, if the phrase began there.
  marked = marks.positions(typed, key[start..], mistakes) else panic("a match has no marks")
  marked.map(at => start + at)
}

test "with any word, each keystroke is shown the best matches' marks, whatever came before" {
  set_time_limit(120s)
  (in_list, in_text) = each(("ab -", "ab "), ("aáb ", "aá "), ("aáb ", "àb "))
  var keys = model.all_words(in_list, 7).filter(key => key.size > 4), rng = random.new(1)
  rng.shuffle(edit keys)
  keys.truncate(each(5, 30))
  catalog = Catalog.new(keys.map(key => key.map(letter => "{letter}").join("")), any_word: true)
  var session = Session.new(catalog)
  for number, typed in model.all_words(in_text, 6).sorted() {
    _ = session.receive("ask a {number} \"{typed.map(letter => "{letter}").join("")}\"\n")
    while session.has_work() { session.step(:ample, :open) }
    reply = session.take_output()
    shown = json.decode<List<Suggestion>>(reply.trim_prefix("suggest a {number} "))
    expected = model.best(keys, typed, any_word: true)
    expect shown.size == expected.size
    for i, (mistakes, rank) in expected {
      expect shown[i].phrase == catalog.phrases[rank] and shown[i].mistakes == mistakes
      marked =
        shown[i].marks.flat_map(((start, end)) => List.filled_by(end - start, n => start + n))
      expect marked == expected_marks(typed, keys[rank])
    }
  }
}
