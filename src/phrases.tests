test "the most popular comes first, and ties keep the file's order" {
  expect parse("1 fig\n9 pear\n1 apple\n0 plum") == ["pear", "fig", "apple", "plum"]
}

test "tabs, padding, blank lines, CR LF and a byte order mark are accepted" {
  expect parse("\u{feff}   12 new york \r\n\r\n3\t7 eleven\r\n") == ["new york", "7 eleven"]
  expect parse("").is_empty()
}

test "lines that differ only in case are one phrase, spelled as the most popular of them" {
  expect parse("3 paris\n6 rome\n4 Paris\n1 PARIS") == ["Paris", "rome"]
  expect parse("1 cafe\u{301}\n1 café\n1 cafe") == ["cafe\u{301}", "cafe"]
}

test "a bad line is reported by its number" {
  (line, expected) = each(
    ("pear", Problem.no_count),
    ("-1 pear", Problem.no_count),
    ("9223372036854775808 pear", Problem.no_count),
    ("7", Problem.no_phrase),
    ("7 {"é".repeat(257)}", Problem.too_long),
    ("9223372036854775807 FIG", Problem.count_too_high),
  )
  expect parse("1 fig\n\n{line}") fails BadLine { number: 3, problem } and problem == expected
}

expect parse(['1', ' ', 0xff]) fails BadLine { number: 1, problem: :not_utf8 }
expect parse("7 {"é".repeat(256)}").size == 1

test "the limit counts letters, and not the characters that spell them" {
  longest = "e\u{323}\u{302}".repeat(256)
  expect parse("7 {longest}") == [longest]
  expect parse("7 {each("\u{95b}".repeat(129), "\u{fa10}".repeat(257))}") fails BadLine {
    number: 1,
    problem: :too_long,
  }
}

type Word = fig | pear | plum | lime
type Case = lower | upper | mixed

data Line { word: Word, case: Case, count: u8 }

// With so few counts, totals often tie.
fn Line.votes(self) -> Int { @count % 4 }

fn Line.spelling(self) -> Text {
  match @case {
    :lower => @word.name
    :upper => @word.name.upper_ascii()
    :mixed => @word.name[..1].upper_ascii() + @word.name[1..]
  }
}

fn votes_for(word: Word, lines: [Line]) -> Int {
  lines.filter(line => line.word == word).sum(line => line.votes())
}

test "any file is ranked as if its best phrase were picked out again and again" (
  lines: List<Line>,
) {
  var left = copy lines, expected = List<Text>()
  while not left.is_empty() {
    var word = left[0].word
    for line in left {
      if votes_for(line.word, left) > votes_for(word, left) { word = line.word }
    }

    own = left.filter(line => line.word == word)
    favorite = own.first_where(line => own.all(other => other.votes() <= line.votes()))
    expected.push(favorite?.spelling() else panic("a line has the most votes"))
    left.retain(line => line.word != word)
  }

  expect parse(lines.map(line => "{line.votes()} {line.spelling()}\n").join("")) == expected
}

// A long list is sorted in another way than a short one.
test "thousands of phrases that tie keep the file's order, with counts up to the highest" {
  counts = [0, Int.max_value(), 1 << 32, 1]
  file = List.filled_by(2000, i => "{counts[i % 4]} p{i}\n").join("")
  expected = [1, 2, 3, 0].flat_map(first => List.filled_by(500, i => "p{first + 4 * i}"))
  expect parse(file) == expected
}
