test "the most popular comes first, and ties keep the file's order" {
  expect parse("1 fig\n9 pear\n1 apple\n0 plum") == ["pear", "fig", "apple", "plum"]
}

test "tabs, padding, blank lines, CR LF and a byte order mark are accepted" {
  expect parse("\u{feff}   12 new york \r\n\r\n3\t7 eleven\r\n") == ["new york", "7 eleven"]
  expect parse("").is_empty()
}

test "lines that differ only in case are one phrase, spelled as the most popular of them" {
  expect parse("3 paris\n6 rome\n4 Paris\n1 PARIS") == ["Paris", "rome"]
  expect parse("1 cafe\u{301}\n1 café\n1 cafe") == ["café", "cafe"]
}

test "a bad line is reported by its number" {
  (line, expected) = each(
    ("pear", Problem.no_count),
    ("-1 pear", Problem.no_count),
    ("9223372036854775808 pear", Problem.no_count),
    ("7", Problem.no_phrase),
    ("7 {"é".repeat(257)}", Problem.too_long),
    ("9223372036854775807 FIG", Problem.count_too_high),
  )
  expect parse("1 fig\n\n{line}") fails BadLine { number: 3, problem } and problem == expected
}

expect parse(['1', ' ', 0xff]) fails BadLine { number: 1, problem: :not_utf8 }
expect parse("7 {"é".repeat(256)}").size == 1
