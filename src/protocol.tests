fn ask(typed: Typed) -> Command { :ask(Request { box: "b-1", number: 7 }, typed) }

test "the text is a JSON string, which is composed and folded" {
  expect parse_command(`ask b-1 7 "New Y "`) == ask(:letters("new y ".char_list()))
  expect parse_command(`ask b-1 7 "E\u0301\n"`) == ask(:letters(['é', '\n']))
  expect parse_command(`ask b-1 7 ""`) == ask(:letters([]))
  expect parse_command(`ask b-1 7 "\ud83d"`) == ask(:letters(['\u{fffd}']))
}

test "a text that can't be read is still that box's request" {
  rest = each("", " ", " pear", ` "pear`, ` "pear" x`, " 12", " null")
  expect parse_command("ask b-1 7{rest}") == ask(:unreadable(:bad_text))
}

test "a text has at most 256 letters" {
  expect parse_command("ask b-1 7 \"{"é".repeat(256)}\"") is some(:ask(_, :letters(_)))
  expect parse_command("ask b-1 7 \"{"é".repeat(257)}\"") == ask(:unreadable(:too_long))
}

expect parse_command("close b-1") == :close("b-1")

test "anything else isn't a command" {
  line = each(
    "",
    "ask",
    "ask b",
    `ask  1 ""`,
    `ask b -1 ""`,
    `ask b 9223372036854775808 ""`,
    `ask é 1 ""`,
    "ask {"b".repeat(65)} 1 \"\"",
    "close",
    "close b 1",
    `tell b 1 ""`,
  )
  expect parse_command(line) is none
}

test "no line makes the parser panic" (line: List<u8>) {
  _ = parse_command(line)
  expect parse_command(concat(["ask b 1 ", line])) is not none
}
