// Reads the list of phrases. Each line has a count, a space or a tab, and a phrase.
import ./letters { max_letters }
import ./popularity { Entry, Tallies, is_ranking }

// A position in the list of phrases. The most popular has rank 0.
pub type Rank = u32

// This is worse than any phrase's rank, so it loses every comparison.
pub const no_phrase: Rank = u32.max_value()

pub table Problem | message: Literal {
  not_utf8        | "it isn't UTF-8"
  no_count        | "it doesn't begin with a count from 0 to 2^63 - 1"
  no_phrase       | "there's no phrase after the count"
  too_long        | "the phrase has more than 256 letters"
  count_too_high  | "the phrase's counts add up to more than 2^63 - 1"
}

pub data BadLine { number: Int, problem: Problem }

BadLine is Shown {
  fn text(self) -> LogLine { "line {@number} of the phrases is wrong: {@problem.message}" }
}

const separators = ascii_set(" \t")

// A line's bytes after its count, without the spaces around them.
spec fn phrase_on(line: [u8]) -> [u8] {
  text = line.trim()
  text[(text.find_in(separators) else text.size)..].trim()
}

fn parse_line(line: [u8]) -> Entry {
  claim if succeeds { result.spelling.bytes == phrase_on(line) }

  text = (line.utf8() else fail Problem.not_utf8).trim()
  gap = text.find_in(separators) else text.size
  count = text[..gap].to_int() else fail Problem.no_count
  if count < 0 { fail Problem.no_count }

  entry = Entry.new(text[gap..].trim(), count)
  if entry.identity.is_empty() { fail Problem.no_phrase }
  if entry.identity.size > max_letters { fail Problem.too_long }
  entry
}

fn entry_on(line: [u8]) -> Entry? {
  parse_line(line) catch _ { none }
}

// What each line that isn't blank says, in order.
spec fn entries_on(lines: [[u8]]) -> [Entry] {
  claim every entry in result {
    any line in lines { entry.spelling.bytes == phrase_on(line) }
  }

  last = lines.last() else return []
  before = entries_on(lines[..lines.size - 1])
  if last.trim().is_empty() { return before }
  if entry_on(last) is some(entry) { before + [entry] } else { before }
}

// Returns the phrases by rank. Those that are equally popular keep the order of the file.
pub fn parse(file: [u8]) -> List<Text> {
  spec lines = (file.strip_prefix("\u{feff}") else file).parts('\n')
  claim if succeeds {
    any identities: List<List<Char>> { is_ranking(entries_on(lines), result, identities) }
  }

  // Each phrase is spelled just as on one of the lines, byte for byte.
  claim if succeeds {
    every phrase in result {
      any line in lines { phrase.bytes == phrase_on(line) }
    }
  }

  // No line is passed over unless it's blank.
  claim if succeeds {
    every line in lines { line.trim().is_empty() or entry_on(line) is not none }
  }

  var tallies = Tallies.new(), number = 0
  for line in (file.strip_prefix("\u{feff}") else file).split('\n') {
    invariant 0 <= number <= lines.size and _rest.remaining() == lines[number..]
    invariant tallies.entries == entries_on(lines[..number])
    invariant every done in lines[..number] { done.trim().is_empty() or entry_on(done) is not none }

    number += 1
    if line.trim().is_empty() { continue }
    entry = parse_line(line) catch problem { fail BadLine { number, problem } }
    if not tallies.add(entry) { fail BadLine { number, problem: :count_too_high } }
  }

  tallies.ranked()
}
