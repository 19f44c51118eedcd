// Reads the list of phrases. Each line has a count, a space or a tab, and a phrase.
import ./letters { max_letters }

// A position in the list of phrases. The most popular has rank 0.
pub type Rank = u32

// This is worse than any phrase's rank, so it loses every comparison.
pub const no_phrase: Rank = u32.max_value()

pub table Problem | message: Literal {
  not_utf8        | "it isn't UTF-8"
  no_count        | "it doesn't begin with a count from 0 to 2^63 - 1"
  no_phrase       | "there's no phrase after the count"
  too_long        | "the phrase has more than 256 letters"
  count_too_high  | "the phrase's counts add up to more than 2^63 - 1"
}

pub data BadLine { number: Int, problem: Problem }

BadLine is Shown {
  fn text(self) -> LogLine { "line {@number} of the phrases is wrong: {@problem.message}" }
}

data Entry { spelling: Text, count: Int }

// All the lines whose phrases differ only in case, and the most popular of those lines.
data Tally { total: Int, favorite: Entry }

const separators = ascii_set(" \t")

fn parse_line(line: [u8]) -> Entry {
  text = (line.utf8() else fail Problem.not_utf8).trim()
  gap = text.find_in(separators) else text.size
  count = text[..gap].to_int() else fail Problem.no_count
  if count < 0 { fail Problem.no_count }

  spelling = letters.composed(text[gap..].trim())
  if spelling.is_empty() { fail Problem.no_phrase }
  if spelling.char_count() > max_letters { fail Problem.too_long }
  Entry { spelling, count }
}

fn add(edit tallies: Map<List<Char>, Tally>, take entry: Entry) {
  edit tally =
    tallies.get_or_insert(letters.folded(entry.spelling), Tally { total: 0, favorite: entry })
  tally.total = tally.total.checked_add(entry.count) else fail Problem.count_too_high
  if entry.count > tally.favorite.count { tally.favorite = entry }
}

// Returns the phrases by rank. Those that are equally popular keep the order of the file.
pub fn parse(file: [u8]) -> List<Text> {
  var tallies = Map<List<Char>, Tally>(), number = 0
  for line in (file.strip_prefix("\u{feff}") else file).split('\n') {
    number += 1
    if line.trim().is_empty() { continue }
    add(edit tallies, parse_line(line)) catch problem { fail BadLine { number, problem } }
  }

  var ranked = tallies.values()
  ranked.sort_by_int(tally => -tally.total)
  ranked.map(tally => copy tally.favorite.spelling)
}
