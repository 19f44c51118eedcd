// A slow, simple version of the search, written from the rules in README.md. It shares no code with
// the real one, and mustn't, or one slip would change both.

// With so few letters, generated words often nearly match.
pub table Letter | char: Char {
  a              | 'a'
  b              | 'b'
  c              | 'c'
  space          | ' '
}

pub fn spelled(word: [Letter]) -> List<Char> { word.map(letter => letter.char) }

pub fn distinct_keys(words: [List<Letter>]) -> List<List<Char>> {
  Set.of(words.map(spelled)).keys()
}

// The fewest wrong, missing, extra or swapped letters between `typed` and a prefix of `key`.
pub fn distance(typed: [Char], key: [Char]) -> Int {
  var costs = List.filled_by(typed.size + 1, i => List.filled_by(key.size + 1, j => i + j))
  for i in 1..=typed.size {
    for j in 1..=key.size {
      diagonal = costs[i - 1][j - 1] + Int(typed[i - 1] != key[j - 1])
      costs[i][j] = min(diagonal, min(costs[i - 1][j], costs[i][j - 1]) + 1)
      if i > 1 and j > 1 and typed[i - 1] == key[j - 2] and typed[i - 2] == key[j - 1] {
        costs[i][j] = min(costs[i][j], costs[i - 2][j - 2] + 1)
      }
    }
  }

  costs[typed.size].min() else panic("a row has at least one item")
}

// The tests' other characters are all separators.
fn is_letter(c: Char) -> Bool { c is 'a'..='z' | 'á' | 'à' }

// The tests have no other accented letters.
pub fn unaccented(text: [Char]) -> List<Char> {
  text.map(c => if c is 'á' | 'à' { 'a' } else { c })
}

fn word_starts(key: [Char]) -> List<Int> {
  List
    .filled_by(key.size, at => Int(at))
    .filter(at => is_letter(key[at]) and (at == 0 or not is_letter(key[at - 1])))
}

fn word_at(key: [Char], start: Int) -> List<Char> {
  var end = start
  while end < key.size and is_letter(key[end]) { end += 1 }
  copy key[start..end]
}

fn words(text: [Char]) -> List<List<Char>> { word_starts(text).map(at => word_at(text, at)) }

// Tries every way of giving each typed word a different one that it begins.
fn can_pair(typed: [List<Char>], free: [List<Char>]) -> Bool {
  typed.is_empty() or any i in 0..free.size {
    free[i].starts_with(typed[0]) and can_pair(typed[1..], free[..i] + free[i + 1..])
  }
}

// Trying every way is too slow for long texts, so this counts. Each typed word has to begin as many
// of the key's words as it does typed ones.
pub fn is_scattered(typed: [Char], key: [Char]) -> Bool {
  (wanted, offered) = (words(typed), words(key))
  not wanted.is_empty() and wanted.all(word => {
    wanted.count(other => other.starts_with(word))
      <= offered.count(other => other.starts_with(word))
  })
}

pub fn is_scattered_by_trying(typed: [Char], key: [Char]) -> Bool {
  not words(typed).is_empty() and can_pair(words(typed), words(key))
}

pub fn scattered_marks(typed: [Char], key: [Char]) -> List<Int> {
  var marked = List<Int>()
  for word in words(typed).sorted_by(one => -one.size) {
    start = word_starts(key)
        .first_where(at => not marked.has(at) and word_at(key, at).starts_with(word))
      else panic("no word is free")
    for i in 0..word.size { marked.push(start + i) }
  }

  marked.sorted()
}

// Returns the mistakes of the phrase's best match, whether it's corrected at all, its way (0 for
// start, 1 for inside and 2 for scattered), and where it begins.
pub fn best_match(typed: [Char], key: [Char], any_word: Bool) -> (Int, Bool, Int, Int) {
  (mistakes, way, start) = best_as_spelled(unaccented(typed), unaccented(key), any_word)
  if mistakes == 0 and best_as_spelled(typed, key, any_word) is (0, exact_way, exact_start) {
    return (0, false, exact_way, exact_start)
  }

  (mistakes, true, way, start)
}

fn best_as_spelled(typed: [Char], key: [Char], any_word: Bool) -> (Int, Int, Int) {
  var best = (distance(typed, key), 0, 0)
  if not any_word { return best }
  if best.0 > 0 and is_scattered(typed, key) { best = (0, 2, 0) }
  for at in word_starts(key).filter(start => start > 0) {
    // Two mistakes can't reach any further than this.
    inside = (distance(typed, key[at..].first_items(typed.size + 2)), 1, at)
    if inside < best { best = inside }
  }

  best
}

// Returns the mistakes and the rank of each of the best five phrases.
pub fn best(keys: [List<Char>], typed: [Char], any_word: Bool = false) -> List<(Int, Int)> {
  allowed = if typed.size >= 6 { 2 } else if typed.size >= 3 { 1 } else { 0 }
  var all = List<(Int, Bool, Int, Int)>()
  for rank, key in keys {
    (mistakes, is_corrected, way, _) = best_match(typed, key, any_word)
    if mistakes <= allowed { all.push((mistakes, is_corrected, way, rank)) }
  }

  all.sorted().first_items(5).map(((mistakes, _, _, rank)) => (mistakes, rank))
}

// Returns every word of up to `max_size` letters, the shortest first.
pub fn all_words(alphabet: Str, max_size: Size) -> List<List<Char>> {
  var words: List<List<Char>> = [[]], at = 0
  while words[at].size < max_size {
    for letter in alphabet.chars { words.push(words[at] + [letter]) }
    at += 1
  }

  words
}
