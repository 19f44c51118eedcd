// What a word is: a longest run of letters, combining marks and numbers, apart from emoji endings.
import unicode
import ./rising { is_rising }

// Unicode calls these combining marks, but they belong to the emoji before them.
fn is_emoji_ending(c: Char) -> Bool { c is '\u{fe0e}' | '\u{fe0f}' | '\u{20e3}' }

pub fn is_word_letter(c: Char) -> Bool {
  unicode.category(c).label.get(0) is some('L' | 'M' | 'N') and not is_emoji_ending(c)
}

pub spec fn is_word_start(key: [Char], at: Int) -> Bool {
  0 <= at < key.size and is_word_letter(key[at]) and (at == 0 or not is_word_letter(key[at - 1]))
}

pub fn starts_at(key: [Char], at: Size) -> Bool {
  require at < key.size
  claim result == is_word_start(key, at)

  is_word_letter(key[at]) and (at == 0 or not is_word_letter(key[at - 1]))
}

// Returns where each word begins, in order.
pub fn starts(key: [Char]) -> List<Size> {
  claim every at: Size { result.has(at) == is_word_start(key, at) }
  claim is_rising(result)

  var found = List<Size>()
  for at in 0..key.size {
    invariant every start: Size {
      found.has(start) == (start < at and is_word_start(key, start))
    }

    if starts_at(key, at) { found.push(at) }
  }

  found
}

pub spec fn words_of(text: [Char]) -> [[Char]] {
  text.split_where(letter => not is_word_letter(letter)).filter(word => word.size > 0)
}

pub fn split(text: [Char]) -> List<[Char]> {
  claim result == words_of(text)
  claim every word in result { word.size > 0 and word.all(letter => is_word_letter(letter)) }

  text.split_where(letter => not is_word_letter(letter)).filter(word => word.size > 0)
}
