// A scattered match, in which each typed word begins a different word of the phrase.
import ./words { is_word_start, words_of }

pub spec fn begins(word: [Char], key: [Char], at: Int) -> Bool {
  is_word_start(key, at) and word.is_prefix_of(key[at..])
}

// Whether `places` has a different word of the key for each typed word, which that one begins.
pub spec fn is_placing(places: [Size], typed_words: [[Char]], key: [Char]) -> Bool {
  places.size == typed_words.size
    and (every i, word in typed_words { begins(word, key, places[i]) })
    and every j in 0..places.size {
      every i in 0..j { places[i] != places[j] }
    }
}

pub spec fn can_place(typed_words: [[Char]], key: [Char]) -> Bool {
  any places: List<Size> { is_placing(places, typed_words, key) }
}

pub spec fn is_scattered(typed: [Char], key: [Char]) -> Bool {
  words_of(typed).size > 0 and can_place(words_of(typed), key)
}

// Whether a typed word only passed over one that it begins if a word at least as long took that.
spec fn is_first_choice(places: [Size], typed_words: [[Char]], key: [Char]) -> Bool {
  every i, word in typed_words {
    every at in 0..places[i] {
      if begins(word, key, at) {
        any other in 0..places.size { places[other] == at and typed_words[other].size >= word.size }
      }
    }
  }
}

fn longest_first(typed_words: [[Char]]) -> List<Size> {
  var order = List.filled_by(typed_words.size, i => Size(i))
  order.sort_by(i => -typed_words[i].size)
  order
}

// Returns where in the key each typed word goes, or none if they can't all be placed. Longer words
// choose first, since a shorter one that wanted the same place would fit any other of theirs.
pub fn place(typed_words: [[Char]], key: [Char]) -> List<Size>? {
  claim (result is not none) == can_place(typed_words, key)
  claim if result is some(places) {
    is_placing(places, typed_words, key) and is_first_choice(places, typed_words, key)
  }

  var free = words.starts(key)
  if free.size < typed_words.size { return none }

  var places = List.filled(typed_words.size, Size(0))
  for i in longest_first(typed_words) {
    choice = try free.find_where(at => key[at..].starts_with(typed_words[i]))
    places[i] = free.remove(choice)
  }

  places
}

spec fn is_covered(at: Int, places: [Size], typed_words: [[Char]]) -> Bool {
  any i in 0..places.size { places[i] <= at < places[i] + typed_words[i].size }
}

// Whether the marks are just each typed word's own letters, in the word that it chose.
pub spec fn is_scattered_marking(marked: [Size], typed: [Char], key: [Char]) -> Bool {
  any places: List<Size> {
    is_placing(places, words_of(typed), key)
      and is_first_choice(places, words_of(typed), key)
      and every at: Size { marked.has(at) == is_covered(at, places, words_of(typed)) }
  }
}

// Returns the positions in `key` of the typed words' letters, in rising order.
pub fn positions(typed: [Char], key: [Char]) -> List<Size>? {
  claim if is_scattered(typed, key) { result is not none }
  claim if result is some(marked) { is_scattered_marking(marked, typed, key) }

  typed_words = words.split(typed)
  places = try place(typed_words, key)
  List
    .filled_by(key.size, at => Size(at))
    .filter(at => any i in 0..places.size { places[i] <= at < places[i] + typed_words[i].size })
}
