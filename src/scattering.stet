// A scattered match, in which each typed word begins a different word of the phrase.
part proofs/scattering

import ./marking { rise_within }
import ./rising { is_rising }
import ./words { is_word_start, words_of }

pub spec fn begins(word: [Char], key: [Char], at: Int) -> Bool {
  is_word_start(key, at) and word.is_prefix_of(key[at..])
}

// Whether `places` has a different word of the key for each typed word, which that one begins.
pub spec fn is_placing(places: [Size], typed_words: [[Char]], key: [Char]) -> Bool {
  places.size == typed_words.size
    and (every i, word in typed_words { begins(word, key, places[i]) })
    and every j in 0..places.size {
      every i in 0..j { places[i] != places[j] }
    }
}

pub spec fn can_place(typed_words: [[Char]], key: [Char]) -> Bool {
  any places: List<Size> { is_placing(places, typed_words, key) }
}

pub spec fn is_scattered(typed: [Char], key: [Char]) -> Bool {
  words_of(typed).size > 0 and can_place(words_of(typed), key)
}

// Whether each typed word begins one of the key's, though perhaps the same one as another.
pub spec fn has_words(typed_words: [[Char]], key: [Char]) -> Bool {
  every word in typed_words {
    any at in 0..key.size { begins(word, key, at) }
  }
}

// Whether a typed word only passed over one that it begins if a word at least as long took that.
spec fn is_first_choice(places: [Size], typed_words: [[Char]], key: [Char]) -> Bool {
  every i, word in typed_words {
    every at in 0..places[i] {
      if begins(word, key, at) {
        any other in 0..places.size { places[other] == at and typed_words[other].size >= word.size }
      }
    }
  }
}

// Returns each typed word's index once, with the longest word's first.
fn longest_first(typed_words: [[Char]]) -> List<Size> {
  claim every i: Size { result.has(i) == (i < typed_words.size) }
  claim every j in 0..result.size {
    every i in 0..j {
      result[i] != result[j] and typed_words[result[i]].size >= typed_words[result[j]].size
    }
  }

  var sized = List.filled_by(typed_words.size, i => (Size(i), Size(typed_words[i].size)))
  sized.sort_by_int(((_, size)) => -size)

  sized.map(((i, _)) => i)
}

// Returns where in the key each typed word goes, or none if they can't all be placed. Longer words
// choose first, since a shorter one that wanted the same place would fit any other of theirs.
pub fn place(typed_words: [[Char]], key: [Char]) -> List<Size>? {
  claim (result is not none) == can_place(typed_words, key)
  claim if result is some(places) {
    is_placing(places, typed_words, key) and is_first_choice(places, typed_words, key)
  }

  var free = words.starts(key)
  proof needs_a_word_each(typed_words, key, free)
  if free.size < typed_words.size { return none }

  var places = List.filled(typed_words.size, Size(0))
  order = longest_first(typed_words)
  for turn, i in order {
    spec done = order[..turn]

    // The words that have chosen have their places, and the key's other words are free.
    invariant are_placed(done, places, typed_words, key)
    invariant are_free(free, done, places, key)

    // No choice so far has spoiled a way to place them all.
    invariant if can_place(typed_words, key) { can_finish(done, places, typed_words, key) }

    prove every other in 0..typed_words.size {
      if done.has(other) {
        other != i and typed_words[other].size >= typed_words[i].size
      } else {
        typed_words[other].size <= typed_words[i].size
      }
    }

    proof some_word_is_free(free, done, places, typed_words, key, i)
    choice = try free.find_where(at => key[at..].starts_with(typed_words[i]))
    proof take_first_choice(free, done, places, typed_words, key, i, choice)
    proof any_choice_will_do(done, places, typed_words, key, i, free[choice])
    places[i] = free.remove(choice)
  }

  proof all_are_placed(order, places, typed_words, key)
  places
}

spec fn is_covered(at: Int, places: [Size], typed_words: [[Char]]) -> Bool {
  any i in 0..places.size { places[i] <= at < places[i] + typed_words[i].size }
}

// Whether the marks are just each typed word's own letters, in the word that it chose.
pub spec fn is_scattered_marking(marked: [Size], typed: [Char], key: [Char]) -> Bool {
  any places: List<Size> {
    is_placing(places, words_of(typed), key)
      and is_first_choice(places, words_of(typed), key)
      and every at: Size { marked.has(at) == is_covered(at, places, words_of(typed)) }
  }
}

// Returns the positions in `key` of the typed words' letters, in rising order.
pub fn positions(typed: [Char], key: [Char]) -> List<Size>? {
  claim if is_scattered(typed, key) { result is not none }
  claim if result is some(marked) {
    is_scattered_marking(marked, typed, key) and rise_within(marked, key)
  }

  typed_words = words.split(typed)
  places = try place(typed_words, key)
  var marked = List<Size>()
  for at in 0..key.size {
    invariant every mark: Size {
      marked.has(mark) == (mark < at and is_covered(mark, places, typed_words))
    }

    is_typed = any i in 0..places.size { places[i] <= at < places[i] + typed_words[i].size }
    if is_typed { marked.push(at) }
  }

  prove every at: Size { marked.has(at) == is_covered(at, places, words_of(typed)) }
  marked
}

// A phrase that has the narrower text's words has the wider one's too.
pub proof fn narrower_matches_less(narrower: [[Char]], wider: [[Char]], key: [Char]) {
  require wider.size <= narrower.size, every i, word in wider { word.is_prefix_of(narrower[i]) }
  claim if can_place(narrower, key) { can_place(wider, key) }

  prove every places: List<Size> {
    if is_placing(places, narrower, key) { can_place(wider, key) }
  } by {
    prove is_placing(places[..wider.size], wider, key)
  }
}
