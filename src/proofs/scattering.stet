// Why letting the longest word choose first places the typed words whenever that can be done.
part of scattering

// Whether the typed words in `done` have different places, and each took its first choice.
spec fn are_placed(done: [Size], places: [Size], typed_words: [[Char]], key: [Char]) -> Bool {
  places.size == typed_words.size
    and (every i in done { i < places.size and begins(typed_words[i], key, places[i]) })
    and (every i in done {
      every j in done { i == j or places[i] != places[j] }
    })
    and every i in done {
      every at in 0..places[i] {
        if begins(typed_words[i], key, at) {
          any other in done {
            places[other] == at and typed_words[other].size >= typed_words[i].size
          }
        }
      }
    }
}

spec fn is_taken(at: Int, done: [Size], places: [Size]) -> Bool {
  any i in done { i < places.size and places[i] == at }
}

// Whether `free` has just the key's words that aren't taken, in order.
spec fn are_free(free: [Size], done: [Size], places: [Size], key: [Char]) -> Bool {
  (every at: Size {
    free.has(at) == (is_word_start(key, at) and not is_taken(at, done, places))
  }) and is_rising(free)
}

spec fn agrees(whole: [Size], done: [Size], places: [Size]) -> Bool {
  whole.size == places.size and every i in done { i < places.size and whole[i] == places[i] }
}

// Whether the other words can be placed without moving those in `done`.
spec fn can_finish(done: [Size], places: [Size], typed_words: [[Char]], key: [Char]) -> Bool {
  any whole: List<Size> {
    is_placing(whole, typed_words, key) and agrees(whole, done, places)
  }
}

proof fn needs_a_word_each(typed_words: [[Char]], key: [Char], starts: [Size]) {
  require every at: Size { starts.has(at) == is_word_start(key, at) }
  claim if can_place(typed_words, key) { typed_words.size <= starts.size }

  prove every places: List<Size> {
    if is_placing(places, typed_words, key) { typed_words.size <= starts.size }
  } by {
    pigeonhole(places, at => at, starts)
  }
}

proof fn some_word_is_free(
  free: [Size],
  done: [Size],
  places: [Size],
  typed_words: [[Char]],
  key: [Char],
  i: Size,
) {
  require are_free(free, done, places, key), i < typed_words.size, not done.has(i)
  claim if can_finish(done, places, typed_words, key) {
    any at in free { begins(typed_words[i], key, at) }
  }
}

proof fn take_first_choice(
  free: [Size],
  done: [Size],
  places: [Size],
  typed_words: [[Char]],
  key: [Char],
  i: Size,
  choice: Int,
) {
  require are_placed(done, places, typed_words, key), are_free(free, done, places, key)
  require i < typed_words.size, not done.has(i)
  require every other in done { typed_words[other].size >= typed_words[i].size }
  require 0 <= choice < free.size, begins(typed_words[i], key, free[choice])
  require every earlier in 0..choice { not begins(typed_words[i], key, free[earlier]) }

  spec next = places.with_item_at(i, free[choice])
  claim are_placed(done + [i], next, typed_words, key)
  claim are_free(free.without(choice), done + [i], next, key)

  prove not is_taken(free[choice], done, places)
  prove every at: Size {
    is_taken(at, done + [i], next) == (is_taken(at, done, places) or at == free[choice])
  }

  prove every at in 0..free[choice] {
    if begins(typed_words[i], key, at) { is_taken(at, done, places) }
  }
}

// If another word needs the place that word `i` takes, it's no longer than that one and so begins
// it, and the two can trade places.
proof fn any_choice_will_do(
  done: [Size],
  places: [Size],
  typed_words: [[Char]],
  key: [Char],
  i: Size,
  at: Size,
) {
  require i < typed_words.size, places.size == typed_words.size, not done.has(i)
  require begins(typed_words[i], key, at), not is_taken(at, done, places)
  require every other in 0..typed_words.size {
    done.has(other) or typed_words[other].size <= typed_words[i].size
  }

  spec next = places.with_item_at(i, at)
  claim if can_finish(done, places, typed_words, key) {
    can_finish(done + [i], next, typed_words, key)
  }

  prove every whole: List<Size> {
    if is_placing(whole, typed_words, key) and agrees(whole, done, places) {
      can_finish(done + [i], next, typed_words, key)
    }
  } by {
    spec traded = whole.map(place => if place == at { whole[i] } else { place }).with_item_at(i, at)
    prove every other in 0..whole.size {
      if whole[other] == at { begins(typed_words[other], key, whole[i]) }
    }

    prove is_placing(traded, typed_words, key) and agrees(traded, done + [i], next)
  }
}

proof fn all_are_placed(done: [Size], places: [Size], typed_words: [[Char]], key: [Char]) {
  require are_placed(done, places, typed_words, key)
  require every i in 0..typed_words.size {
    any other in done { other == i }
  }

  claim is_placing(places, typed_words, key) and is_first_choice(places, typed_words, key)
}
