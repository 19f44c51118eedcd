// Which letters of a phrase may be marked. marks.stet is proved to mark just such letters.
import ./rising { is_rising }

// Whether `typed` can be read as the key's letters from `at` on, with at most that many mistakes,
// so that the marks are just the letters that were right or swapped.
pub spec fn is_marking(marked: [Size], typed: [Char], key: [Char], at: Int, mistakes: Int) -> Bool {
  decreases (typed.size, max(mistakes, 0))

  if mistakes < 0 { return false }
  if typed.size == 0 { return marked.size == 0 }

  is_right = marked.size > 0
    and marked[0] == at
    and key.get(at) == typed[0]
    and is_marking(marked[1..], typed[1..], key, at + 1, mistakes)
  if mistakes == 0 { return is_right }

  is_wrong = is_marking(marked, typed[1..], key, at + 1, mistakes - 1)
  is_extra = is_marking(marked, typed[1..], key, at, mistakes - 1)
  is_missing = is_marking(marked, typed, key, at + 1, mistakes - 1)
  is_swapped = typed.size > 1
    and marked.size > 1
    and marked[0] == at
    and marked[1] == at + 1
    and key.get(at) == typed[1]
    and key.get(at + 1) == typed[0]
    and is_marking(marked[2..], typed[2..], key, at + 2, mistakes - 1)
  is_right or is_wrong or is_extra or is_missing or is_swapped
}

pub spec fn rise_within(marked: [Size], key: [Char]) -> Bool {
  is_rising(marked) and every mark in marked { mark < key.size }
}

// The marks rise, and end within the phrase and near the length of the text.
pub spec fn stay_near(marked: [Size], typed: [Char], key: [Char], at: Int, mistakes: Int) -> Bool {
  rise_within(marked, key) and every mark in marked { at <= mark < at + typed.size + mistakes }
}

pub spec fn times_marked(letter: Char, marked: [Size], key: [Char]) -> Int {
  marked.count(mark => key.get(mark) == letter)
}

// What a user would notice if the definition above were wrong. No mark strays past the part that
// matched, no letter is marked more often than it was typed, and each mistake costs at most a mark.
pub proof fn marks_are_typed(
  marked: [Size],
  typed: [Char],
  key: [Char],
  at: Int,
  mistakes: Int,
  letter: Char,
) {
  decreases (typed.size, max(mistakes, 0))
  claim if is_marking(marked, typed, key, at, mistakes) {
    stay_near(marked, typed, key, at, mistakes)
      and times_marked(letter, marked, key) <= typed.count_of(letter)
      and typed.size - mistakes <= marked.size <= typed.size
  }

  if typed.size == 0 or mistakes < 0 { return }
  if marked.size > 0 {
    marks_are_typed(marked[1..], typed[1..], key, at + 1, mistakes, letter)
  }

  if mistakes == 0 { return }
  marks_are_typed(marked, typed[1..], key, at + 1, mistakes - 1, letter)
  marks_are_typed(marked, typed[1..], key, at, mistakes - 1, letter)
  marks_are_typed(marked, typed, key, at + 1, mistakes - 1, letter)
  if marked.size > 1 and typed.size > 1 {
    marks_are_typed(marked[2..], typed[2..], key, at + 2, mistakes - 1, letter)
  }
}

// A marking can begin with a run of right letters.
pub proof fn after_right_letters(
  marked: [Size],
  typed: [Char],
  key: [Char],
  at: Int,
  same: Int,
  mistakes: Int,
) {
  require 0 <= same <= min(marked.size, typed.size)
  require every i in 0..same { marked[i] == at + i and key.get(at + i) == typed[i] }
  require is_marking(marked[same..], typed[same..], key, at + same, mistakes)
  decreases same
  claim is_marking(marked, typed, key, at, mistakes)

  if same > 0 {
    after_right_letters(marked[1..], typed[1..], key, at + 1, same - 1, mistakes)
  }
}
