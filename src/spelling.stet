// What a typing mistake is. This is only for claims, so it can be slow and obvious.

// Whether `typed` is the first `size` letters of `key`, but for at most that many mistakes. `size`
// may go past the key's end, where every letter is wrong, and so costs as much as an extra one.
pub spec fn aligns(typed: [Char], key: [Char], size: Int, mistakes: Int) -> Bool {
  decreases (typed.size, max(mistakes, 0))

  if size < 0 or mistakes < 0 { return false }
  if typed.size == 0 { return size <= mistakes }

  before = typed[..typed.size - 1]
  last = typed[typed.size - 1]
  is_right = key.get(size - 1) == last and aligns(before, key, size - 1, mistakes)
  if mistakes == 0 { return is_right }

  is_wrong = aligns(before, key, size - 1, mistakes - 1)
  is_extra = aligns(before, key, size, mistakes - 1)
  is_missing = aligns(typed, key, size - 1, mistakes - 1)
  is_swapped = typed.size > 1
    and key.get(size - 2) == last
    and key.get(size - 1) == typed[typed.size - 2]
    and aligns(typed[..typed.size - 2], key, size - 2, mistakes - 1)
  is_right or is_wrong or is_extra or is_missing or is_swapped
}

// Whether `key` starts with `typed`, but for at most that many mistakes.
pub spec fn is_within(typed: [Char], key: [Char], mistakes: Int) -> Bool {
  any size: Int { aligns(typed, key, size, mistakes) }
}

pub proof fn no_mistakes_is_a_prefix(typed: [Char], key: [Char]) {
  require typed.size <= Int.max_value()
  claim is_within(typed, key, 0) == typed.is_prefix_of(key)

  aligns_exactly(typed, key, typed.size)
}

proof fn aligns_exactly(typed: [Char], key: [Char], size: Int) {
  decreases typed.size
  claim aligns(typed, key, size, 0) == (size == typed.size and typed.is_prefix_of(key))

  if typed.size > 0 { aligns_exactly(typed[..typed.size - 1], key, size - 1) }
}
