// A match, read from its first letter on, as marks.stet reads it. spelling.stet defines one from
// its last letter back, as the search needs. These lemmas lead from that definition to this one.
import ./spelling { aligns, is_within }

// Whether the key's letters from `at` on start with `typed`, but for at most that many mistakes.
pub spec fn fits(typed: [Char], key: [Char], at: Int, mistakes: Int) -> Bool {
  decreases (typed.size, max(mistakes, 0))

  if mistakes < 0 { return false }
  if typed.size == 0 { return true }

  is_right = key.get(at) == typed[0] and fits(typed[1..], key, at + 1, mistakes)
  if mistakes == 0 { return is_right }

  is_wrong = fits(typed[1..], key, at + 1, mistakes - 1)
  is_extra = fits(typed[1..], key, at, mistakes - 1)
  is_missing = fits(typed, key, at + 1, mistakes - 1)
  is_swapped = typed.size > 1
    and key.get(at) == typed[1]
    and key.get(at + 1) == typed[0]
    and fits(typed[2..], key, at + 2, mistakes - 1)
  is_right or is_wrong or is_extra or is_missing or is_swapped
}

pub proof fn every_match_fits(typed: [Char], key: [Char], mistakes: Int) {
  require is_within(typed, key, mistakes)
  claim fits(typed, key, 0, mistakes)

  prove every size: Int {
    if aligns(typed, key, size, mistakes) { fits(typed, key, 0, mistakes) }
  } by {
    joined(typed, typed.size, key, size, mistakes, 0)
  }
}

// What fits in a key's letters from `start` on fits that much further along the whole key.
pub proof fn in_whole_key(typed: [Char], key: [Char], start: Int, at: Int, mistakes: Int) {
  require 0 <= start <= key.size, at >= 0
  decreases (typed.size, max(mistakes, 0))
  claim if fits(typed, key[start..], at, mistakes) { fits(typed, key, start + at, mistakes) }

  if typed.size == 0 or mistakes < 0 { return }
  in_whole_key(typed[1..], key, start, at + 1, mistakes)
  if mistakes == 0 { return }
  in_whole_key(typed[1..], key, start, at + 1, mistakes - 1)
  in_whole_key(typed[1..], key, start, at, mistakes - 1)
  in_whole_key(typed, key, start, at + 1, mistakes - 1)
  if typed.size > 1 { in_whole_key(typed[2..], key, start, at + 2, mistakes - 1) }
}

// If the letters before `cut` align, and the rest fit after them, then the whole text fits.
proof fn joined(typed: [Char], cut: Int, key: [Char], size: Int, before: Int, after: Int) {
  require 0 <= cut <= typed.size
  decreases (cut, max(before, 0))
  claim if aligns(typed[..cut], key, size, before) and fits(typed[cut..], key, size, after) {
    fits(typed, key, 0, before + after)
  }

  if size < 0 or before < 0 or after < 0 { return }
  if cut > 0 { joined(typed, cut - 1, key, size - 1, before, after) }
  if before == 0 { return }

  joined(typed, cut, key, size - 1, before - 1, after + 1)
  if cut == 0 {
    more_mistakes(typed, key, 0, after, before + after)
    return
  }

  joined(typed, cut - 1, key, size - 1, before - 1, after + 1)
  joined(typed, cut - 1, key, size, before - 1, after + 1)
  if cut > 1 { joined(typed, cut - 2, key, size - 2, before - 1, after + 1) }
}

proof fn more_mistakes(typed: [Char], key: [Char], at: Int, few: Int, many: Int) {
  require few <= many
  decreases (typed.size, max(few, 0))
  claim if fits(typed, key, at, few) { fits(typed, key, at, many) }

  if typed.size == 0 or few < 0 { return }
  more_mistakes(typed[1..], key, at + 1, few, many)
  if few == 0 { return }
  more_mistakes(typed[1..], key, at + 1, few - 1, many - 1)
  more_mistakes(typed[1..], key, at, few - 1, many - 1)
  more_mistakes(typed, key, at + 1, few - 1, many - 1)
  if typed.size > 1 { more_mistakes(typed[2..], key, at + 2, few - 1, many - 1) }
}

// Passing over a letter of the key costs at most one mistake.
proof fn without_key_letter(typed: [Char], key: [Char], at: Int, mistakes: Int) {
  decreases typed.size
  claim if fits(typed, key, at, mistakes) { fits(typed, key, at + 1, mistakes + 1) }

  if typed.size == 0 { return }
  more_mistakes(typed[1..], key, at + 1, mistakes - 1, mistakes)
  without_key_letter(typed[1..], key, at, mistakes - 1)
}

// So does passing over a typed letter.
proof fn without_typed_letter(typed: [Char], key: [Char], at: Int, mistakes: Int) {
  require typed.size > 0
  decreases max(mistakes, 0)
  claim if fits(typed, key, at, mistakes) { fits(typed[1..], key, at, mistakes + 1) }

  if mistakes <= 0 { return }
  without_typed_letter(typed, key, at + 1, mistakes - 1)
}

// It never helps to count a mistake where the letters are the same.
pub proof fn past_right_letters(typed: [Char], key: [Char], at: Int, same: Int, mistakes: Int) {
  require 0 <= same <= typed.size, every i in 0..same { key.get(at + i) == typed[i] }
  decreases same
  claim if fits(typed, key, at, mistakes) { fits(typed[same..], key, at + same, mistakes) }

  if same == 0 { return }
  without_key_letter(typed[1..], key, at, mistakes - 1)
  without_typed_letter(typed, key, at + 1, mistakes - 1)
  past_right_letters(typed[1..], key, at + 1, same - 1, mistakes)
}
