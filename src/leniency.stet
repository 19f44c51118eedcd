// What a user can count on when their accents aren't the list's. This is only for claims.
import ./accents { plain_letter, plain_of }
import ./alignments { Mistakes }
import ./phrases { Rank }
import ./ranking { Match, Scope, Way, allowance, is_best, max_matches }
import ./scattering { is_placing, is_scattered }
import ./spelling { aligns, is_within }
import ./tails { is_inside, is_inside_at }
import ./words { is_word_letter, words_of }

// Say that `meant` matches a phrase as it's spelled, where a wrong accent would be a mistake. Then
// a text that differs from it only in accents has that phrase with no more mistakes than that, or
// else a full list of phrases that have no more.
pub proof fn accents_cost_nothing(
  scope: Scope,
  typed: [Char],
  list: [Match],
  meant: [Char],
  rank: Rank,
  mistakes: Mistakes,
  way: Way,
) {
  require is_best(scope, typed, list), plain_of(typed) == plain_of(meant)
  require scope.has(meant, rank, mistakes, way), mistakes <= allowance(meant)
  claim (any found in list { found.rank == rank and found.mistakes <= mistakes })
    or (list.size == max_matches and every found in list { found.mistakes <= mistakes })

  plain_matches_too(scope, meant, rank, mistakes, way)
  spec corrected = Match { rank, accents: :ignored, mistakes, way }
  is_shown_or_beaten(scope, typed, list, corrected)
}

// If a list shows a phrase with a mistake, every phrase that only needs its accents corrected is
// above it.
pub proof fn accents_come_before_mistakes(
  scope: Scope,
  typed: [Char],
  list: [Match],
  at: Int,
  meant: [Char],
  rank: Rank,
  way: Way,
) {
  require is_best(scope, typed, list), 0 <= at < list.size, list[at].mistakes > 0
  require plain_of(typed) == plain_of(meant), scope.has(meant, rank, 0, way)
  claim any above in list[..at] { above.rank == rank and above.mistakes == 0 }

  accents_cost_nothing(scope, typed, list, meant, rank, 0, way)
}

proof fn is_shown_or_beaten(scope: Scope, typed: [Char], list: [Match], one: Match) {
  require is_best(scope, typed, list)
  decreases one.grade()
  claim if scope.finds(typed, one) and one.mistakes <= allowance(typed) {
    (any found in list { found.rank == one.rank and found.mistakes <= one.mistakes })
      or (list.size == max_matches and every found in list { found.mistakes <= one.mistakes })
  }

  prove every better: Match {
    if better.rank == one.rank
        and better.grade() < one.grade()
        and scope.finds(typed, better)
        and scope.finds(typed, one)
        and one.mistakes <= allowance(typed) {
      (any found in list { found.rank == one.rank and found.mistakes <= one.mistakes })
        or (list.size == max_matches and every found in list { found.mistakes <= one.mistakes })
    }
  } by {
    is_shown_or_beaten(scope, typed, list, better)
  }
}

// Taking the accents off a text and a phrase never spoils a match.
proof fn plain_matches_too(scope: Scope, text: [Char], rank: Rank, mistakes: Mistakes, way: Way) {
  require scope.has(text, rank, mistakes, way)
  claim scope.plain().has(plain_of(text), rank, mistakes, way)

  spec key = scope.keys[rank]
  plain_is_within(text, key, mistakes)
  plain_is_inside(text, key, mistakes)
  plain_is_scattered(text, key)
}

proof fn plain_aligns(text: [Char], key: [Char], size: Int, mistakes: Int) {
  decreases (text.size, max(mistakes, 0))
  claim if aligns(text, key, size, mistakes) {
    aligns(plain_of(text), plain_of(key), size, mistakes)
  }

  if text.size == 0 or mistakes < 0 { return }
  spec before = text[..text.size - 1]
  prove plain_of(before) == plain_of(text)[..text.size - 1]
  plain_aligns(before, key, size - 1, mistakes)
  if mistakes == 0 { return }
  plain_aligns(before, key, size - 1, mistakes - 1)
  plain_aligns(before, key, size, mistakes - 1)
  plain_aligns(text, key, size - 1, mistakes - 1)
  if text.size > 1 {
    plain_aligns(text[..text.size - 2], key, size - 2, mistakes - 1)
  }
}

proof fn plain_is_within(text: [Char], key: [Char], mistakes: Int) {
  claim if is_within(text, key, mistakes) { is_within(plain_of(text), plain_of(key), mistakes) }

  prove every size: Int {
    if aligns(text, key, size, mistakes) { aligns(plain_of(text), plain_of(key), size, mistakes) }
  } by {
    plain_aligns(text, key, size, mistakes)
  }
}

proof fn plain_is_inside(text: [Char], key: [Char], mistakes: Int) {
  claim if is_inside(text, key, mistakes) { is_inside(plain_of(text), plain_of(key), mistakes) }

  prove every at in 0..key.size {
    if is_inside_at(text, key, at, mistakes) {
      is_inside_at(plain_of(text), plain_of(key), at, mistakes)
    }
  } by {
    plain_is_within(text, key[at..], mistakes)
  }
}

spec fn parts_of(text: [Char]) -> [[Char]] {
  text.split_where(letter => not is_word_letter(letter))
}

proof fn same_parts(text: [Char]) {
  decreases text.size
  claim parts_of(plain_of(text)) == parts_of(text).map(part => plain_of(part))

  prove every letter in text {
    is_word_letter(plain_letter(letter)) == is_word_letter(letter)
  }

  spec first = text.find_where(letter => not is_word_letter(letter))
  prove plain_of(text).find_where(letter => not is_word_letter(letter)) == first
  if first is some(end) {
    prove plain_of(text[end + 1..]) == plain_of(text)[end + 1..]
    prove plain_of(text[..end]) == plain_of(text)[..end]
    prove parts_of(text) == [text[..end]] + parts_of(text[end + 1..])
    prove parts_of(plain_of(text)) == [plain_of(text)[..end]] + parts_of(plain_of(text)[end + 1..])
    same_parts(text[end + 1..])
  }
}

proof fn same_words(parts: [[Char]]) {
  decreases parts.size
  claim parts.map(part => plain_of(part)).filter(word => word.size > 0)
    == parts.filter(word => word.size > 0).map(word => plain_of(word))

  if parts.size > 0 { same_words(parts[..parts.size - 1]) }
}

proof fn plain_is_scattered(text: [Char], key: [Char]) {
  claim if is_scattered(text, key) { is_scattered(plain_of(text), plain_of(key)) }

  same_parts(text)
  same_words(parts_of(text))
  prove words_of(plain_of(text)) == words_of(text).map(word => plain_of(word))
  prove every places: List<Size> {
    if is_placing(places, words_of(text), key) {
      is_placing(places, words_of(plain_of(text)), plain_of(key))
    }
  }
}
