// Finds the most popular scattered matches, by going down the phrases a batch at a time. It keeps
// only its place and what it has found, so it needs no room for saved work, however long it takes.
import ./phrases { Rank, no_phrase }
import ./postings { Postings }
import ./ranking { max_matches }
import ./rising { is_rising }
import ./scattering { has_words, is_scattered }
import ./words

// How many of the rarest word's phrases one step looks at.
const batch_size = 256

pub type Scan {
  pub readonly postings: Frozen<Postings>,
  pub readonly typed: Frozen<List<Char>>,
  pub readonly found: List<Rank> = [],
  pub readonly next: Rank = 0,
}
  // It has just the matches that it has passed, whatever was typed before.
  claim @next <= @postings.keys.size and @found.size <= max_matches and is_rising(@found)
  claim every rank: Rank {
    @found.has(rank) == (rank < @next and is_scattered(@typed, @postings.keys[rank]))
  }

pub fn Scan.new(take postings: Frozen<Postings>, take typed: Frozen<List<Char>>) -> Scan {
  claim identical(result.postings, old postings) and result.typed == old typed

  Scan { postings, typed }
}

// Whether each of the older text's words begins the newer one's word in the same position. If so,
// a phrase that didn't match before can't now.
fn is_narrower(newer: [[Char]], older: [[Char]]) -> Bool {
  0 < older.size <= newer.size and every i, word in older { newer[i].starts_with(word) }
}

// Changes the text. If that only added to its words, the scan carries on from where it was.
pub fn Scan.retype(edit self, take typed: Frozen<List<Char>>) {
  claim identical(@postings, old @postings) and @typed == old typed

  typed_words = words.split(typed)
  if is_narrower(typed_words, words.split(@typed)) {
    prove every key in @postings.keys.value {
      if is_scattered(typed, key) { is_scattered(@typed, key) }
    } by {
      scattering.narrower_matches_less(words.words_of(typed), words.words_of(@typed), key)
    }

    @found.retain(rank => scattering.place(typed_words, @postings.keys[rank]) is not none)
  } else {
    @found.clear()
    @next = 0
  }

  @typed = typed
}

pub fn Scan.is_done(self) -> Bool { @found.size == max_matches or @next == @postings.keys.size }

pub fn Scan.step(edit self) {
  require not @is_done()
  claim identical(@postings, old @postings) and @typed == old @typed and @next > old @next

  typed_words = words.split(@typed)
  if typed_words.is_empty() {
    @next = Rank(@postings.keys.size)
    return
  }

  batch = @postings.candidates(typed_words, @next, batch_size)
  prove every key in @postings.keys.value {
    if is_scattered(@typed, key) { has_words(typed_words, key) }
  }

  for at, rank in batch.ranks {
    invariant @found.size < max_matches and is_rising(@found)
    invariant every earlier in @found { earlier < old @next or batch.ranks[..at].has(earlier) }
    invariant every other: Rank {
      @found.has(other)
        == ((other < old @next or batch.ranks[..at].has(other))
          and is_scattered(@typed, @postings.keys[other]))
    }

    prove every other: Rank {
      batch.ranks[..at].has(other) == (other < rank and batch.ranks.has(other))
    }

    if scattering.place(typed_words, @postings.keys[rank]) is none { continue }
    @found.push(rank)
    if @found.size == max_matches {
      @next = rank + 1
      return
    }
  }

  @next = batch.end
}

// Returns the best match that it has found from `from` on, or else `no_phrase`.
pub fn Scan.best_from(self, from: Rank) -> Rank {
  claim result == no_phrase or (from <= result and @found.has(result))
  claim every rank in @found { rank < from or result <= rank }

  @found.first_where(rank => rank >= from) else no_phrase
}
