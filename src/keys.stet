// The keys that a trie is built from: whole phrases, or tails of them. No letters are copied.
import ./phrases { Rank }

// A phrase's letters from `start` on.
pub data Tail { phrase: Rank, start: u16 }

pub spec fn is_tail(phrases: [List<Char>], tail: Tail, key: [Char]) -> Bool {
  tail.phrase < phrases.size
    and tail.start <= phrases[tail.phrase].size
    and key == phrases[tail.phrase][tail.start..]
}

pub spec fn are_within(tails: [Tail], phrases: [List<Char>]) -> Bool {
  every tail in tails {
    tail.phrase < phrases.size and tail.start <= phrases[tail.phrase].size
  }
}

pub type Keys {
  pub readonly phrases: [List<Char>],
  pub readonly tails: [Tail]?,
  pub readonly all: ProofOnly<List<List<Char>>>,
}
  claim if @tails is some(tails) {
    @all.size == tails.size and every rank, tail in tails { is_tail(@phrases, tail, @all[rank]) }
  } else {
    @all == @phrases
  }

pub fn Keys.whole(phrases: [List<Char>]) -> Keys {
  claim result.all == phrases and result.tails is none

  Keys { phrases, tails: none, all: proof_only(phrases) }
}

pub fn Keys.of_tails(phrases: [List<Char>], tails: [Tail]) -> Keys {
  proved require are_within(tails, phrases)
  claim result.phrases == phrases and result.tails == tails

  Keys { phrases, tails, all: proof_only(tails.map(tail => phrases[tail.phrase][tail.start..])) }
}

pub fn Keys.count(self) -> Size {
  claim result == @all.size

  @tails?.size else @phrases.size
}

pub fn Keys.at(self, rank: Rank) -> [Char] {
  require rank < @count()
  claim result == @all[rank]

  tails = @tails else return @phrases[rank]
  @phrases[tails[rank].phrase][tails[rank].start..]
}
