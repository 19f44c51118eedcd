// An index of the phrases' letters. A node stands for a prefix, and holds the phrases that start
// with it. The nodes are stored a level at a time, so each one's children are next to each other.
//
// It can hold tails of the phrases instead. A phrase has many, and a node for each of their letters
// would take room in proportion to the square of its length. So there a node is followed by a run
// of the letters that all of its keys share, which is read from a phrase and isn't stored again.
import ./groups { Group, are_endings, has_letter, is_least, is_split }
import ./keys { Keys, Tail, are_within, is_tail }
import ./phrases { Rank, no_phrase }

pub type Node = u32
pub const root: Node = 0

data Run { phrase: Rank, start: u16, size: u8 }

// `keys` has the letters of each phrase or tail, and a key's rank is its place there. The first
// five lists have an item for each node, except that only a trie of tails has runs.
pub type Trie {
  letters: List<Char>,  // the last letter of its prefix
  best: List<Rank>,     // the best key that it holds
  runs: List<Run>,
  ending_starts: List<u32>,  // where the keys that end with its run are, with one more item
  child_starts: List<Node>,  // its first child, with one more item for where the last node's end
  endings: List<Rank>,
  phrases: Frozen<List<List<Char>>>,  // what the runs are read from
  groups: ProofOnly<List<Group>>,
  pub readonly keys: ProofOnly<List<List<Char>>>,
}
  claim @keys.size < no_phrase and 0 < @groups.size <= u32.max_value()
  claim @groups[root].depth == 0
  claim every rank: Rank { @groups[root].ranks.has(rank) == (rank < @keys.size) }
  claim describes(@letters, @best, @keys, @groups)
  claim are_shared(@runs, @phrases, @keys, @groups)
  claim @child_starts.size == @groups.size + 1 and links(@child_starts, @runs, @keys, @groups)
  claim @ending_starts.size == @groups.size + 1
    and lists_endings(@ending_starts, @endings, @runs, @keys, @groups)

// Whether each node has its group's letter and best phrase.
spec fn describes(letters: [Char], best: [Rank], keys: [List<Char>], groups: [Group]) -> Bool {
  letters.size == groups.size and best.size == groups.size and every node in 0..groups.size {
    letters[node] == groups[node].letter
      and is_least(best[node], groups[node].ranks)
      and every rank in groups[node].ranks {
        rank < keys.size and keys[rank].size >= groups[node].depth
      }
  }
}

// Whether all of each group's keys go on with the letters of its run.
spec fn are_shared(runs: [Run], phrases: [List<Char>], keys: [[Char]], groups: [Group]) -> Bool {
  runs.size <= groups.size
    and every node, run in runs { is_shared(run, phrases, keys, groups[node]) }
}

spec fn is_shared(run: Run, phrases: [List<Char>], keys: [[Char]], group: Group) -> Bool {
  run.phrase < phrases.size and every i in 0..run.size {
    run.start + i < phrases[run.phrase].size and every rank in group.ranks {
      has_letter(keys, rank, group.depth + i, phrases[run.phrase][run.start + i])
    }
  }
}

spec fn size_of_run(runs: [Run], node: Int) -> Int {
  if 0 <= node < runs.size { runs[node].size } else { 0 }
}

// Whether the nodes that have children so far have the right ones.
spec fn links(starts: [Node], runs: [Run], keys: [[Char]], groups: [Group]) -> Bool {
  starts.size <= groups.size + 1 and every node in 0..starts.size - 1 {
    node < starts[node] <= starts[node + 1] <= groups.size
      and is_split(
        keys,
        groups[node],
        groups[node].depth + size_of_run(runs, node),
        groups[starts[node]..starts[node + 1]],
      )
  }
}

// Whether the nodes that have endings so far have the right ones.
spec fn lists_endings(
  starts: [u32],
  endings: [Rank],
  runs: [Run],
  keys: [[Char]],
  groups: [Group],
) -> Bool {
  starts.size <= groups.size + 1 and every node in 0..starts.size - 1 {
    starts[node] <= starts[node + 1] <= endings.size
      and are_endings(
        keys,
        groups[node],
        groups[node].depth + size_of_run(runs, node),
        endings[starts[node]..starts[node + 1]],
      )
  }
}

pub fn Trie.has(self, node: Node) -> Bool { node < @letters.size }

// The number of letters in the node's prefix.
pub spec fn Trie.depth(self, node: Node) -> Int {
  if @has(node) { @groups[node].depth } else { 0 }
}

pub spec fn Trie.holds(self, node: Node, rank: Rank) -> Bool {
  @has(node) and @groups[node].ranks.has(rank)
}

// The number of letters in the node's prefix and its run.
pub spec fn Trie.full_depth(self, node: Node) -> Int { @depth(node) + size_of_run(@runs, node) }

// `keys` has each phrase's letters, by rank.
pub fn Trie.new(keys: [List<Char>]) -> Trie {
  require keys.size < no_phrase
  claim result.keys == keys

  build(Keys.whole(keys), Frozen.of([]))
}

pub fn Trie.of_tails(phrases: Frozen<List<List<Char>>>, tails: [Tail]) -> Trie {
  require tails.size < no_phrase
  proved require are_within(tails, phrases)
  claim result.keys.size == tails.size
  claim every rank, tail in tails { is_tail(phrases, tail, result.keys[rank]) }

  build(Keys.of_tails(phrases, tails), phrases)
}

fn build(source: Keys, take phrases: Frozen<List<List<Char>>>) -> Trie {
  spec keys = source.all
  require source.count() < no_phrase
  proved require source.tails is none or source.phrases == phrases
  claim result.keys == keys

  everything = groups.everything(source)
  var letters: List<Char> = [everything.letter], best: List<Rank> = [everything.best()]
  var runs = List<Run>(), endings = List<Rank>()
  var ending_starts: List<u32> = [0], child_starts: List<Node> = [1]
  endings.reserve(source.count())
  spec first = everything
  spec var all: [Group] = [first]
  var waiting = Deque.of([everything])
  while waiting.pop_front() is some(group) {
    spec done = child_starts.size - 1

    invariant all.size > 0 and all[0] == first and describes(letters, best, keys, all)
    invariant done >= 0 and links(child_starts, runs, keys, all) and child_starts[done] == all.size
    invariant ending_starts.size == done + 1 and ending_starts[done] == endings.size
    invariant lists_endings(ending_starts, endings, runs, keys, all)
    invariant runs.size == (if source.tails is some(tails) and tails.size > 0 { done } else { 0 })
    invariant are_shared(runs, phrases, keys, all)
    invariant waiting.items() == all[done..]

    var size = group.depth
    if source.tails is some(tails) and not tails.is_empty() {
      tail = tails[group.ranks[0]]
      run_size = groups.shared_run(source, group)
      runs.push(Run { phrase: tail.phrase, start: u16(tail.start + group.depth), size: run_size })
      size += run_size
    }

    children = groups.split(source, group, size)
    endings.append(groups.endings(source, group, size))
    ending_starts.push(u32(endings.size))
    letters.append(children.map(child => child.letter))
    best.append(children.map(child => child.best()))
    child_starts.push(Node(letters.size))
    spec all = all + children
    for child in take children { waiting.push_back(child) }
  }

  Trie {
    letters,
    best,
    runs,
    ending_starts,
    child_starts,
    endings,
    phrases,
    groups: proof_only(all),
    keys: proof_only(keys),
  }
}

pub fn Trie.has_runs(self) -> Bool { not @runs.is_empty() }

// Returns the letter that's so far along the node's run, or none if the run ends before that.
pub fn Trie.run_letter(self, node: Node, along: u8) -> Char? {
  require @has(node)
  claim (result is not none) == (@depth(node) + along < @full_depth(node))
  claim if result is some(letter) {
    along < u8.max_value() and every rank: Rank {
      if @holds(node, rank) { @keys[rank].get(@depth(node) + along) == letter }
    }
  }

  run = try @runs.get(node)
  if along < run.size { @phrases[run.phrase][Int(run.start) + along] } else { none }
}

// Returns the first of the node's children, and the node after its last.
pub fn Trie.children(self, node: Node) -> (Node, Node) {
  require @has(node)
  claim node < result.0 <= result.1
  claim every child in result.0..result.1 { @has(child) and @depth(child) == @full_depth(node) + 1 }
  claim every rank: Rank {
    (any child in result.0..result.1 { @holds(child, rank) })
      == (@holds(node, rank) and @keys[rank].size > @full_depth(node))
  }

  (@child_starts[node], @child_starts[Int(node) + 1])
}

pub fn Trie.child(self, node: Node, letter: Char) -> Node? {
  require @has(node)
  claim if result is some(child) { @has(child) and @depth(child) == @full_depth(node) + 1 }
  claim every rank: Rank {
    (result is some(child) and @holds(child, rank))
      == (@holds(node, rank) and @keys[rank].get(@full_depth(node)) == letter)
  }

  (start, end) = @children(node)
  at = Int(start) + @letters[start..end].partition_point(other => other < letter)
  if at < end and @letters[at] == letter { Node(at) } else { none }
}

// Returns the best rank that the node holds, leaving out those before `from`, or else `no_phrase`.
// It only descends toward the phrases that are left out, so it's quick while those are few.
pub fn Trie.best_from(self, node: Node, from: Rank) -> Rank {
  require @has(node)
  decreases u32.max_value() - node
  claim terminates
  claim result == no_phrase or (result >= from and @holds(node, result))
  claim every rank: Rank {
    if rank >= from and @holds(node, rank) { result <= rank }
  }

  if @best[node] >= from { return @best[node] }

  endings = @endings[@ending_starts[node]..@ending_starts[Int(node) + 1]]
  var best = endings.get(endings.partition_point(rank => rank < from)) else no_phrase
  (start, end) = @children(node)
  for child in start..end {
    invariant every rank in endings { rank < from or best <= rank }
    invariant every earlier in start..child {
      every rank: Rank {
        if rank >= from and @holds(earlier, rank) { best <= rank }
      }
    }

    // allow(deep-input): the trie is only as deep as the longest phrase, which has 256 letters
    best = min(best, @best_from(child, from))
  }

  best
}
