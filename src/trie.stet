// An index of the phrases' letters. A node stands for a prefix, and holds the phrases that start
// with it. The nodes are stored a level at a time, so each one's children are next to each other.
import ./groups { Group, is_ending, is_least, is_split }
import ./phrases { Rank, no_phrase }

pub type Node = u32
pub const root: Node = 0

// `keys` has each phrase's letters, and the other lists have an item for each node.
pub type Trie {
  letters: List<Char>,       // the last letter of its prefix
  best: List<Rank>,          // the most popular phrase that it holds
  endings: List<Rank>,       // the phrase that's just its prefix
  child_starts: List<Node>,  // its first child, with one more item for where the last node's end
  groups: ProofOnly<List<Group>>,
  pub readonly keys: ProofOnly<List<List<Char>>>,
}
  claim @keys.size < no_phrase and 0 < @groups.size <= u32.max_value()
  claim @groups[root].depth == 0
  claim every rank: Rank { @groups[root].ranks.has(rank) == (rank < @keys.size) }
  claim describes(@letters, @best, @keys, @groups)
  claim @endings.size == @groups.size and links(@endings, @child_starts, @keys, @groups)

// Whether each node has its group's letter and best phrase.
spec fn describes(letters: [Char], best: [Rank], keys: [List<Char>], groups: [Group]) -> Bool {
  letters.size == groups.size and best.size == groups.size and every node in 0..groups.size {
    letters[node] == groups[node].letter
      and is_least(best[node], groups[node].ranks)
      and every rank in groups[node].ranks {
        rank < keys.size and keys[rank].size >= groups[node].depth
      }
  }
}

// Whether the nodes that have an ending so far have the right one, and the right children.
spec fn links(endings: [Rank], starts: [Node], keys: [List<Char>], groups: [Group]) -> Bool {
  endings.size <= groups.size
    and starts.size == endings.size + 1
    and every node in 0..endings.size {
      node < starts[node] <= starts[node + 1] <= groups.size
        and is_ending(keys, groups[node], endings[node])
        and is_split(keys, groups[node], groups[starts[node]..starts[node + 1]])
    }
}

pub fn Trie.has(self, node: Node) -> Bool { node < @letters.size }

// The number of letters in the node's prefix.
pub spec fn Trie.depth(self, node: Node) -> Int {
  if @has(node) { @groups[node].depth } else { 0 }
}

pub spec fn Trie.holds(self, node: Node, rank: Rank) -> Bool {
  @has(node) and @groups[node].ranks.has(rank)
}

// `keys` has each phrase's letters, by rank. No two may be the same.
pub fn Trie.new(keys: [List<Char>]) -> Trie {
  require keys.size < no_phrase
  claim result.keys == keys

  everything = groups.everything(keys)
  var letters: List<Char> = [everything.letter], best: List<Rank> = [everything.best()]
  var endings = List<Rank>(), child_starts: List<Node> = [1]
  spec first = everything
  spec var all: [Group] = [first]
  var waiting = Deque.of([everything])
  while waiting.pop_front() is some(group) {
    invariant all.size > 0 and all[0] == first and describes(letters, best, keys, all)
    invariant links(endings, child_starts, keys, all) and child_starts[endings.size] == all.size
    invariant waiting.items() == all[endings.size..]

    children = groups.split(keys, group)
    endings.push(groups.ending(keys, group))
    letters.append(children.map(child => child.letter))
    best.append(children.map(child => child.best()))
    child_starts.push(Node(letters.size))
    spec all = all + children
    for child in take children { waiting.push_back(child) }
  }

  Trie { letters, best, endings, child_starts, groups: proof_only(all), keys: proof_only(keys) }
}

// Returns the first of the node's children, and the node after its last.
pub fn Trie.children(self, node: Node) -> (Node, Node) {
  require @has(node)
  claim node < result.0 <= result.1
  claim every child in result.0..result.1 { @has(child) and @depth(child) == @depth(node) + 1 }
  claim every rank: Rank {
    (any child in result.0..result.1 { @holds(child, rank) })
      == (@holds(node, rank) and @keys[rank].size > @depth(node))
  }

  (@child_starts[node], @child_starts[Int(node) + 1])
}

pub fn Trie.child(self, node: Node, letter: Char) -> Node? {
  require @has(node)
  claim if result is some(child) { @has(child) and @depth(child) == @depth(node) + 1 }
  claim every rank: Rank {
    (result is some(child) and @holds(child, rank))
      == (@holds(node, rank) and @keys[rank].get(@depth(node)) == letter)
  }

  (start, end) = @children(node)
  at = Int(start) + @letters[start..end].partition_point(other => other < letter)
  if at < end and @letters[at] == letter { Node(at) } else { none }
}

// Returns the best rank that the node holds, leaving out those before `from`, or else `no_phrase`.
// It only descends toward the phrases that are left out, so it's quick while those are few.
pub fn Trie.best_from(self, node: Node, from: Rank) -> Rank {
  require @has(node)
  decreases u32.max_value() - node
  claim terminates
  claim result == no_phrase or (result >= from and @holds(node, result))
  claim every rank: Rank {
    if rank >= from and @holds(node, rank) { result <= rank }
  }

  if @best[node] >= from { return @best[node] }

  var best = if @endings[node] >= from { @endings[node] } else { no_phrase }
  (start, end) = @children(node)
  for child in start..end {
    invariant @endings[node] < from or best <= @endings[node]
    invariant every earlier in start..child {
      every rank: Rank {
        if rank >= from and @holds(earlier, rank) { best <= rank }
      }
    }

    // allow(deep-input): the trie is only as deep as the longest phrase, which has 256 letters
    best = min(best, @best_from(child, from))
  }

  best
}
