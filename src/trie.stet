// An index of the phrases' letters. A node stands for a prefix, and holds the phrases that start
// with it. The nodes are stored a level at a time, so each one's children are next to each other.
import ./phrases { Rank }

pub type Node = u32
pub const root: Node = 0

// This is worse than any phrase's rank, so it loses every comparison.
pub const no_phrase: Rank = u32.max_value()

// These lists have an item for each node.
pub type Trie {
  letters: List<Char>,  // the last letter of its prefix, which rises from one sibling to the next
  best: List<Rank>,  // the most popular phrase that it holds
  endings: List<Rank>,  // the phrase that's just its prefix
  child_starts: List<Node>,  // its first child, with one more item for where the last node's end
}

// `keys` has each phrase's letters, by rank. No two may be the same.
pub fn Trie.new(keys: [List<Char>]) -> Trie {
  require keys.size < no_phrase

  var letters: List<Char> = ['\0'], best: List<Rank> = [if keys.is_empty() { no_phrase } else { 0 }]
  var endings = List<Rank>(), child_starts: List<Node> = [1]
  var waiting = Deque<Group>()
  waiting.push_back(Group { depth: 0, ranks: List.filled_by(keys.size, rank => Rank(rank)) })
  while waiting.pop_front() is some(group) {
    endings.push(ending(keys, group))
    for child in split(keys, group) {
      letters.push(keys[child.ranks[0]][group.depth])
      best.push(child.ranks[0])
      waiting.push_back(child)
    }

    child_starts.push(Node(letters.size))
  }

  Trie { letters, best, endings, child_starts }
}

// The phrases of a node whose prefix has `depth` letters, the most popular first.
data Group { depth: Size, ranks: List<Rank> }

fn ending(keys: [List<Char>], group: Group) -> Rank {
  match group.ranks.filter(rank => keys[rank].size == group.depth) {
    [] => no_phrase
    [rank] => rank
    else => panic("two phrases have the same letters")
  }
}

// Divides the phrases that go on past the prefix by their next letter.
fn split(keys: [List<Char>], group: Group) -> List<Group> {
  var longer = group.ranks.filter(rank => keys[rank].size > group.depth)
  longer.sort_by_int(rank => Int(keys[rank][group.depth]))
  longer
    .chunks_by(rank => keys[rank][group.depth])
    .map(run => Group { depth: group.depth + 1, ranks: run })
}

// Returns the first of the node's children, and the node after its last.
pub fn Trie.children(self, node: Node) -> (Node, Node) {
  (@child_starts[node], @child_starts[Int(node) + 1])
}

pub fn Trie.child(self, node: Node, letter: Char) -> Node? {
  (start, end) = @children(node)
  at = Int(start) + @letters[start..end].partition_point(other => other < letter)
  if at < end and @letters[at] == letter { Node(at) } else { none }
}

// Returns the best rank that the node holds, leaving out those before `from`, or else `no_phrase`.
// It only descends toward the phrases that are left out, so it's quick while those are few.
pub fn Trie.best_from(self, node: Node, from: Rank) -> Rank {
  if @best[node] >= from { return @best[node] }

  var best = if @endings[node] >= from { @endings[node] } else { no_phrase }
  (start, end) = @children(node)
  for child in start..end { best = min(best, @best_from(child, from)) }
  best
}
