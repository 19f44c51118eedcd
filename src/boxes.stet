// The search boxes of one connection. Each has at most one request, its newest, and those that
// await an answer take turns at one step of their search each.
import ./protocol { BoxName, Refusal, Request, RequestNumber, Typed }
import ./ranking { Match }
import ./search { Search }
import ./trie { Trie }

pub const max_boxes = 2000

type SearchBox { newest: RequestNumber, is_waiting: Bool = false, search: Search }

pub type Boxes {
  trie: Frozen<Trie>,
  open: Map<Text, SearchBox> = Map(),
  line: Deque<BoxName> = Deque(),  // the boxes that are waiting, in the order of their turns
}

pub data Answer { request: Request, typed: List<Char>, matches: List<Match> }

pub fn Boxes.new(take trie: Frozen<Trie>) -> Boxes { Boxes { trie } }

pub fn Boxes.has_work(self) -> Bool { not @line.is_empty() }

// Replaces the box's request, and opens the box if it's new. Returns a refusal if no answer will
// follow.
pub fn Boxes.ask(edit self, request: Request, take typed: Typed) -> Refusal? {
  if @open.get(request.box) is some(box) {
    if request.number <= box.newest { return :stale }
  } else {
    if @open.size >= max_boxes { return :too_many_boxes }
    @open[request.box] = SearchBox { newest: request.number, search: Search.new(@trie, []) }
  }

  edit box = @open[request.box]
  box.newest = request.number
  match take typed {
    :letters(letters) => {
      box.search.retype(letters)

      // A box that's in line keeps its place, so typing neither gains it turns nor loses it any.
      if not box.is_waiting { @line.push_back(request.box) }
      box.is_waiting = true
      none
    }

    // The box no longer holds the older text, so its suggestions aren't wanted either.
    :unreadable(refusal) => {
      if box.is_waiting { @line.retain(name => name != request.box) }
      box.is_waiting = false
      refusal
    }
  }
}

// Drops the box's request and all that's known about it.
pub fn Boxes.close(edit self, name: Str) {
  if @open.swap_remove(name) is some(box) and box.is_waiting {
    @line.retain(other => other != name)
  }
}

// Gives the first box in line one step. Returns its answer if that finished its search.
pub fn Boxes.take_turn(edit self) -> Answer? {
  name = try @line.pop_front()
  edit box = @open[name]
  box.search.step()
  if not box.search.is_done() {
    @line.push_back(name)
    return none
  }

  box.is_waiting = false
  Answer {
    request: Request { box: name, number: box.newest },
    typed: box.search.typed(),
    matches: box.search.matches(),
  }
}
