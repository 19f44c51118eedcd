// The search boxes of one connection. Each has at most one request, its newest, and those that
// await an answer take turns at their searches. A turn is one step, or as many as it takes until
// the box's work fits in its room. So only one box at a time has more than that. Once the input has
// ended, they're answered one by one instead.
import ./index { Index }
import ./memory { Memory }
import ./protocol { BoxName, Refusal, Request, RequestNumber, Typed }
import ./ranking { Match, is_best }
import ./search { Search }

pub const max_boxes = 2000

// How many spots of saved work the boxes may keep between turns. Each box has its own room, which
// no other can take, and may borrow what's left of the spare room.
pub data Room { own: u32, spare: u32 }

// A spot has 8 bytes, so these are 32 KB and 128 MB.
pub const usual_room = Room { own: 4096, spare: 16 << 20 }

// Whether the front end may still send. Once it has stopped it may also have gone, and only a reply
// can show that.
pub type Input = open | ended

type SearchBox {
  newest: RequestNumber,
  is_waiting: Bool = false,
  search: Search,
  borrowed: Size = 0,  // its part of the spare room
  last_answered: ProofOnly<Int> = proof_only(-1),
}

pub type Boxes {
  pub readonly index: Index,
  open: Map<BoxName, SearchBox> = Map(),
  line: Deque<BoxName> = Deque(),  // the boxes that are waiting, in the order of their turns
  pub readonly room: Room,
  lent: Size = 0,
  pub readonly is_mid_turn: Bool = false,  // whether the first box in line has begun its turn
}
  claim @open.size <= max_boxes
  claim every name in @line { @open.has(name) }

  // Each box that's owed an answer has one place in line.
  claim every name, box in @open { @line.items().count_of(name) == Int(box.is_waiting) }
  claim every _, box in @open {
    box.search.scope() == @index.scope()
      and box.last_answered <= box.newest
      and if box.is_waiting { box.last_answered < box.newest and not box.search.is_done() }
  }
  claim not (@is_mid_turn and @line.is_empty())
  claim every name, box in @open {
    box.search.saved_size() <= @room.own + box.borrowed or (@is_mid_turn and @line[0] == name)
  }
  claim @lent == @open.values().sum(box => box.borrowed) and @lent <= @room.spare
  claim every method { @room == old @room }

// Whatever is typed, all the work that's saved between turns has a fixed limit.
pub proof fn saved_work_is_limited(boxes: Boxes) {
  require not boxes.is_mid_turn
  claim boxes.open.values().sum(box => box.search.saved_size())
    <= max_boxes * boxes.room.own + boxes.room.spare

  within_loans(boxes.open.values(), boxes.room.own)
}

proof fn within_loans(boxes: [SearchBox], own: u32) {
  require every box in boxes { box.search.saved_size() <= own + box.borrowed }
  claim boxes.sum(box => box.search.saved_size())
    <= boxes.size * own + boxes.sum(box => box.borrowed)

  if boxes.size > 0 { within_loans(boxes[..boxes.size - 1], own) }
}

pub data Answer { request: Request, typed: List<Char>, matches: List<Match> }

// The number of the box's latest answer, or -1 if it has had none since it was opened.
spec fn Boxes.last_answered(self, name: BoxName) -> Int {
  if @open.get(name) is some(box) { box.last_answered } else { -1 }
}

// Whether the box is owed an answer to this very request and text.
spec fn Boxes.owes(self, request: Request, typed: [Char]) -> Bool {
  @open.get(request.box) is some(box)
    and box.is_waiting
    and box.newest == request.number
    and box.search.typed() == typed
}

// Whether every box but the named one has the same request and the same progress as before.
spec fn Boxes.leaves_others(self, before: Boxes, name: BoxName) -> Bool {
  every other: BoxName {
    other == name or identical(@open.get(other), before.open.get(other))
  }
}

pub fn Boxes.new(take index: Index, room: Room) -> Boxes {
  claim identical(result.index, old index) and result.room == room

  Boxes { index, room }
}

pub fn Boxes.has_work(self) -> Bool {
  claim every _, box in @open { result or not box.is_waiting }

  not @line.is_empty()
}

fn Boxes.has_begun_turn(self, name: BoxName) -> Bool { @is_mid_turn and @line[0] == name }

// Replaces the box's request, and opens the box if it's new. Returns a refusal if no answer will
// follow.
pub fn Boxes.ask(edit self, request: Request, take typed: Typed) -> Refusal? {
  spec before = old self
  spec is_stale = before.open.get(request.box) is some(box) and request.number <= box.newest
  spec is_crowded = not before.open.has(request.box) and before.open.size == max_boxes
  claim if is_stale { result == :stale and identical(self, before) }
  claim if is_crowded { result == :too_many_boxes and identical(self, before) }
  claim if not is_stale and not is_crowded {
    match old typed {
      :letters(letters) => result is none and @owes(request, letters)
      :unreadable(refusal) => result == refusal
        and not @open[request.box].is_waiting
        and @open[request.box].newest == request.number
    }
  }

  claim @last_answered(request.box) == before.last_answered(request.box)
  claim @leaves_others(before, request.box) and identical(@index, before.index)

  // No other box is moved back in line. This one can only join it at the end, or leave it. If it
  // had begun its turn, that's over, so it can't keep the others waiting by typing.
  spec ends_turn = before.has_begun_turn(request.box) and not is_stale
  claim @is_mid_turn == (before.is_mid_turn and not ends_turn)
  claim if ends_turn {
    @line.items() == before.line.items()[1..] + if result is none { [request.box] } else { [] }
  } else {
    @line.items() == before.line.items()
      or @line.items() == before.line.items() + [request.box]
      or @line.items() == before.line.items().filter(name => name != request.box)
  }

  if @open.get(request.box) is some(box) {
    if request.number <= box.newest { return :stale }
  } else if @open.size >= max_boxes {
    return :too_many_boxes
  }

  has_begun_turn = @has_begun_turn(request.box)
  edit box = @open.get_or_insert_by(request.box, () => SearchBox {
    newest: request.number,
    search: Search.new(@index, []),
  })

  if has_begun_turn {
    box.search = Search.new(@index, [])  // Its work doesn't fit in its room.
    box.is_waiting = false
    _ = @line.pop_front()
    @is_mid_turn = false
  }

  box.newest = request.number
  match take typed {
    :letters(letters) => {
      box.search.retype(letters)

      // A box that's in line keeps its place, so typing neither gains it turns nor loses it any.
      if not box.is_waiting { @line.push_back(request.box) }
      box.is_waiting = true
      none
    }

    // The box no longer holds the older text, so its suggestions aren't wanted either.
    :unreadable(refusal) => {
      if box.is_waiting { @line.retain(name => name != request.box) }
      box.is_waiting = false
      refusal
    }
  }
}

// Drops the box's request and all that's known about it.
pub fn Boxes.close(edit self, name: BoxName) {
  claim not @open.has(name) and @leaves_others(old self, name) and identical(@index, old @index)
  claim @line.items() == old @line.items()
    or @line.items() == (old @line.items()).filter(other => other != name)

  if @has_begun_turn(name) { @is_mid_turn = false }
  box = @open.swap_remove(name) else return
  @lent -= box.borrowed
  if box.is_waiting { @line.retain(other => other != name) }
}

// Takes a step for the first box in line. Returns its answer if that finished its search.
pub fn Boxes.step(edit self, memory: Memory, input: Input) -> Answer? {
  require @has_work()
  spec before = old self
  spec first = before.line.items()[0]
  claim @leaves_others(before, first) and identical(@index, before.index)
  claim @open.has(first) and @open[first].newest == before.open[first].newest

  // While the input is open, a box only stays first if it has more work than it may keep.
  claim if @is_mid_turn {
    result is none
      and @line.items() == before.line.items()
      and @open[first].search.saved_size() > if memory is :exhausted { 0 } else { @room.own }
  } else if input is :open or result is not none {
    @line.items() == before.line.items()[1..] + if result is none { [first] } else { [] }
  }

  // A front end that may have gone is never more than one search away from a reply.
  claim if input is :ended and result is none { @line.items() == before.line.items() }

  // A scan for scattered words gives way after each step, however long it is.
  claim if before.open[first].search.is_scanning() and @open[first].search.is_scanning() {
    not @is_mid_turn
  }

  // However short of room the box is, a newer request can replace this one after any step.
  claim Search.step.calls.size == 1

  // The answer is the best list for the box's newest request.
  claim if result is some(answer) {
    answer.request.box == first
      and before.owes(answer.request, answer.typed)
      and is_best(@index.scope(), answer.typed, answer.matches)
  }

  // A box never gets older suggestions after newer ones, or the same ones twice.
  claim if result is some(answer) {
    before.last_answered(first) < answer.request.number
      and @last_answered(first) == answer.request.number
  }

  // Otherwise the same search is nearer its end.
  claim if result is none {
    @last_answered(first) == before.last_answered(first)
      and @open[first].search.typed() == before.open[first].search.typed()
      and @open[first].search.steps_left() < before.open[first].search.steps_left()
  }

  claim if memory is :low {
    @is_mid_turn or @open[first].search.saved_size() <= @room.own
  }

  claim if memory is :exhausted { @is_mid_turn or @open[first].search.saved_size() == 0 }

  name = @line.pop_front() else panic("a box is waiting")
  edit box = @open[name]
  lent_to_others = @lent - box.borrowed
  room = match memory {
    :ample => @room.own + (@room.spare - lent_to_others)
    :low => @room.own
    :exhausted => 0
  }

  box.search.step_within(room)
  saved = box.search.saved_size()
  @is_mid_turn = saved > room
  box.borrowed = if @is_mid_turn { 0 } else { Size(max(saved - @room.own, 0)) }
  @lent = lent_to_others + box.borrowed
  if not box.search.is_done() {
    if @is_mid_turn or input is :ended { @line.push_front(name) } else { @line.push_back(name) }
    return none
  }

  box.is_waiting = false
  box.last_answered = proof_only(box.newest)
  Answer {
    request: Request { box: name, number: box.newest },
    typed: box.search.typed(),
    matches: box.search.matches(),
  }
}
