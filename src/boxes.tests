import ./model { Letter }

const keys: List<List<Char>> = [
  "abc", "abcabc", "bca", "aabbcc", "cabbac", "ab", "c", "c ab", "b a ca", "ac bcab",
].map(phrase => phrase.char_list())

fn new_boxes(room: Room = usual_room, any_word: Bool = false) -> Boxes {
  Boxes.new(Index.new(keys, any_word), room)
}

fn Boxes.enter(edit self, box: Str, number: Int, text: Str) -> Refusal? {
  @ask(Request { box, number }, :letters(text.char_list()))
}

// Takes steps until no box is waiting, and returns the requests in the order of their answers.
fn Boxes.finish(edit self, memory: Memory = :ample, input: Input = :open) -> List<Text> {
  var answered = List<Text>()
  while @has_work() {
    if @step(memory, input) is some(answer) {
      answered.push("{answer.request.box} {answer.request.number}")
    }
  }

  answered
}

test "a newer request replaces one that's partway through, even if it's short of room" {
  var boxes = new_boxes(each(usual_room, Room { own: 2, spare: 0 }))
  expect boxes.enter("a", 1, "abcab") is none
  expect boxes.step(:ample, :open) is none
  expect boxes.enter("a", 2, "abcabc") is none
  expect boxes.finish() == ["a 2"]
}

test "a request that isn't the newest is refused, before an answer and after it" {
  var boxes = new_boxes()
  expect boxes.enter("a", 5, "ab") is none
  expect boxes.enter("a", each(4, 5), "a") == :stale
  expect boxes.finish() == ["a 5"]
  expect boxes.enter("a", each(4, 5), "a") == :stale
  expect boxes.finish().is_empty()
}

test "a quick search isn't kept waiting by a slow one that came first" {
  var boxes = new_boxes()
  _ = boxes.enter("slow", 1, "abcabcabcabc")
  _ = boxes.enter("quick", 1, "a")
  expect boxes.finish() == ["quick 1", "slow 1"]
}

test "once the input has ended, the boxes are answered one by one, in their order in line" {
  var boxes = new_boxes(each(usual_room, Room { own: 2, spare: 0 }))
  _ = boxes.enter("slow", 1, "abcabcabcabc")
  _ = boxes.enter("quick", 1, "a")
  expect boxes.finish(each(Memory.all), :ended) == ["slow 1", "quick 1"]
}

test "a box that's retyped at every turn doesn't take another's turns" {
  var boxes = new_boxes()
  _ = boxes.enter("calm", 1, "a")  // This takes three steps.
  for turn in 1..=5 {
    _ = boxes.enter("busy", turn, "abcabcabc")
    expect boxes.step(:ample, :open)?.request.box == if turn == 5 { some("calm") } else { none }
  }
}

test "a box that's partway through its turn can't keep it by typing" {
  var boxes = new_boxes(Room { own: 2, spare: 0 })
  _ = boxes.enter("busy", 1, "abcabcabc")
  _ = boxes.enter("calm", 1, "a")
  expect boxes.step(:ample, :open) is none and boxes.is_mid_turn
  _ = boxes.enter("busy", 2, "abcabcabca")
  expect boxes.finish() == ["calm 1", "busy 2"]
}

test "when there are too many boxes, the open ones still work, and closing one makes room" {
  var boxes = new_boxes()
  for i in 0..max_boxes { expect boxes.enter("box-{i}", 1, "") is none }
  expect boxes.enter("late", 1, "") == :too_many_boxes
  expect boxes.enter("box-0", 2, "") is none
  boxes.close("box-1")
  expect boxes.enter("late", 1, "") is none
  expect boxes.finish().size == max_boxes
}

fn Boxes.saved(self, name: Str) -> i128 { @open[name].search.saved_size() }

test "a box is answered when another has all the spare room, which closing gives back" {
  var roomy = new_boxes()
  _ = roomy.enter("a", 1, "abcabc")
  _ = roomy.finish()
  needed = roomy.saved("a")

  var boxes = new_boxes(Room { own: 2, spare: u32(needed - 2) })
  _ = boxes.enter("first", 1, "abcabc")
  expect boxes.finish() == ["first 1"]
  _ = boxes.enter("second", 1, "abcabc")
  expect boxes.finish() == ["second 1"]
  expect boxes.saved("first") == needed and boxes.saved("second") <= 2

  boxes.close("first")
  _ = boxes.enter("second", 2, "abcabc")
  expect boxes.finish() == ["second 2"] and boxes.saved("second") == needed
}

test "every box keeps the work that fits its own room, whatever the others have borrowed" {
  var boxes = new_boxes(Room { own: 12, spare: each(0, 10, 1000) })
  memory = each(Memory.ample, Memory.low)
  for box in ["a", "b", "c"] { _ = boxes.enter(box, 1, "abcabc") }
  _ = boxes.enter("small", 1, "ab")  // This has a cell of one spot for each of its three prefixes.
  while boxes.has_work() { _ = boxes.step(memory, :open) }
  expect boxes.saved("small") == 12
}

test "while it may not borrow, a box gives back what it had" {
  var boxes = new_boxes(Room { own: 2, spare: 1000 })
  _ = boxes.enter("a", 1, "abcabc")
  expect boxes.finish() == ["a 1"] and boxes.lent > 0
  _ = boxes.enter("a", 2, "abcabca")
  while boxes.has_work() { _ = boxes.step(:low, :open) }
  expect boxes.lent == 0
}

test "while memory is exhausted, a box is answered and keeps nothing" {
  var boxes = new_boxes()
  _ = boxes.enter("a", 1, "abcabc")
  expect boxes.finish() == ["a 1"] and boxes.saved("a") > 0
  _ = boxes.enter("a", 2, each("", "abcabca", "xxxxxxxx"))
  expect boxes.finish(:exhausted) == ["a 2"] and boxes.saved("a") == 0
}

// Each word is in thousands of phrases, and they're never together.
fn boxes_with_long_scans(room: Room) -> Boxes {
  phrases = List.filled_by(8000, i => "{if i % 2 == 0 { "red" } else { "blue" }} {i}")
  Boxes.new(Index.new(phrases.map(phrase => phrase.char_list()), any_word: true), room)
}

test "a long scan takes turns and can be replaced, however little room there is" {
  memory = each(Memory.all)
  var boxes = boxes_with_long_scans(each(usual_room, Room { own: 2, spare: 0 }))
  _ = boxes.enter("slow", 1, "red blue")
  while not boxes.open["slow"].search.is_scanning() { _ = boxes.step(memory, :open) }

  _ = boxes.enter("quick", 1, "")
  while boxes.step(memory, :open) is none {
    expect boxes.line[0] == "quick" or boxes.saved("slow") <= boxes.room.own
  }

  expect boxes.open["slow"].search.is_scanning() and not boxes.is_mid_turn
  expect memory is not :exhausted or boxes.saved("slow") == 0

  _ = boxes.enter("slow", 2, "red")
  expect boxes.finish(memory) == ["slow 2"]
}

type Name = left | middle | right
type Event = ask(Name, u8, List<Letter>) | garble(Name, u8) | close(Name) | steps(u8, Memory)

// The model: each open box's highest number, and the text that it's still owed an answer for.
data Ledger { any_word: Bool, newest: Map<Text, Int> = Map(), owed: Map<Text, List<Char>> = Map() }

fn Ledger.check_ask(edit self, edit boxes: Boxes, box: Str, number: Int, text: List<Char>?) {
  typed: Typed = if text is some(letters) { :letters(letters) } else { :unreadable(:bad_text) }
  refusal = boxes.ask(Request { box, number }, typed)
  if number <= (@newest.get(box) else -1) {
    expect refusal == :stale
    return
  }

  @newest[box] = number
  @owed.swap_remove(box)
  if text is some(letters) { @owed[box] = letters }
  expect refusal == if text is none { some(Refusal.bad_text) } else { none }
}

fn Ledger.check_step(edit self, edit boxes: Boxes, memory: Memory, input: Input = :open) {
  expect boxes.has_work() == not @owed.is_empty()
  if not boxes.has_work() { return }
  answer = boxes.step(memory, input) else return
  expect @newest.get(answer.request.box) == Int(answer.request.number)
  expect @owed.swap_remove(answer.request.box) == answer.typed
  found = answer.matches.map(one => (Int(one.mistakes), Int(one.rank)))
  expect found == model.best(keys, answer.typed, @any_word)
}

test "however boxes interleave, just each one's newest request is answered, once" (
  events: List<Event>,
  tight: (u8, u8)?,
  last_memory: Memory,
  last_input: Input,
) {
  room = tight.map(((own, spare)) => Room { own: own % 64, spare }) else usual_room
  any_word = each(false, true)
  var boxes = new_boxes(room, any_word), ledger = Ledger { any_word }
  for event in events {
    match event {
      :ask(box, number, word) => ledger.check_ask(edit boxes, box.name, number, model.spelled(word))
      :garble(box, number) => ledger.check_ask(edit boxes, box.name, number, none)
      :close(box) => {
        boxes.close(box.name)
        ledger.newest.swap_remove(box.name)
        ledger.owed.swap_remove(box.name)
      }
      :steps(count, memory) => for _ in 0..count { ledger.check_step(edit boxes, memory) }
    }
  }

  while boxes.has_work() { ledger.check_step(edit boxes, last_memory, last_input) }
  expect ledger.owed.is_empty()
}
