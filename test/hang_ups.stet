// Front ends that have hung up mustn't keep others out. One that still listens gets every answer.
import net
import random
import tasks
import ./support/front_end { FrontEnd, Reply, admitted_with, ask, connect, max_boxes, with_server }
import ./support/texts { chinese, random_word }

const memory_limit: Setting = "320M"

// A search for a whole one of these takes about 10 ms.
fn costly_phrases() -> List<Text> {
  var rng = random.new(7)
  List.filled_by(100_000, _ => List.filled_by(2, _ => random_word(edit rng, 4, chinese)).join(" "))
}

fn ask_for_each(phrases: [Text]) -> Text {
  List.filled_by(phrases.size, i => ask("{i}", 1, phrases[i])).join("")
}

// Returns a front end that has had one answer, or none if the server is full.
fn try_to_join(port: net.Port) -> FrontEnd? {
  var front = connect(port)
  front.socket.add(ask("first", 1, ""))
  if front.is_refused() { none } else { front }
}

// Keeps trying to join, which has to work within five seconds.
fn newcomer(port: net.Port) -> FrontEnd {
  start = Clock.monotonic()
  loop {
    joined = try_to_join(port)
    if Clock.monotonic() - start > 5s { panic("a newcomer was kept out") }
    if take joined is some(front) { return front }
    _ = tasks.sleep(50ms)
  }
}

// It closes only its sending side, and has to get the same answers as fresh searches give.
fn check_still_listening(port: net.Port, take front: FrontEnd, phrases: [Text]) {
  front.socket.add(ask_for_each(phrases))
  Net.shutdown(front.socket)
  var replies = Map<Text, Reply>()
  while front.next() is some(reply) { replies[reply.box] = reply }

  var fresh = newcomer(port)
  for i, phrase in phrases {
    fresh.socket.add(ask("{i}", 1, phrase))
    if replies.get("{i}") != fresh.reply() { panic("a box didn't get a fresh search's answer") }
  }
}

// What a front end does between its last request and closing its socket.
type Parting = nothing | half_a_line | bad_command | bad_command_and_more | read_one_answer

fn say_goodbye(edit front: FrontEnd, parting: Parting) {
  match parting {
    :nothing => {}
    :half_a_line => front.socket.add("ask 0 2 \"")
    :bad_command => front.socket.add("bye\n")
    :bad_command_and_more => front.socket.add("bye\n".repeat(50_000))
    :read_one_answer => {
      Net.shutdown(front.socket)
      _ = front.reply()
    }
  }
}

// Each of these is in the server within five seconds of the one before, and then it's full.
fn fill_server(port: net.Port) -> List<FrontEnd> {
  fronts = List.filled_by(admitted_with(memory_limit), _ => newcomer(port))
  if try_to_join(port) is not none { panic("the server isn't full") }
  fronts
}

// However they leave, and however many boxes they have, all of their places are soon free.
fn check_hanging_up(port: net.Port, phrases: [Text]) {
  var fronts = fill_server(port)
  for parting in Parting.all {
    for edit front in fronts { front.socket.add(ask_for_each(phrases[..max_boxes - 1])) }
    for edit front in fronts { say_goodbye(edit front, parting) }
    fronts.clear()
    fronts = fill_server(port)
  }
}

fn main() {
  phrases = costly_phrases()
  with_server(phrases, memory_limit, any_word: true, port => {
    var fronts = fill_server(port)
    for edit front in fronts { front.socket.add(ask_for_each(phrases[..500])) }
    fronts.clear()
    check_still_listening(port, newcomer(port), phrases[..50])
    check_hanging_up(port, phrases)
  })
}
