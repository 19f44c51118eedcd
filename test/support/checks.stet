// The checks that several scripts make, each on its own list.
import json
import net
import ./front_end { FrontEnd, ask, connect, max_boxes }

// Types each phrase as it's retold, a letter at a time. That has to find the phrase with that many
// mistakes, just as a new box does.
pub fn check_typing(port: net.Port, phrases: [Text], mistakes: Int, retold: fn(Str) -> Text) {
  var front = connect(port), number = 0
  for i, phrase in phrases {
    var text = "", last = ""
    for letter in retold(phrase).chars {
      text.push_char(letter)
      number += 1
      front.socket.add(ask("typing", number, text))
      last = front.reply().suggestions
    }

    front.socket.add(ask("{i}", 1, text))
    if last != front.reply().suggestions { panic("the last reply isn't that of a fresh search") }
    if not last.contains("{json.quote(phrase)},\"mistakes\":{mistakes}") {
      panic("the phrase wasn't suggested, or had the wrong number of mistakes")
    }
  }
}

// As many slow searches as leave a box for the quick one.
pub const max_slow_searches = max_boxes - 1

// Returns a front end whose requests have all been read, and that many of which are still going.
pub fn start_slow_searches(
  port: net.Port,
  count: Size,
  slow_text: Str,
  quick_text: Str,
) -> FrontEnd {
  var front = connect(port), burst = ""
  for i in 0..count { burst.add(ask("{i}", 1, slow_text)) }
  front.socket.add(burst + ask("quick", 1, quick_text))
  if front.reply().box != "quick" { panic("a quick search waited for a slow one") }
  front
}

// Replaces all but the first of that many slow searches partway through. Only that one may finish.
pub fn check_replaced_searches_stop(edit front: FrontEnd, count: Size) {
  for i in 1..count { front.socket.add(ask("{i}", 2, "x")) }
  for _ in 0..count {
    reply = front.reply()
    if reply.number != (if reply.box == "0" { 1 } else { 2 }) { panic("a replaced search went on") }
  }
}
