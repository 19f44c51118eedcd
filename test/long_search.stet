// Searches that take long, and need more room than a box can get. Every phrase is two letters and
// then a run of a's, so a text of a's is two mistakes away from all of them to its end.
import net
import tasks
import ./support/front_end { admitted_with, ask, connect, with_server }
import ./support/texts { chinese }

const tight_limit: Setting = "600M"

fn phrases(alphabet_size: Size, ending: Str) -> List<Text> {
  List.filled_by(
    alphabet_size * alphabet_size,
    i => "{chinese[i / alphabet_size]}{chinese[i % alphabet_size]}{ending}",
  )
}

fn check_replacing(port: net.Port, text: Str) {
  var front = connect(port), other = connect(port)
  front.socket.add(ask("borrows-everything", 1, text))
  _ = front.reply()

  // This would take most of a second. Another connection is served, and it's replaced, before then.
  front.socket.add(ask("slow", 1, text))
  _ = tasks.sleep(30ms)

  other.socket.add(ask("0", 1, ""))
  _ = other.reply()
  front.socket.add(ask("slow", 2, ""))
  if front.reply().number != 2 { panic("a search ran to its end, and nothing else was read") }
}

// There's memory for a few of these searches at a time, and not for one on every connection.
fn check_all_at_once(port: net.Port, text: Str) {
  var fronts = List.filled_by(admitted_with(tight_limit), _ => connect(port))

  // New clients' heavy work is run one at a time, so these are in use for a while first.
  for number in 0..12 {
    _ = tasks.sleep(500ms)
    for edit front in fronts {
      front.socket.add(ask("light", number, ""))
      _ = front.reply()
    }
  }

  tasks.each(edit fronts, (_, front) => {
    front.socket.add(ask("0", 1, text))
    if front.reply().suggestions.count("phrase") != 5 { panic("a box got the wrong list") }
  })
}

fn main() {
  short = "a".repeat(16)
  with_server(phrases(700, short), tight_limit, port => check_all_at_once(port, short))

  long = "a".repeat(254)
  with_server(phrases(350, long), "4G", port => check_replacing(port, long))
}
