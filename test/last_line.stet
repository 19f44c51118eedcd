// A last request with no line ending gets no reply. A simulation can't close just its sending side.
import ./support/front_end { Reply, ask, connect, with_server }

fn main() {
  with_server(["Paris"], "600M", port => {
    var front = connect(port)
    front.socket.add(ask("a", 1, "x") + `ask b 1 "x"`)
    Net.shutdown(front.socket)
    if front.reply() != (Reply { box: "a", number: 1, suggestions: "]" }) {
      panic("the whole request got the wrong reply")
    }

    if front.next() is not none { panic("the unfinished request was answered") }
  })
}
