// Connections that have never sent anything mustn't keep a front end out.
import tasks
import ./support/front_end { ask, connect, with_server }

fn main() {
  // This memory is enough for 18 connections.
  with_server(["pear"], "600M", port => {
    var early = connect(port)
    early.socket.add(ask("0", 1, "p"))
    _ = early.reply()

    _silent = List.filled_by(40, _ => connect(port))
    _ = tasks.sleep(6s)  // They have five seconds to say something.

    var late = connect(port)
    late.socket.add(ask("0", 1, "p"))
    _ = late.reply()

    // A front end that's merely idle keeps its place.
    early.socket.add(ask("0", 2, "p"))
    _ = early.reply()
  })
}
