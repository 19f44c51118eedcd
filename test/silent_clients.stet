// Connections that have never sent anything mustn't keep a front end out.
import tasks
import ./support/front_end { admitted_with, ask, connect, with_server }

const memory_limit: Setting = "600M"

fn main() {
  with_server(["pear"], memory_limit, port => {
    var early = connect(port)
    early.socket.add(ask("0", 1, "p"))
    _ = early.reply()

    // These would fill the server more than twice over.
    _silent = List.filled_by(2 * admitted_with(memory_limit) + 4, _ => connect(port))
    _ = tasks.sleep(6s)  // They have five seconds to say something.

    var late = connect(port)
    late.socket.add(ask("0", 1, "p"))
    _ = late.reply()

    // A front end that's merely idle keeps its place.
    early.socket.add(ask("0", 2, "p"))
    _ = early.reply()
  })
}
