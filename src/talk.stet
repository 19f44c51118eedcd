// Handles one front end's connection.
import net
import server/listener
import ./boxes { Boxes }
import ./catalog { Catalog }
import ./protocol { Command, max_line_size }

pub const options: listener.Options = listener.Options { shutdown_timeout: 4s }

pub fn handle_connection(edit connection: listener.Connection, catalog: Catalog) {
  var boxes = Boxes.new(catalog.trie)
  loop {
    connection.mark_idle()
    line = connection.read_line(max_line_size)

    // A bad line closes the connection, since the client may be speaking some other protocol.
    command = protocol.parse_command(line) else return connection.send("error bad_command\n")
    var output = ""
    run_command(edit boxes, command, edit output)
    while boxes.has_work() { take_turn(edit boxes, catalog, edit output) }
    connection.send(output)
  }
}

fn run_command(edit boxes: Boxes, take command: Command, edit output: Text) {
  match take command {
    :ask(request, typed) => {
      if boxes.ask(request, typed) is some(refusal) {
        output.add(protocol.refuse_line(request, refusal))
      }
    }
    :close(name) => boxes.close(name)
  }
}

fn take_turn(edit boxes: Boxes, catalog: Catalog, edit output: Text) {
  answer = boxes.take_turn() else return
  suggestions = answer.matches.map(found => catalog.suggestion(answer.typed, found))
  output.add(protocol.suggest_line(answer.request, suggestions))
}

pub fn send_goodbye(socket: net.Conn, reason: listener.EndReason) {
  match reason {
    :full => _ = Net.write(socket, "error full\n")
    :draining | :idle | :too_long | :stopped(_) | :closed | :aborted => {}
  }
}
