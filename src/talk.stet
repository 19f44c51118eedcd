// Handles one front end's connection.
import net
import server/listener
import ./letters
import ./protocol { Command, Suggestion, max_line_size }

const max_suggestions = 5

pub const options: listener.Options = listener.Options { shutdown_timeout: 4s }

pub fn handle_connection(edit connection: listener.Connection, phrases: [Text]) {
  loop {
    connection.mark_idle()
    line = connection.read_line(max_line_size)

    // A bad line closes the connection, since the client may be speaking some other protocol.
    command = protocol.parse_command(line) else return connection.send("error bad_command\n")
    connection.send(run_command(command, phrases))
  }
}

fn run_command(command: Command, phrases: [Text]) -> Text {
  match command {
    :ask(request, :unreadable(refusal)) => protocol.refuse_line(request, refusal)
    :ask(request, :letters(typed)) => {
      found = phrases.filter(phrase => letters.folded(phrase).first_items(typed.size) == typed)
      suggestions = found.first_items(max_suggestions).map(phrase => Suggestion { phrase })
      protocol.suggest_line(request, suggestions)
    }
  }
}

pub fn send_goodbye(socket: net.Conn, reason: listener.EndReason) {
  match reason {
    :full => _ = Net.write(socket, "error full\n")
    :draining | :idle | :too_long | :stopped(_) | :closed | :aborted => {}
  }
}
