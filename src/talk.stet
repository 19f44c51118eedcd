// Handles one front end's connection.
import net
import server/listener
import ./letters
import ./marks
import ./protocol { Command, Suggestion, max_line_size }
import ./search { Search }
import ./trie { Trie }

pub const options: listener.Options = listener.Options { shutdown_timeout: 4s }

pub fn handle_connection(
  edit connection: listener.Connection,
  phrases: [Text],
  index: Frozen<Trie>,
) {
  loop {
    connection.mark_idle()
    line = connection.read_line(max_line_size)

    // A bad line closes the connection, since the client may be speaking some other protocol.
    command = protocol.parse_command(line) else return connection.send("error bad_command\n")
    connection.send(run_command(command, phrases, index))
  }
}

fn run_command(command: Command, phrases: [Text], index: Frozen<Trie>) -> Text {
  match command {
    :ask(request, :unreadable(refusal)) => protocol.refuse_line(request, refusal)
    :ask(request, :letters(typed)) => protocol.suggest_line(request, suggest(typed, phrases, index))
  }
}

fn suggest(typed: [Char], phrases: [Text], index: Frozen<Trie>) -> List<Suggestion> {
  var search = Search.new(index, typed)
  while not search.is_done() { search.step() }
  search.matches.map(found => suggestion(typed, phrases[found.rank], found.mistakes))
}

fn suggestion(typed: [Char], phrase: Str, mistakes: Size) -> Suggestion {
  marked = marks.positions(typed, letters.folded(phrase), mistakes)
    else panic("the search found that this phrase is within that many mistakes")
  Suggestion { phrase, mistakes, marks: marks.runs(marked).map(run => (run.start, run.end)) }
}

pub fn send_goodbye(socket: net.Conn, reason: listener.EndReason) {
  match reason {
    :full => _ = Net.write(socket, "error full\n")
    :draining | :idle | :too_long | :stopped(_) | :closed | :aborted => {}
  }
}
