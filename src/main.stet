// suggest --listen HOST:PORT --phrases FILE [--any-word]
//
// Suggests phrases for what's typed in search boxes. README.md describes the protocol.

import cli
import io
import net
import tasks
import server/listener
import ./catalog { Catalog }
import ./memory
import ./phrases
import ./talk

data Options is cli.Cli {
  listen: net.Address,  // where front ends connect
  phrases: cli.File,    // the list of phrases, with a count and then a phrase on each line
  any_word: Bool,       // find a phrase by any of its words, and not just from its start
}

// The exit code is 2 for a bad option, and 1 for any other failure.
fn main() {
  Options { listen: address, phrases: file, any_word } = cli.read<Options>("suggest")
  catalog = Catalog.new(phrases.parse(io.read(file.path())), any_word)
  memory.check_room()
  has_listened = listener.serve(
    address.host,
    address.port,
    talk.options,
    port => Console.line("listening on {address.line_with_port(port)}"),
    connection => talk.handle_connection(edit connection, catalog),
    talk.send_goodbye,
  )
  if not has_listened { tasks.quit(1) }
}
