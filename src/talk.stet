// Handles one front end's connection. It alternates between reading what has arrived and a short
// spell of searching, so a newer keystroke is seen while the older one's search is still going.
import net
import tasks
import server/listener { Connection, EndReason }
import ./boxes { Input, max_boxes, usual_room }
import ./catalog { Catalog }
import ./memory
import ./session { NotACommand, Session }

// A spell ends at whichever of these comes first.
const spell_time = 1ms
const spell_steps = 256

// How long a spell may run over while memory_left is exhausted. A connection is ended after 10 s.
const max_overtime = 5s

// How much a front end may send while it isn't reading its replies, before it has to wait.
const max_unread_bytes = 1 << 20

// Nothing but input wakes a connection.
const never_woken = tasks.Notify.new()

pub const options: listener.Options = listener.Options {
  idle_timeout: forever,  // All the users may be away. TCP keepalive drops a dead front end.
  read_timeout: 60s,
  shutdown_timeout: 4s,
  memory_per_connection: 16 << 20,  // for the own room of 500 boxes
  limits: tasks.Limits { cpu: :per_slice(10s), memory: 1 << 30 },
}

// The boxes' saved work leaves most of a connection's memory for the search whose turn it is.
expect 8 * (max_boxes * usual_room.own + usual_room.spare) < options.limits.memory / 4

// How far a connection is from its end. Requests are only taken while it's serving. After that, it
// lasts until those that were taken have been answered.
type Phase =
  | serving
  | input_ended
  | shutting_down
  | rejecting(Input)  // A line wasn't a command, so the client may be speaking some other protocol.

fn Phase.input(self) -> Input {
  match self {
    :serving | :shutting_down => :open
    :input_ended => :ended
    :rejecting(input) => input
  }
}

pub fn handle_connection(edit connection: Connection, catalog: Catalog) fails EndReason {
  // A full listener can evict a client that has sent nothing here, but not in read_more.
  connection.mark_idle()
  connection.fill_buffer()

  var session = Session.new(catalog)
  var phase = take_requests(edit connection, edit session, :open)
  while phase is :serving or not session.is_idle() {
    if session.is_idle() {
      connection.mark_idle()
      phase = listen(edit connection, edit session, phase, forever)
    } else {
      // If the front end has gone, a reply brings back a reset, and sending the next one fails.
      search_and_reply(edit connection, edit session, phase.input())
      phase = listen(edit connection, edit session, phase, 0s)
    }
  }

  if phase is :rejecting(_) { connection.send("error bad_command\n") }
}

// Reads as much as the phase calls for, and returns the next phase.
fn listen(
  edit connection: Connection,
  edit session: Session,
  phase: Phase,
  patience: Duration,
) -> Phase fails EndReason {
  match phase {
    :serving => {
      input = read_more(edit connection, patience)
      take_requests(edit connection, edit session, input)
    }

    // The end of the input may be behind whatever followed the bad command.
    :rejecting(:open) if not listener.is_draining() => {
      connection.skip(connection.buffered_size())
      :rejecting(read_more(edit connection, patience))
    }
    :rejecting(_) | :input_ended | :shutting_down => phase
  }
}

// Carries out the lines that have arrived, and returns the phase that follows. Sending reads too,
// so there may be some however the last wait ended.
fn take_requests(edit connection: Connection, edit session: Session, input: Input) -> Phase {
  used = session.receive(connection.buffered()) catch NotACommand(_) { return :rejecting(input) }
  connection.skip(used)
  if input is :ended { return :input_ended }
  if listener.is_draining() { :shutting_down } else { :serving }
}

fn read_more(edit connection: Connection, patience: Duration) -> Input fails EndReason {
  _ = connection.wait_for_more_input_or(never_woken, patience, () => false) catch :closed {
    return :ended
  }

  :open
}

fn search_and_reply(edit connection: Connection, edit session: Session, input: Input)
    fails EndReason {
  deadline = Clock.monotonic() + spell_time
  memory_left = memory.left()
  for _ in 0..spell_steps {
    if not session.has_work() { break }
    session.step(memory_left, input)
    if Clock.monotonic() >= deadline { break }
  }

  // There's no memory for every connection to be partway through a turn at once.
  while memory_left is :exhausted
      and session.is_mid_turn()
      and Clock.monotonic() < deadline + max_overtime {
    session.step(memory_left, input)
  }

  output = session.take_output()
  if not output.is_empty() { connection.send_while_reading(output, max_unread_bytes) }

  // This lets the other connections run.
  if not tasks.yield_now() { fail EndReason.aborted }
}

pub fn send_goodbye(socket: net.Conn, reason: EndReason) {
  match reason {
    :full => _ = Net.write(socket, "error full\n")
    :draining | :idle | :too_long | :stopped(_) | :closed | :aborted => {}
  }
}
