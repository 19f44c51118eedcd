// What the server does about its memory limit: whether it has room to start, and how much work its
// boxes may save. From about two thirds of the limit, the runtime ends the larger connections.
import runtime

// Many connections' saved work can add up to more than the process has. These shares of the limit
// stop it soon enough to leave room for the boxes themselves, of every connection that's admitted.
const low_from_percent = 45
const exhausted_from_percent = 55

// How much memory the server has left. While it's low nothing is lent, and once it's exhausted even
// a box's own room is withheld.
pub type Memory = ample | low | exhausted

// What the process is using, and the most that it may. Both are in bytes.
data Usage { used: Int, limit: Int }

// Returns none if the runtime doesn't know.
fn current_usage() -> Usage? {
  limit = try runtime.read(:memory_limit)
  Usage { used: try runtime.read(:memory), limit }
}

fn Usage.has_reached(self, percent: Int) -> Bool { @used >= @limit / 100 * percent }

fn Usage.left(self) -> Memory {
  if @has_reached(exhausted_from_percent) { return :exhausted }
  if @has_reached(low_from_percent) { :low } else { :ample }
}

fn Usage.is_over_two_thirds(self) -> Bool { @used > @limit / 3 * 2 }

pub fn left() -> Memory { current_usage()?.left() else :ample }

// The process has too little memory left to serve anyone.
pub type NoRoom { usage: Usage }

NoRoom is Shown {
  fn text(self) -> LogLine {
    (used, limit) = (@usage.used >> 20, @usage.limit >> 20)
    "with its phrases, the server uses {used} MB, over two thirds of its {limit} MB memory limit"
  }
}

// Fails if the process is already using so much that it would end the larger connections.
pub fn check_room() fails NoRoom {
  usage = current_usage() else return
  if usage.is_over_two_thirds() { fail NoRoom { usage } }
}
