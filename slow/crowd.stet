// The most boxes that a connection may have, each with a costly search. README.md says how to run
// it.
import ../test/support/crowd

fn main() {
  crowd.check_crowd(front_ends: 1, boxes: 2000, memory_limit: "4G")
}
