// The most boxes that a connection may have, each with a costly search. README.md says how to run
// it.
import ../test/support/crowd
import ../test/support/front_end { max_boxes }

fn main() {
  crowd.check_crowd(front_ends: 1, boxes: max_boxes, memory_limit: "4G")
}
