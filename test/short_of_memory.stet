// Several front ends with costly searches, on a server that has no memory for all their spare room.
import ./support/crowd

fn main() {
  crowd.check_crowd(front_ends: 8, boxes: 50, memory_limit: "600M")
}
