// Makes a heap, and then uses all of it. It waits for a line after each, so that test/memory.py can
// see how much memory it has.

import io
import trickle { CellArray, CellHeap, CellMap }

// This is large enough for the heap to have hints.
const capacity = 2_000_000

fn pause(stage: Str) {
  Console.print(stage)
  _ = io.read_stdin_chunk() catch _ { panic("the script should have answered") }
}

fn main() {
  pause("started")

  // Zeros are what a system can most easily put off providing.
  var heap = CellHeap<Int>.new(capacity, blank: 0, id: 0)
  pause("made")

  array = CellArray<Int>.filled_by(edit heap, capacity, index => index + 1)
  array.release(edit heap)
  var map = CellMap<Int>.new(edit heap)
  for key in 0..capacity {
    map.put(edit heap, key, key + 1) catch _ { panic("the map should fit") }
  }

  pause("used")
  map.release(edit heap)
  Console.print("{heap.count_garbage()}")
}
