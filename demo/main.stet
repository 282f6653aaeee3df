// A robot drops a long path and plans a new one, a little in each tick of its control loop. It does
// that twice, to compare freeing the old path all at once with freeing a little each time.

import trickle { CellHeap, CellList, Full }

const path_size = 5000
const waypoints_per_tick = 200
const spare_steps_per_tick = 1000
const ticks = 9
const obstacle_tick = 2
const steps_per_mark = 250

data Waypoint { x: i32, y: i32 }

fn main() {
  Console.print("Freeing everything at once:")
  drive(spare_steps: Int.max_value())
  Console.print("\nFreeing a little each time:")
  drive(spare_steps_per_tick)
}

fn drive(spare_steps: Int) {
  var heap = CellHeap<Waypoint>.new(capacity: 6000, blank: Waypoint { x: 0, y: 0 }, id: 0)
  straight_ahead = List.filled_by(path_size, x => Waypoint { x: i32(x), y: 0 })
  var path = CellList<Waypoint>.of(edit heap, straight_ahead)

  // The path has to be released on every way out of this function, or it won't compile.
  control_loop(edit heap, edit path, spare_steps) catch full { Console.print("Stopped, as {full}") }
  path.release(edit heap)
}

fn control_loop(edit heap: CellHeap<Waypoint>, edit path: CellList<Waypoint>, spare_steps: Int)
    fails Full {
  Console.print("tick  garbage  steps")
  for tick in 1..=ticks {
    heap.reset_steps()
    if tick == obstacle_tick {
      blocked = replace(edit path, CellList<Waypoint>.new(edit heap))
      blocked.release(edit heap)
    }

    for y in 0..waypoints_per_tick {
      path.push_front(edit heap, Waypoint { x: i32(tick), y: i32(y) })
    }

    _ = heap.tidy(spare_steps)

    // Counting all the garbage walks it, so a real robot would use `count_garbage_up_to` here.
    steps = heap.steps().total
    print_row(tick, heap.count_garbage(), steps)
  }
}

fn print_row(tick: Int, garbage: Int, steps: Int) {
  numbers = "{tick}".pad_start(4) + "{garbage}".pad_start(9) + "{steps}".pad_start(7)
  bar = "#".repeat(steps.ceil_div(steps_per_mark))
  Console.print("{numbers} {bar}{if tick == obstacle_tick { " (path dropped)" } else { "" }}")
}
