// Times each kind of call on large structures. The argument is how many items they have.

import clock { FineClock }
import trickle { CellArray, CellHeap, CellList, CellMap, Full }

const default_size = 1_000_000

fn main() -> u8 {
  size = parse_size() else {
    Log.line("usage: bench [ITEMS]")
    return 2
  }

  // The extra cells are for the copies that a change to a shared version makes.
  var heap = CellHeap<Int>.new(size + 100, 0)
  Console.print("{"".pad_end(28)}   ns a call  worst steps")

  var list = CellList<Int>.new(edit heap)
  time_list(edit heap, edit list, size) catch _ { panic("the list should fit") }
  list.release(edit heap)

  var array = CellArray<Int>.new(edit heap)
  time_array(edit heap, edit array, size) catch _ { panic("the array should fit") }
  array.release(edit heap)

  var map = CellMap<Int>.new(edit heap)
  time_map(edit heap, edit map, size) catch _ { panic("the map should fit") }
  map.release(edit heap)

  if heap.free_cells() != heap.capacity() { panic("cells were lost") }
  0
}

fn parse_size() -> Size? {
  match Env.args() {
    [] => default_size
    [arg] if arg.to_int() is some(size) and 1 <= size <= 4_000_000_000 => size
    else => none
  }
}

fn time_list(edit heap: CellHeap<Int>, edit list: CellList<Int>, size: Size) fails Full {
  time("list push, free cells", edit heap, size, (edit cells, i) => list.push_front(edit cells, i))
  time("list release", edit heap, 1, (edit cells, _) => {
    replace(edit list, CellList<Int>.new(edit cells)).release(edit cells)
  })

  time("list push, garbage", edit heap, size, (edit cells, i) => list.push_front(edit cells, i))
  time(
    "list pop",
    edit heap,
    size,
    (edit cells, i) => verify(list.pop_front(edit cells), size - 1 - i),
  )
}

fn time_array(edit heap: CellHeap<Int>, edit array: CellArray<Int>, size: Size) fails Full {
  time("array push", edit heap, size, (edit cells, i) => array.push(edit cells, i))
  time(
    "array set",
    edit heap,
    size,
    (edit cells, i) => array.set(edit cells, scattered(i, size), 7),
  )
  time(
    "array get",
    edit heap,
    size,
    (edit cells, i) => verify(array.get(edit cells, scattered(i, size)), 7),
  )
  time("array set, shared", edit heap, size, (edit cells, i) => {
    before = array.share(edit cells)
    array.set(edit cells, scattered(i, size), 8) catch _ { panic("the copies should fit") }
    before.release(edit cells)
  })
}

fn time_map(edit heap: CellHeap<Int>, edit map: CellMap<Int>, size: Size) fails Full {
  time("map put", edit heap, size, (edit cells, i) => map.put(edit cells, i, 7))
  time(
    "map get",
    edit heap,
    size,
    (edit cells, i) => verify(map.get(edit cells, scattered(i, size)), 7),
  )
  time("map put, shared", edit heap, size, (edit cells, i) => {
    before = map.share(edit cells)
    map.put(edit cells, scattered(i, size), 8) catch _ { panic("the copies should fit") }
    before.release(edit cells)
  })

  time("map release", edit heap, 1, (edit cells, _) => {
    replace(edit map, CellMap<Int>.new(edit cells)).release(edit cells)
  })

  time("freeing that map at once", edit heap, 1, (edit cells, _) => {
    _ = cells.tidy(Int.max_value())
  })
}

fn time(
  name: Str,
  edit heap: CellHeap<Int>,
  calls: Int,
  call: fn(edit CellHeap<Int>, Int) fails Full,
) fails Full {
  heap.reset_steps()
  start = FineClock.nanos()
  for i in 0..calls { call(edit heap, i) }
  nanoseconds = F64(FineClock.nanos() - start) / F64(calls)
  worst = "{heap.steps().worst}"
  Console.print("{name.pad_end(28)}{nanoseconds.to_fixed(1).pad_start(12)}{worst.pad_start(13)}")
}

// Jumps about, so that the cache gets no help from the order of the calls.
fn scattered(i: Int, size: Size) -> Int { i * 1_640_531_527 % size }

fn verify(found: Int?, expected: Int) {
  if found != expected { panic("a structure gave the wrong item") }
}
