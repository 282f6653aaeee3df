// Times each kind of call on large structures. The argument is how many items they have.

import clock { FineClock }
import trickle { CellArray, CellHeap, CellList, CellMap, CellTree, Full }

const default_size = 1_000_000

fn main() -> u8 {
  size = parse_size() else {
    Log.line("usage: bench [ITEMS]")
    return 2
  }

  // The extra cells are for the copies that a change to a shared version makes.
  var heap = CellHeap<Int>.new(size + 100, 0, id: 0)
  Console.print("{"".pad_end(28)}   ns a call  worst steps")

  var list = CellList<Int>.new(edit heap)
  time_list(edit heap, edit list, size) catch _ { panic("the list should fit") }
  list.release(edit heap)

  var array = CellArray<Int>.new(edit heap)
  time_array(edit heap, edit array, size) catch _ { panic("the array should fit") }
  array.release(edit heap)

  var map = CellMap<Int>.new(edit heap)
  time_map(edit heap, edit map, size) catch _ { panic("the map should fit") }
  map.release(edit heap)

  time_tree_cursor(size)
  time_detours(size)

  if heap.free_cells() != heap.capacity() { panic("cells were lost") }
  0
}

fn parse_size() -> Size? {
  match Env.args() {
    [] => default_size
    [arg] if arg.to_int() is some(size) and 1 <= size <= 4_000_000_000 => size
    else => none
  }
}

fn time_list(edit heap: CellHeap<Int>, edit list: CellList<Int>, size: Size) fails Full {
  time("list push, free cells", edit heap, size, (edit cells, i) => list.push_front(edit cells, i))
  time("list release", edit heap, 1, (edit cells, _) => {
    replace(edit list, CellList<Int>.new(edit cells)).release(edit cells)
  })

  time("list push, garbage", edit heap, size, (edit cells, i) => list.push_front(edit cells, i))

  var cursor = list.cursor(edit heap)
  time("list cursor", edit heap, size, (edit cells, i) => {
    if cursor.next(edit cells) != :item(size - 1 - i) { wrong_answer() }
  }) catch _ {
    panic("an ask needs no cell")
  }

  cursor.release(edit heap)
  time(
    "list pop",
    edit heap,
    size,
    (edit cells, i) => verify(list.pop_front(edit cells), size - 1 - i),
  )
}

fn time_array(edit heap: CellHeap<Int>, edit array: CellArray<Int>, size: Size) fails Full {
  time("array push", edit heap, size, (edit cells, i) => array.push(edit cells, i))
  time(
    "array set",
    edit heap,
    size,
    (edit cells, i) => array.set(edit cells, scattered(i, size), 7),
  )
  time(
    "array get",
    edit heap,
    size,
    (edit cells, i) => verify(array.get(edit cells, scattered(i, size)), 7),
  )

  var cursor = array.cursor(edit heap)
  time("array cursor", edit heap, size, (edit cells, _) => {
    if cursor.next(edit cells) != :item(7) { wrong_answer() }
  }) catch _ {
    panic("an ask needs no cell")
  }

  cursor.release(edit heap)
  time("array set, shared", edit heap, size, (edit cells, i) => {
    before = array.share(edit cells)
    array.set(edit cells, scattered(i, size), 8) catch _ { panic("the copies should fit") }
    before.release(edit cells)
  })
}

fn time_map(edit heap: CellHeap<Int>, edit map: CellMap<Int>, size: Size) fails Full {
  time("map put", edit heap, size, (edit cells, i) => map.put(edit cells, i, 7))
  time(
    "map get",
    edit heap,
    size,
    (edit cells, i) => verify(map.get(edit cells, scattered(i, size)), 7),
  )

  var cursor = map.cursor(edit heap)
  time("map cursor", edit heap, size, (edit cells, _) => {
    if cursor.next(edit cells) is not :entry(_, 7) { wrong_answer() }
  }) catch _ {
    panic("an ask needs no cell")
  }

  cursor.release(edit heap)
  time("map put, shared", edit heap, size, (edit cells, i) => {
    before = map.share(edit cells)
    map.put(edit cells, scattered(i, size), 8) catch _ { panic("the copies should fit") }
    before.release(edit cells)
  })

  time("map release", edit heap, 1, (edit cells, _) => {
    replace(edit map, CellMap<Int>.new(edit cells)).release(edit cells)
  })

  time("freeing that map at once", edit heap, 1, (edit cells, _) => {
    _ = cells.tidy(Int.max_value())
  })
}

// The tree has only left sides, so its cursor borrows nearly as many cells again.
fn time_tree_cursor(size: Size) {
  levels = (size + 1) / 2
  var heap = CellHeap<Int>.new(size, 0, id: 1)
  var tree = CellTree<Int>.new(edit heap)
  for item in 0..levels {
    empty = CellTree<Int>.new(edit heap)
    tree = CellTree<Int>.node(edit heap, take tree, item, take empty) catch _ {
      panic("the tree should fit")
    }
  }

  var cursor = tree.cursor(edit heap)
  tree.release(edit heap)
  time("deep tree cursor", edit heap, 2 * levels - 1, (edit cells, i) => {
    answer = cursor.next(edit cells)
    if answer != if i < levels - 1 { :not_yet } else { :item(i - levels + 1) } { wrong_answer() }
  }) catch _ {
    panic("the marks should fit")
  }

  cursor.release(edit heap)
}

// Each short detour is planned and put in front, and then the whole path is the detour.
fn time_detours(size: Size) {
  var heap = CellHeap<Int>.new(2 * size + 2, 0, id: 2)
  var path = CellList<Int>.new(edit heap), detour = CellList<Int>.new(edit heap)
  {
    time("10 pushes and a prepend", edit heap, size.ceil_div(10), (edit cells, _) => {
      for item in 0..min(10, size - path.size) { detour.push_front(edit cells, item) }
      path.prepend(edit cells, edit detour)
    })

    detour.push_front(edit heap, 0)
    time(
      "prepending it all",
      edit heap,
      1,
      (edit cells, _) => detour.prepend(edit cells, edit path),
    )
    replace(edit path, detour.share(edit heap)).release(edit heap)
    time("the same, shared", edit heap, 1, (edit cells, _) => path.prepend(edit cells, edit detour))
  } catch _ {
    panic("the detours should fit")
  }

  verify(path.size, 2 * size + 2)
  detour.release(edit heap)
  path.release(edit heap)
}

fn time(
  name: Str,
  edit heap: CellHeap<Int>,
  calls: Int,
  call: fn(edit CellHeap<Int>, Int) fails Full,
) fails Full {
  heap.reset_steps()
  start = FineClock.nanos()
  for i in 0..calls { call(edit heap, i) }
  nanoseconds = F64(FineClock.nanos() - start) / F64(calls)
  worst = "{heap.steps().worst}"
  Console.print("{name.pad_end(28)}{nanoseconds.to_fixed(1).pad_start(12)}{worst.pad_start(13)}")
}

// Jumps about, so that the cache gets no help from the order of the calls.
fn scattered(i: Int, size: Size) -> Int { i * 1_640_531_527 % size }

fn verify(found: Int?, expected: Int) {
  if found != expected { wrong_answer() }
}

fn wrong_answer() -> never { panic("a structure gave the wrong item") }
