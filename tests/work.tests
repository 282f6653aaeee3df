// Scenes for test/work.py, which measures all the work of a call, whether the meter counts it or
// not. It runs each scene with the call and without, and subtracts.

import trickle { CellArray, CellHeap, CellList, CellMap, CellTree, Full }
import /src/helpers { no_room }
import ./structures { Structures }

// Where a call has to find its cells.
type Room = free_cells | deep_garbage | long_queue | none_left

type Call =
  | nothing
  | read_counts
  | share_and_release
  | release_last_holder
  | first
  | push_front
  | pop_front
  | prepend_short
  | prepend_long
  | item
  | leaf
  | node
  | descend
  | cached_get
  | tidy
  | array_get
  | array_set
  | array_push
  | array_pop
  | map_get
  | map_put
  | map_remove
  | build
  | walk
  | count_garbage
  | count_garbage_up_to
  | open_and_share_cursors
  | ask_list_and_tree
  | ask_array_and_map
  | go_through

// Returns the steps that the meter counted, including those of releasing the scene.
fn steps_of(call: Call, room: Room, size: Size) -> Int {
  var heap = CellHeap<Int>.new(5 * size + 3, 0, id: 0)
  var short = CellList<Int>.of(edit heap, [1, 2, 3]) catch _ { no_room() }
  var ours = Structures.new(edit heap, size)
  var shared = ours.share(edit heap)
  filler = fill(edit heap, room)
  heap.reset_steps()
  if call == :release_last_holder {
    // Each structure is replaced with an empty one, which takes no step to release.
    replace(edit shared, Structures.new(edit heap, 0)).release(edit heap)
    replace(edit ours, Structures.new(edit heap, 0)).release(edit heap)
  } else {
    make(call, edit heap, ours, edit shared, edit short) catch _ { expect room == :none_left }
  }

  short.release(edit heap)
  shared.release(edit heap)
  ours.release(edit heap)
  filler.release(edit heap)
  heap.steps().total
}

// Only `ours` is cached, and a change to `shared` has to copy its whole route.
fn make(
  call: Call,
  edit heap: CellHeap<Int>,
  ours: Structures,
  edit shared: Structures,
  edit short: CellList<Int>,
) fails Full {
  size = ours.list.size
  match call {
    :nothing | :release_last_holder => {}
    :read_counts => _ = (heap.capacity(), heap.free_cells(), heap.queued_cells(), heap.steps())
    :share_and_release => ours.share(edit heap).release(edit heap)
    :first => _ = shared.list.first(edit heap)
    :push_front => shared.list.push_front(edit heap, 0)
    :pop_front => _ = shared.list.pop_front(edit heap)
    :prepend_short => shared.list.prepend(edit heap, edit short)
    :prepend_long => short.prepend(edit heap, edit shared.list)
    :item => _ = shared.tree.item(edit heap)
    :leaf => CellTree<Int>.leaf(edit heap, 0).release(edit heap)
    :node => {
      left = ours.tree.share(edit heap)
      right = ours.tree.share(edit heap)
      CellTree<Int>.node(edit heap, take left, 0, take right).release(edit heap)
    }
    :descend => shared.tree.descend(edit heap, :left)
    :cached_get => _ = (ours.array.get(edit heap, 0), ours.map.get(edit heap, 1))
    :tidy => _ = heap.tidy(10)
    :array_get => _ = shared.array.get(edit heap, 0)
    :array_set => shared.array.set(edit heap, 0, 0)
    :array_push => shared.array.push(edit heap, 0)
    :array_pop => _ = shared.array.pop(edit heap)
    :map_get => _ = shared.map.get(edit heap, size - 1)
    :map_put => shared.map.put(edit heap, size, 0)
    :map_remove => _ = shared.map.remove(edit heap, size - 1)
    :build => {
      CellList<Int>.of(edit heap, [1, 2, 3]).release(edit heap)
      CellArray<Int>.of(edit heap, [1, 2, 3]).release(edit heap)
    }
    :walk => {
      ours.list.each(edit heap, _ => {})
      ours.array.each(edit heap, _ => {})
      ours.map.each(edit heap, (_, _) => {})
      ours.tree.each(edit heap, _ => {})
    }
    :count_garbage => _ = heap.count_garbage()
    :count_garbage_up_to => _ = heap.count_garbage_up_to(10)
    :open_and_share_cursors => open_and_share_cursors(edit heap, ours)
    :ask_list_and_tree => ask_list_and_tree(edit heap, ours, asks: 2)
    :ask_array_and_map => ask_array_and_map(edit heap, ours, asks: 1)
    :go_through => {
      ask_list_and_tree(edit heap, ours, asks: 2 * size)
      ask_array_and_map(edit heap, ours, asks: 2 * size)
    }
  }
}

fn open_and_share_cursors(edit heap: CellHeap<Int>, ours: Structures) {
  list = ours.list.cursor(edit heap)
  array = ours.array.cursor(edit heap)
  map = ours.map.cursor(edit heap)
  tree = ours.tree.cursor(edit heap)
  list.share(edit heap).release(edit heap)
  array.share(edit heap).release(edit heap)
  map.share(edit heap).release(edit heap)
  tree.share(edit heap).release(edit heap)
  list.release(edit heap)
  array.release(edit heap)
  map.release(edit heap)
  tree.release(edit heap)
}

fn ask_list_and_tree(edit heap: CellHeap<Int>, ours: Structures, asks: Int) {
  var list = ours.list.cursor(edit heap), tree = ours.tree.cursor(edit heap)
  for _ in 0..asks {
    _ = list.next(edit heap)
    _ = tree.next(edit heap) catch _ { continue }
  }

  list.release(edit heap)
  tree.release(edit heap)
}

fn ask_array_and_map(edit heap: CellHeap<Int>, ours: Structures, asks: Int) {
  var array = ours.array.cursor(edit heap), map = ours.map.cursor(edit heap)
  for _ in 0..asks { _ = (array.next(edit heap), map.next(edit heap)) }
  array.release(edit heap)
  map.release(edit heap)
}

// Turns the heap's free cells into that kind of room, and returns a list of any that stay in use.
fn fill(edit heap: CellHeap<Int>, room: Room) -> CellList<Int> {
  var list = CellList<Int>.new(edit heap), leaves = List<CellTree<Int>>()
  while room != :free_cells and heap.free_cells() > 0 {
    if room == :long_queue {
      leaves.push(CellTree<Int>.leaf(edit heap, 0) catch _ { no_room() })
    } else {
      list.push_front(edit heap, 0) catch _ { no_room() }
    }
  }

  for leaf in take leaves { leaf.release(edit heap) }
  if room == :deep_garbage {
    replace(edit list, CellList<Int>.new(edit heap)).release(edit heap)
  }

  list
}

test "every scene runs" {
  room = each(Room.all)
  expect steps_of(each(Call.all), room, 31) >= steps_of(:nothing, room, 31)
}
