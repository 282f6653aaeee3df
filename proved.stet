// This file is only here for its proofs. A generic function is proved for the types that it's given
// here, which are a number and a variant that holds a record, floats and an optional.

import ./trickle { Capacity, CellArray, CellHeap, CellList, CellMap, CellTree, Full, Side }
import ./src/any_program { Call, Program, Start }
import ./src/heap { free_or_reachable }

pub data Pose { x: F64, y: F64, heading: F32 }
pub type Reading = nothing | pose(Pose) | distance(u16?)

pub fn use_numbers(edit heap: CellHeap<Int>, items: [Int], number: Int) {
  make_every_call(edit heap, items, number)
}

pub fn use_readings(edit heap: CellHeap<Reading>, items: [Reading], number: Int) {
  make_every_call(edit heap, items, number)
}

pub fn run_on_numbers(choices: Choices, items: [Int]) -> Program<Int> { run(choices, items) }

pub fn run_on_readings(choices: Choices, items: [Reading]) -> Program<Reading> {
  run(choices, items)
}

pub data Choices {
  capacity: Capacity,
  id: u32,
  start: Start,
  call: Call,
  at: Size,
  number: Int,
  side: Side,
}

// Each method of a Program is proved for any Program, so calling it once is enough.
fn run<Item: Plain>(choices: Choices, items: [Item]) -> Program<Item> {
  item = items[0]
  var program = Program<Item>.new(choices.capacity, item, choices.id)
  program.start(choices.start, items, item) catch _ {}
  program.share(choices.at)
  program.open_cursor(choices.at)
  program.call(choices.at, choices.call, choices.number, item, choices.side)
  program.join(choices.at, item, choices.at) catch _ {}
  program.prepend(choices.at, choices.at)
  program.release(choices.at)
  program.look_after_heap(choices.number, choices.number)
  program.tidy_all()
  program
}

// Once a heap is made, no call goes to the system's allocator, since that could pause the program.
fn make_every_call<Item: Plain>(edit heap: CellHeap<Item>, items: [Item], number: Int) {
  claim never allocates
  claim never frees

  item = items.first() else return
  var list = CellList<Item>.new(edit heap), array = CellArray<Item>.new(edit heap)
  var map = CellMap<Item>.new(edit heap), tree = CellTree<Item>.new(edit heap)
  use_list(edit heap, edit list, items, item) catch _ {}
  use_array(edit heap, edit array, items, item) catch _ {}
  use_map(edit heap, edit map, number, item) catch _ {}
  use_tree(edit heap, edit tree, item) catch _ {}
  use_cursors(edit heap, list, array, map, tree)
  release_one_of_each(edit heap, take list, take array, take map, take tree)

  _ = (heap.capacity(), heap.free_cells(), heap.queued_cells(), heap.steps())
  _ = heap.count_garbage()
  _ = heap.count_garbage_up_to(number)
  _ = heap.tidy(number)
  heap.reset_steps()
}

fn use_list<Item: Plain>(
  edit heap: CellHeap<Item>,
  edit list: CellList<Item>,
  items: [Item],
  item: Item,
) fails Full {
  CellList<Item>.of(edit heap, items).release(edit heap)
  list.share(edit heap).release(edit heap)
  request_list_cell(edit heap, edit list, item)
  list.each(edit heap, _ => {})
  _ = list.first(edit heap)
  _ = list.pop_front(edit heap)

  var detour = CellList<Item>.of(edit heap, items)
  list.prepend(edit heap, edit detour) catch _ {}
  detour.release(edit heap)
}

fn use_array<Item: Plain>(
  edit heap: CellHeap<Item>,
  edit array: CellArray<Item>,
  items: [Item],
  item: Item,
) fails Full {
  CellArray<Item>.of(edit heap, items).release(edit heap)
  CellArray<Item>.filled_by(edit heap, items.size, _ => item).release(edit heap)
  array.share(edit heap).release(edit heap)
  array.push(edit heap, item)
  array.set(edit heap, 0, item)
  array.each(edit heap, _ => {})
  _ = array.get(edit heap, 0)
  _ = array.pop(edit heap)
}

fn use_map<Item: Plain>(edit heap: CellHeap<Item>, edit map: CellMap<Item>, key: Int, item: Item)
    fails Full {
  map.share(edit heap).release(edit heap)
  map.put(edit heap, key, item)
  map.each(edit heap, (_, _) => {})
  _ = map.get(edit heap, key)
  _ = map.remove(edit heap, key)
}

fn use_tree<Item: Plain>(edit heap: CellHeap<Item>, edit tree: CellTree<Item>, item: Item)
    fails Full {
  leaf = CellTree<Item>.leaf(edit heap, item)
  right = tree.share(edit heap)
  joined = request_tree_cell(edit heap, take leaf, item, take right)
  replace(edit tree, take joined).release(edit heap)
  tree.each(edit heap, _ => {})
  _ = tree.item(edit heap)
  if not tree.is_empty() { tree.descend(edit heap, :left) }
}

fn use_cursors<Item: Plain>(
  edit heap: CellHeap<Item>,
  list: CellList<Item>,
  array: CellArray<Item>,
  map: CellMap<Item>,
  tree: CellTree<Item>,
) {
  claim terminates

  var on_list = list.cursor(edit heap)
  _ = on_list.next(edit heap)
  on_list.share(edit heap).release(edit heap)
  on_list.release(edit heap)

  var on_array = array.cursor(edit heap)
  _ = on_array.next(edit heap)
  on_array.share(edit heap).release(edit heap)
  on_array.release(edit heap)

  var on_map = map.cursor(edit heap)
  _ = on_map.next(edit heap)
  on_map.share(edit heap).release(edit heap)
  on_map.release(edit heap)

  var on_tree = tree.cursor(edit heap)
  _ = on_tree.next(edit heap) catch _ { :not_yet }
  on_tree.share(edit heap).release(edit heap)
  on_tree.release(edit heap)
}

fn release_one_of_each<Item: Plain>(
  edit heap: CellHeap<Item>,
  take list: CellList<Item>,
  take array: CellArray<Item>,
  take map: CellMap<Item>,
  take tree: CellTree<Item>,
) {
  claim terminates

  list.release(edit heap)
  array.release(edit heap)
  map.release(edit heap)
  tree.release(edit heap)
}

fn request_list_cell<Item: Plain>(edit heap: CellHeap<Item>, edit list: CellList<Item>, item: Item)
    fails Full {
  claim terminates

  // A request is refused only when every cell is reachable.
  claim if fails and (old heap).is_sound() { (old heap).reachable_cells() == (old heap).capacity() }

  // It fails with none free and none queued, and then the rest are reachable.
  proof free_or_reachable(heap)
  list.push_front(edit heap, item)
}

fn request_tree_cell<Item: Plain>(
  edit heap: CellHeap<Item>,
  take left: CellTree<Item>,
  item: Item,
  take right: CellTree<Item>,
) -> CellTree<Item> fails Full {
  claim terminates
  claim if fails and (old heap).is_sound() { (old heap).reachable_cells() == (old heap).capacity() }

  CellTree<Item>.node(edit heap, take left, item, take right)
}
