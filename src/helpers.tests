// What the tests in src/ and tests/ share.

import ./cell_array { CellArray }
import ./cell_list { CellList }
import ./cell_map { CellMap }
import ./cell_tree { CellTree }
import ./heap { CellHeap, Link, Side, no_cell }

// A test that holds a structure can't just fail, so it calls this where it expects room.
pub fn no_room() -> never { panic("the heap should have had room") }

pub fn expect_nothing_lost(edit heap: CellHeap<Int>) {
  _ = heap.tidy(Int.max_value())
  expect heap.free_cells() == heap.capacity()
}

pub fn expect_count_up_to(edit heap: CellHeap<Int>, limit: Int, answer: Int) {
  before = (heap.free_cells(), heap.queued_cells())
  expect heap.count_garbage_up_to(limit) == answer
  expect heap.steps().last <= 6 * answer
  expect (heap.free_cells(), heap.queued_cells()) == before
}

// Follows links from these cells, without looking at any count.
pub fn cells_under(edit heap: CellHeap<Int>, tops: [Link]) -> Set<Link> {
  var seen = Set<Link>(), waiting = copy tops
  while waiting.pop() is some(link) {
    if link == no_cell or seen.has(link) { continue }
    seen.add(link)
    waiting.extend(heap.visit(link).children)
  }

  seen
}

pub fn levels_under(edit heap: CellHeap<Int>, link: Link) -> Int {
  if link == no_cell { return 0 }
  [left, right] = heap.visit(link).children
  1 + max(levels_under(edit heap, left), levels_under(edit heap, right))
}

// The steps that README.md allows a walk of an array, a map or a tree that's stopped early.
pub fn stopped_walk_limit(passed: Int, levels: Int) -> Int { 2 * passed + levels }

pub data Found { item: Int }

pub fn list_items(list: CellList<Int>, edit heap: CellHeap<Int>) -> List<Int> {
  var found = List<Int>()
  list.each(edit heap, item => found.push(item))
  found
}

pub fn array_items(array: CellArray<Int>, edit heap: CellHeap<Int>) -> List<Int> {
  var found = List<Int>()
  array.each(edit heap, item => found.push(item))
  found
}

pub fn tree_items(tree: CellTree<Int>, edit heap: CellHeap<Int>) -> List<Int> {
  var found = List<Int>()
  tree.each(edit heap, item => found.push(item))
  found
}

// The keys and items, in the order of `each`.
pub fn map_entries(map: CellMap<Int>, edit heap: CellHeap<Int>) -> List<(Int, Int)> {
  var found = List<(Int, Int)>()
  map.each(edit heap, (key, item) => found.push((key, item)))
  expect found.size == map.size and Map.of_pairs(found).size == map.size
  found
}

// Each item from 1 to `levels` has the earlier ones on this side of it, and nothing on the other.
pub fn leaning_tree(edit heap: CellHeap<Int>, levels: Int, side: Side) -> CellTree<Int> {
  var tree = CellTree<Int>.new(edit heap)
  for item in 1..=levels {
    var other = CellTree<Int>.new(edit heap)
    if side == :right { swap(edit tree, edit other) }
    tree = CellTree<Int>.node(edit heap, take tree, item, take other) catch _ { no_room() }
  }

  tree
}

// Each pair adds a cell, and chooses its two sides from the trees that were made before it.
pub type Shape = List<(u8, u8)> where it.size <= 12

// Returns the last tree that was made, and how many levels it has.
pub fn tree_of(edit heap: CellHeap<Int>, shape: Shape) -> (CellTree<Int>, Int) {
  var trees = List<CellTree<Int>>(), levels: List<Int> = [0]
  trees.push(CellTree<Int>.new(edit heap))
  for item, (left_choice, right_choice) in shape {
    (left_at, right_at) = (item - left_choice % trees.size, item - right_choice % trees.size)
    left = trees[left_at].share(edit heap)
    right = trees[right_at].share(edit heap)
    trees.push(CellTree<Int>.node(edit heap, take left, item, take right) catch _ { no_room() })
    levels.push(1 + max(levels[left_at], levels[right_at]))
  }

  last = trees[shape.size].share(edit heap)
  for tree in take trees { tree.release(edit heap) }
  (take last, levels[shape.size])
}
