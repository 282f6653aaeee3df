import ./heap { CellHeap, Link, no_cell }

// A test that holds a structure can't just fail, so it calls this where it expects room.
pub fn no_room() -> never { panic("the heap should have had room") }

pub fn expect_nothing_lost(edit heap: CellHeap<Int>) {
  _ = heap.tidy(Int.max_value())
  expect heap.free_cells() == heap.capacity()
}

pub fn expect_count_up_to(edit heap: CellHeap<Int>, limit: Int, answer: Int) {
  before = (heap.free_cells(), heap.queued_cells())
  expect heap.count_garbage_up_to(limit) == answer
  expect heap.steps().last <= 6 * answer
  expect (heap.free_cells(), heap.queued_cells()) == before
}

// Follows links from these cells, without looking at any count.
pub fn cells_under(edit heap: CellHeap<Int>, tops: [Link]) -> Set<Link> {
  var seen = Set<Link>(), waiting = copy tops
  while waiting.pop() is some(link) {
    if link == no_cell or seen.has(link) { continue }
    seen.add(link)
    waiting.extend(heap.visit(link).children)
  }

  seen
}

pub fn levels_under(edit heap: CellHeap<Int>, link: Link) -> Int {
  if link == no_cell { return 0 }
  [left, right] = heap.visit(link).children
  1 + max(levels_under(edit heap, left), levels_under(edit heap, right))
}

// The steps that README.md allows a walk of an array, a map or a tree that's stopped early.
pub fn stopped_walk_limit(passed: Int, levels: Int) -> Int { 2 * passed + levels }

pub data Found { item: Int }
