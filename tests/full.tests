// What a program sees when a call is refused.

import trickle { CellArray, CellHeap, CellList, CellTree, Full }
import /src/helpers { expect_nothing_lost, list_items, no_room }

fn refusal_of(size: Size, capacity: Int) -> Text {
  var heap = CellHeap<Int>.new(capacity, 0, id: 0)
  array = CellArray<Int>.filled_by(edit heap, size, _ => 0) catch full { return "{full}" }
  array.release(edit heap)
  panic("the array shouldn't fit")
}

test refusal_of {
  25_000, 20_000 => "the heap is full: 25,000 cells needed, 20,000 available"
  1000, 999      => "the heap is full: 1,000 cells needed, 999 available"
  1, 0           => "the heap is full: 1 cell needed, 0 available"
}

expect "{Full { needed: 1, available: 0 }}" == "the heap is full: 1 cell needed, 0 available"

fn join_and_release(edit heap: CellHeap<Int>, take left: CellTree<Int>, take right: CellTree<Int>) {
  CellTree<Int>.node(edit heap, take left, 9, take right).release(edit heap)
}

test "a refused join releases the two handles that it was given, and no others" {
  var heap = CellHeap<Int>.new(2, 0, id: 0)
  one = CellTree<Int>.leaf(edit heap, 1)
  two = CellTree<Int>.leaf(edit heap, 2) catch _ { no_room() }
  left = one.share(edit heap)
  right = two.share(edit heap)
  expect join_and_release(edit heap, take left, take right) fails Full { needed: 1, available: 0 }
  expect heap.count_garbage() == 0
  expect one.item(edit heap) == 1 and two.item(edit heap) == 2

  expect join_and_release(edit heap, take one, take two) fails Full { needed: 1, available: 0 }
  expect heap.count_garbage() == 2
  expect_nothing_lost(edit heap)
}

fn build_and_release(edit heap: CellHeap<Int>, items: [Int]) {
  CellArray<Int>.of(edit heap, items).release(edit heap)
}

test "a refused array frees all the garbage first, and leaves what's held alone" {
  var heap = CellHeap<Int>.new(5, 0, id: 0)
  kept = CellList<Int>.of(edit heap, [1, 2])
  CellList<Int>.of(edit heap, [7, 8, 9]).release(edit heap) catch _ { no_room() }
  expect build_and_release(edit heap, [0, 0, 0, 0]) fails Full { needed: 4, available: 3 }
  expect heap.steps().last == 5
  expect heap.free_cells() == 3 and heap.queued_cells() == 0
  expect list_items(kept, edit heap) == [1, 2]
  kept.release(edit heap)
  expect_nothing_lost(edit heap)
}
