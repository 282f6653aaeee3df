// Seeing how much garbage is waiting, and tidying it, without a pause.

import trickle { CellArray, CellHeap, CellList, CellMap, Steps }
import /src/helpers { expect_count_up_to, expect_nothing_lost, list_items, no_room }

test "a million dead keys are counted only as far as is asked" {
  set_time_limit(120s)
  size = 1_000_000
  var heap = CellHeap<Int>.new(size, 0, id: 0), map = CellMap<Int>.new(edit heap)
  for key in 0..size { expect map.put(edit heap, key, key) succeeds }
  map.release(edit heap)

  for (limit, answer) in [(0, 0), (100, 100), (100, 100), (2_000_000, size)] {
    expect_count_up_to(edit heap, limit, answer)
    expect heap.free_cells() == 0 and heap.queued_cells() == 1
  }

  expect heap.count_garbage() == size and heap.steps().last == 3_999_998
  expect heap.free_cells() == 0 and heap.queued_cells() == 1
  expect_nothing_lost(edit heap)
}

test "a count that stops early leaves out what's still held, and doesn't disturb it" {
  var heap = CellHeap<Int>.new(10, 0, id: 0)
  first = CellList<Int>.of(edit heap, [1, 2, 3])
  var second = first.share(edit heap)
  for item in [8, 9] { expect second.push_front(edit heap, item) succeeds }
  second.release(edit heap)
  for (limit, answer) in [(1, 1), (2, 2), (3, 2)] { expect_count_up_to(edit heap, limit, answer) }
  expect list_items(first, edit heap) == [1, 2, 3]

  first.release(edit heap)
  for (limit, answer) in [(4, 4), (9, 5)] { expect_count_up_to(edit heap, limit, answer) }
  expect_nothing_lost(edit heap)
  expect_count_up_to(edit heap, 9, answer: 0)
}

test "each popped cell is queued by itself, and a count that the queue reaches takes no step" {
  var heap = CellHeap<Int>.new(2, 0, id: 0)
  var array = CellArray<Int>.of(edit heap, [1, 2])
  expect (array.pop(edit heap) catch _ { no_room() }) == 2 and heap.queued_cells() == 1
  expect (array.pop(edit heap) catch _ { no_room() }) == 1 and heap.queued_cells() == 2
  expect heap.free_cells() == 0
  expect heap.count_garbage_up_to(2) == 2 and heap.steps().last == 0
  expect heap.count_garbage_up_to(3) == 2 and heap.steps().last == 4
  array.release(edit heap)
  expect_nothing_lost(edit heap)
}

test "tidying frees only the cells that it has time for, and reading the counts takes no step" {
  var heap = CellHeap<Int>.new(3, 0, id: 0)
  CellList<Int>.of(edit heap, [1, 2, 3]).release(edit heap)
  heap.reset_steps()
  for (offered, freed, steps) in [(1, 0, 0), (3, 1, 2), (2, 1, 2), (1, 1, 1)] {
    expect heap.tidy(offered) == freed and heap.steps().last == steps
  }

  expect (heap.capacity(), heap.free_cells(), heap.queued_cells()) == (3, 3, 0)
  expect heap.steps() == Steps { last: 1, worst: 2, total: 5 }
}
