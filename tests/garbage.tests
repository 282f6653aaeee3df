// Seeing how much garbage is waiting, without a pause.

import trickle { CellHeap, CellList, CellMap }
import /src/helpers { expect_count_up_to, expect_nothing_lost, list_items }

test "a million dead keys are counted only as far as is asked" {
  set_time_limit(120s)
  size = 1_000_000
  var heap = CellHeap<Int>.new(size, 0, id: 0), map = CellMap<Int>.new(edit heap)
  for key in 0..size { expect map.put(edit heap, key, key) succeeds }
  map.release(edit heap)

  for (limit, answer) in [(0, 0), (100, 100), (100, 100), (2_000_000, size)] {
    expect_count_up_to(edit heap, limit, answer)
    expect heap.free_cells() == 0 and heap.queued_cells() == 1
  }

  expect heap.count_garbage() == size and heap.steps().last == 3_999_998
  expect heap.free_cells() == 0 and heap.queued_cells() == 1
  expect_nothing_lost(edit heap)
}

test "a count that stops early leaves out what's still held, and doesn't disturb it" {
  var heap = CellHeap<Int>.new(10, 0, id: 0)
  first = CellList<Int>.of(edit heap, [1, 2, 3])
  var second = first.share(edit heap)
  for item in [8, 9] { expect second.push_front(edit heap, item) succeeds }
  second.release(edit heap)
  for (limit, answer) in [(1, 1), (2, 2), (3, 2)] { expect_count_up_to(edit heap, limit, answer) }
  expect list_items(first, edit heap) == [1, 2, 3]

  first.release(edit heap)
  for (limit, answer) in [(4, 4), (9, 5)] { expect_count_up_to(edit heap, limit, answer) }
  expect_nothing_lost(edit heap)
  expect_count_up_to(edit heap, 9, answer: 0)
}
