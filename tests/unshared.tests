// An array that has never been shared or had a cursor is changed in place, with no tidying.

import trickle { CellArray, CellHeap }
import /src/helpers { array_items, expect_nothing_lost, no_room }

fn pop(edit array: CellArray<Int>, edit heap: CellHeap<Int>) -> Int? {
  array.pop(edit heap) catch _ { no_room() }
}

test "setting an item straight after a pop copies nothing" {
  var heap = CellHeap<Int>.new(1_048_606, 0, id: 0)
  var array = CellArray<Int>.filled_by(edit heap, 1_048_576, index => index)
  expect pop(edit array, edit heap) == 1_048_575
  expect array.set(edit heap, 0, -1) succeeds
  expect heap.steps().last <= 44
  array.release(edit heap)
  expect_nothing_lost(edit heap)
}

test "a thousand rounds of pop, set and push have no long call" {
  var heap = CellHeap<Int>.new(1100, 0, id: 0)
  var array = CellArray<Int>.filled_by(edit heap, 1024, index => index)
  heap.reset_steps()
  for index in 0..1000 {
    expect pop(edit array, edit heap) == 1023
    expect array.set(edit heap, index, -1) succeeds
    expect array.push(edit heap, 1023) succeeds
  }

  expect heap.steps().worst <= 26
  expect array_items(array, edit heap) == List.filled(1000, -1) + List.filled_by(24, i => 1000 + i)
  array.release(edit heap)
  expect_nothing_lost(edit heap)
}

test "a pop and a set on an array that is shared leave the other version alone" {
  var heap = CellHeap<Int>.new(20, 0, id: 0)
  var first = CellArray<Int>.of(edit heap, [1, 2, 3, 4, 5, 6, 7, 8])
  second = first.share(edit heap)
  expect pop(edit first, edit heap) == 8
  expect first.set(edit heap, 0, 9) succeeds
  expect array_items(first, edit heap) == [9, 2, 3, 4, 5, 6, 7]
  expect array_items(second, edit heap) == [1, 2, 3, 4, 5, 6, 7, 8]
  first.release(edit heap)
  second.release(edit heap)
  expect_nothing_lost(edit heap)
}
