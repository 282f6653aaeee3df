import trickle { ArrayCursor, CellArray, CellHeap, Full }
import /src/helpers { array_items, expect_nothing_lost }

fn expect_rest(edit cursor: ArrayCursor<Int>, edit heap: CellHeap<Int>, items: [Int]) {
  for item in items { expect cursor.next(edit heap) == :item(item) }
  for _ in 0..2 { expect cursor.next(edit heap) == :finished }
}

test "an array of any size is gone through in a full heap, in two steps an item" {
  size = each(0..70)
  items = List.filled_by(size, index => 10 * index)
  var heap = CellHeap<Int>.new(size, 0, id: 0)
  array = CellArray<Int>.of(edit heap, items)
  var cursor = array.cursor(edit heap)
  array.release(edit heap)
  heap.reset_steps()
  expect_rest(edit cursor, edit heap, items)
  expect heap.steps().total == 2 * size + min(size, 1)
  expect_nothing_lost(edit heap)
  cursor.release(edit heap)
}

test "a cursor shares its array until it's finished" {
  var heap = CellHeap<Int>.new(3, 0, id: 0)
  var array = CellArray<Int>.of(edit heap, [10, 20, 30])
  var cursor = array.cursor(edit heap)
  for item in [10, 20, 30] {
    expect array.set(edit heap, 0, 99) fails Full { needed: 2, available: 0 }
    expect cursor.next(edit heap) == :item(item)
  }

  expect array.set(edit heap, 0, 99) fails Full { needed: 2, available: 0 }
  expect cursor.next(edit heap) == :finished
  expect array.set(edit heap, 0, 99) succeeds
  expect array_items(array, edit heap) == [99, 20, 30]
  cursor.release(edit heap)
  array.release(edit heap)
}

test "a cursor and its share give the array as it was, once that's changed and gone" {
  var heap = CellHeap<Int>.new(20, 0, id: 0)
  var array = CellArray<Int>.of(edit heap, [10, 20, 30])
  var first = array.cursor(edit heap)
  expect first.next(edit heap) == :item(10)
  expect array.set(edit heap, 2, 99) succeeds
  expect array.push(edit heap, 40) succeeds
  array.release(edit heap)
  _ = heap.tidy(Int.max_value())

  var second = first.share(edit heap)
  expect_rest(edit second, edit heap, [20, 30])
  expect_rest(edit first, edit heap, [20, 30])
  expect_nothing_lost(edit heap)
  first.release(edit heap)
  second.release(edit heap)
}

test "a cursor that has been released adds no step to a change" {
  var heap = CellHeap<Int>.new(10, 0, id: 0)
  var array = CellArray<Int>.of(edit heap, [10, 20])
  (before_push, before_set) = (each(false, true), each(false, true))
  if before_push { array.cursor(edit heap).release(edit heap) }
  expect array.push(edit heap, 30) succeeds
  expect heap.steps().last == 3
  if before_set { array.cursor(edit heap).release(edit heap) }
  expect array.set(edit heap, 1, 99) succeeds
  expect heap.steps().last == 2
  array.release(edit heap)
}

test "open cursors leave the cache to the arrays" {
  var heap = CellHeap<Int>.new(128, 0, id: 0)  // Its cache has a page for each array.
  first = CellArray<Int>.filled_by(edit heap, 8, index => index)
  var cursors = List<ArrayCursor<Int>>()
  for _ in 0..100 { cursors.push(first.cursor(edit heap)) }
  for edit cursor in cursors { expect cursor.next(edit heap) == :item(0) }

  // Index 0 is four levels down, so only the cache can answer in a step.
  var second = first.share(edit heap)
  expect second.set(edit heap, 0, 99) succeeds
  expect second.get(edit heap, 0) == 99 and heap.steps().last == 1
  expect first.get(edit heap, 0) == 0 and heap.steps().last == 1

  for cursor in take cursors { cursor.release(edit heap) }
  first.release(edit heap)
  second.release(edit heap)
  expect_nothing_lost(edit heap)
}
