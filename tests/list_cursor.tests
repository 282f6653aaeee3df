import trickle { CellHeap, CellList, Full }
import /src/helpers { expect_nothing_lost, no_room }

test "the path behind a list's cursor can be reused" {
  var heap = CellHeap<Int>.new(5, 0, id: 0)
  list = CellList<Int>.of(edit heap, [1, 2, 3, 4, 5])
  var cursor = list.cursor(edit heap)
  list.release(edit heap)
  expect heap.count_garbage() == 0
  for item in [1, 2] { expect cursor.next(edit heap) == :item(item) }
  expect heap.count_garbage() == 2

  var other = CellList<Int>.new(edit heap)
  for item in [6, 7] { expect other.push_front(edit heap, item) succeeds }
  expect other.push_front(edit heap, 8) fails Full { needed: 1, available: 0 }

  for item in [3, 4, 5] { expect cursor.next(edit heap) == :item(item) }
  for _ in 0..2 { expect cursor.next(edit heap) == :finished }
  other.release(edit heap)
  expect_nothing_lost(edit heap)
  cursor.release(edit heap)
}

test "a shared cursor looks ahead in a full heap, and leaves the first where it was" {
  var heap = CellHeap<Int>.new(3, 0, id: 0)
  list = CellList<Int>.of(edit heap, [1, 2, 3])
  var first = list.cursor(edit heap)
  expect first.next(edit heap) == :item(1)
  var second = first.share(edit heap)
  for item in [2, 3] { expect second.next(edit heap) == :item(item) }
  expect first.next(edit heap) == :item(2)

  first.release(edit heap)
  second.release(edit heap)
  list.release(edit heap)
  expect_nothing_lost(edit heap)
}

test "a cursor on an empty list is finished, in a heap of no cells" {
  var heap = CellHeap<Int>.new(0, 0, id: 0)
  list = CellList<Int>.new(edit heap)
  var cursor = list.cursor(edit heap)
  expect cursor.next(edit heap) == :finished
  cursor.release(edit heap)
  list.release(edit heap)
}

test "an item that's none isn't the end of a list" {
  var heap = CellHeap<Int?>.new(2, none, id: 0)
  var list = CellList<Int?>.new(edit heap)
  list.push_front(edit heap, 1) catch _ { no_room() }
  list.push_front(edit heap, none) catch _ { no_room() }
  var cursor = list.cursor(edit heap)
  expect cursor.next(edit heap) == :item(none)
  expect cursor.next(edit heap) == :item(1)
  expect cursor.next(edit heap) == :finished
  cursor.release(edit heap)
  list.release(edit heap)
}
