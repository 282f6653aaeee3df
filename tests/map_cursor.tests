import trickle { CellHeap, CellMap, Full }
import /src/helpers { expect_nothing_lost, map_entries, no_room }

test "a map's entries can be removed as a cursor gives them" {
  var heap = CellHeap<Int>.new(2100, 0, id: 0)
  var map = CellMap<Int>.new(edit heap)
  for key in 0..1000 { expect map.put(edit heap, key, 2 * key) succeeds }
  walked = map_entries(map, edit heap)

  var cursor = map.cursor(edit heap), given = List<(Int, Int)>()
  var steps = heap.steps().last
  while cursor.next(edit heap) is :entry(key, item) {
    steps += heap.steps().last
    given.push((key, item))
    if key % 2 == 1 { expect map.remove(edit heap, key) succeeds }
  }

  expect steps + heap.steps().last == 2 * 1000 + 2
  expect given == walked and given.size == 1000
  expect map_entries(map, edit heap).sorted() == List.filled_by(500, half => (2 * half, 4 * half))
  cursor.release(edit heap)
  map.release(edit heap)
  expect_nothing_lost(edit heap)
}

test "in a full heap, a map's entries can be removed only once its cursor is finished" {
  var heap = CellHeap<Int>.new(1000, 0, id: 0)
  var map = CellMap<Int>.new(edit heap)
  for key in 0..1000 { expect map.put(edit heap, key, 2 * key) succeeds }

  var cursor = map.cursor(edit heap), given = List<(Int, Int)>()
  while cursor.next(edit heap) is :entry(key, item) {
    given.push((key, item))
    if key % 2 == 0 {
      expect map.remove(edit heap, key) fails Full { available: 0, .. }
    }
  }

  expect given.sorted() == List.filled_by(1000, key => (key, 2 * key))
  for key in 0..1000 by 2 {
    expect (map.remove(edit heap, key) catch _ { no_room() }) == 2 * key
  }

  expect map.size == 500 and heap.count_garbage() == 500
  cursor.release(edit heap)
  map.release(edit heap)
  expect_nothing_lost(edit heap)
}

test "a cursor and its share give a map's keys, in a full heap" (keys: List<Int>) {
  var heap = CellHeap<Int>.new(Set.of(keys).size, 0, id: 0)
  var map = CellMap<Int>.new(edit heap)
  for item, key in keys {
    map.put(edit heap, key, item) catch _ { no_room() }
  }

  var cursor = map.cursor(edit heap)
  for (key, item) in map_entries(map, edit heap) {
    var ahead = cursor.share(edit heap)
    expect ahead.next(edit heap) == :entry(key, item)
    ahead.release(edit heap)
    expect cursor.next(edit heap) == :entry(key, item)
  }

  for _ in 0..2 { expect cursor.next(edit heap) == :finished }
  map.release(edit heap)
  expect_nothing_lost(edit heap)
  cursor.release(edit heap)
}

test "a cursor on an empty map is finished, in a heap of no cells" {
  var heap = CellHeap<Int>.new(0, 0, id: 0)
  map = CellMap<Int>.new(edit heap)
  var cursor = map.cursor(edit heap)
  expect cursor.next(edit heap) == :finished
  cursor.release(edit heap)
  map.release(edit heap)
}
