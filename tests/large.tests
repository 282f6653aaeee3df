import trickle { CellArray, CellHeap, CellList, CellMap, Full }

const size = 1_000_000

data Point { x: Int, y: Int }

test "a million cells pass from a map to a list to an array, with no holes and no long call" {
  set_time_limit(120s)
  var heap = CellHeap<Point>.new(size, Point { x: 0, y: 0 }, id: 0)

  var map = CellMap<Point>.new(edit heap)
  for x in 0..1000 {
    for y in 0..1000 {
      expect map.put(edit heap, (x << 32) | y, Point { x, y }) succeeds
    }
  }

  expect heap.steps().worst < 40
  heap.reset_steps()
  map.release(edit heap)
  expect heap.steps().total == 1

  var list = CellList<Point>.new(edit heap)
  for x in 0..size {
    expect list.push_front(edit heap, Point { x, y: 0 }) succeeds
  }

  expect list.push_front(edit heap, Point { x: 0, y: 0 }) fails Full { needed: 1, available: 0 }
  list.release(edit heap)
  expect heap.steps().worst == 3

  var array = CellArray<Point>.new(edit heap)
  for x in 0..size { expect array.push(edit heap, Point { x, y: 1 }) succeeds }
  for x in 0..size by 997 { expect array.get(edit heap, x) == Point { x, y: 1 } }
  array.release(edit heap)
  expect heap.steps().worst < 25
  expect heap.count_garbage() == size
}
