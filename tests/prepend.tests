import trickle { CellHeap, CellList, Full }
import /src/helpers { expect_nothing_lost, list_items, no_room }

type Scene { heap: CellHeap<Int>, detour: CellList<Int>, path: CellList<Int> }

fn Scene.new(capacity: Int, detour: [Int], path: [Int]) -> Scene {
  var heap = CellHeap<Int>.new(capacity, 0, id: 0)
  path_list = CellList<Int>.of(edit heap, path) catch _ { no_room() }
  detour_list = CellList<Int>.of(edit heap, detour) catch _ { no_room() }
  Scene { heap, detour: detour_list, path: path_list }
}

// Puts the detour in front of the path, and returns the steps that took.
fn Scene.prepend(edit self) -> Int {
  limit = 16 * @detour.size + 16
  expect @path.prepend(edit @heap, edit @detour) succeeds
  steps = @heap.steps().last
  expect steps <= limit
  expect_items(@detour, edit @heap, [])
  steps
}

fn Scene.expect_refusal(edit self, needed: Size, available: Size) {
  var refusal: Full? = none
  @path.prepend(edit @heap, edit @detour) catch full { refusal = full }
  expect refusal == Full { needed, available } and @heap.free_cells() == available
  expect @heap.steps().last <= 16 * @detour.size + 16
}

fn Scene.finish(take self) {
  var heap = take @heap
  (take @detour).release(edit heap)
  (take @path).release(edit heap)
  expect_nothing_lost(edit heap)
}

fn expect_items(list: CellList<Int>, edit heap: CellHeap<Int>, expected: [Int]) {
  expect list_items(list, edit heap) == expected and list.size == expected.size
  expect list.first(edit heap) == expected.first()
}

fn numbers(first: Int, last: Int) -> List<Int> { List.filled_by(last - first + 1, i => first + i) }

test "a detour goes in front of a path, and takes no cell and leaves no garbage" {
  var scene = Scene.new(10, detour: [1, 2, 3], path: [4, 5, 6])
  _ = scene.prepend()
  expect_items(scene.path, edit scene.heap, [1, 2, 3, 4, 5, 6])
  expect scene.heap.free_cells() == 4
  expect scene.heap.count_garbage() == 0
  scene.finish()
}

test "a detour goes in with no cell to spare" {
  var scene = Scene.new(5, detour: [10, 20], path: [30, 40, 50])
  _ = scene.prepend()
  for item in [10, 20, 30, 40, 50] { expect scene.path.pop_front(edit scene.heap) == item }
  expect scene.path.pop_front(edit scene.heap) is none
  scene.finish()
}

fn expect_joined_in_full_heap(detour: [Int], path: [Int]) {
  var scene = Scene.new(detour.size + path.size, detour, path)
  expect scene.prepend() == if detour.is_empty() or path.is_empty() { 0 } else { detour.size + 1 }
  expect_items(scene.path, edit scene.heap, detour + path)
  scene.finish()
}

test "any detour that's just been built goes in a full heap" (detour: List<Int>, path: List<Int>) {
  expect_joined_in_full_heap(detour, path)
}

test "the detour or the path may be empty, or both" {
  expect_joined_in_full_heap([], [7, 8])
  expect_joined_in_full_heap([7, 8], [])
  expect_joined_in_full_heap([], [])
}

test "the next detour is planned in the emptied list" {
  var scene = Scene.new(6, detour: [7, 8], path: [9])
  _ = scene.prepend()
  for item in [6, 5] {
    expect scene.detour.push_front(edit scene.heap, item) succeeds
  }

  _ = scene.prepend()

  var cursor = scene.path.cursor(edit scene.heap)
  for item in 5..=9 { expect cursor.next(edit scene.heap) == :item(item) }
  expect cursor.next(edit scene.heap) == :finished
  cursor.release(edit scene.heap)
  scene.finish()
}

test "a detour takes as many steps in front of a million items as in front of one" {
  set_time_limit(120s)
  var long = Scene.new(1_000_003, detour: [1, 2, 3], path: numbers(1, 1_000_000))
  var short = Scene.new(4, detour: [1, 2, 3], path: [1])
  expect long.prepend() == short.prepend()
  expect long.path.size == 1_000_003
  long.finish()
  short.finish()
}

test "a long detour goes in a full heap, and the path is released in one step" {
  var scene = Scene.new(200_000, detour: numbers(1, 100_000), path: numbers(100_001, 200_000))
  _ = scene.prepend()
  expect_items(scene.path, edit scene.heap, numbers(1, 200_000))
  replace(edit scene.path, CellList<Int>.new(edit scene.heap)).release(edit scene.heap)
  expect scene.heap.steps().last == 1
  scene.finish()
}

// These lengths are on both sides of a route's 64 sides, and of the room that any map's change
// needs.
test "a shared detour is copied if there's room, and otherwise refused with nothing changed" {
  (size, lacking) = (each(1, 2, 63, 64, 65, 66, 67, 68, 200), each(0, 1))
  items = numbers(1, size)
  var scene = Scene.new(2 * size + 1 - lacking, detour: items, path: [0])
  kept = scene.detour.share(edit scene.heap)
  if lacking == 0 {
    _ = scene.prepend()
    expect_items(scene.path, edit scene.heap, items + [0])
  } else {
    scene.expect_refusal(needed: size, available: size - 1)
    expect_items(scene.detour, edit scene.heap, items)
    expect_items(scene.path, edit scene.heap, [0])
  }

  expect_items(kept, edit scene.heap, items)
  kept.release(edit scene.heap)
  scene.finish()
}

test "a cursor on a detour ends where it did, and only the items that it holds are copied" {
  var scene = Scene.new(6, detour: [1, 2, 3], path: [4])
  var cursor = scene.detour.cursor(edit scene.heap)
  scene.expect_refusal(needed: 3, available: 2)
  expect cursor.next(edit scene.heap) == :item(1)
  _ = scene.prepend()

  expect_items(scene.path, edit scene.heap, [1, 2, 3, 4])
  for item in [2, 3] { expect cursor.next(edit scene.heap) == :item(item) }
  expect cursor.next(edit scene.heap) == :finished
  cursor.release(edit scene.heap)
  scene.finish()
}

test "a shared path needs no cell, and its other handle gets no detour" {
  var scene = Scene.new(4, detour: [1, 2], path: [3, 4])
  kept = scene.path.share(edit scene.heap)
  _ = scene.prepend()
  expect_items(scene.path, edit scene.heap, [1, 2, 3, 4])
  expect_items(kept, edit scene.heap, [3, 4])
  kept.release(edit scene.heap)
  scene.finish()
}

test "a shared detour needs no cell in front of an empty path" {
  var scene = Scene.new(2, detour: [1, 2], path: [])
  kept = scene.detour.share(edit scene.heap)
  _ = scene.prepend()
  expect_items(scene.path, edit scene.heap, [1, 2])
  kept.release(edit scene.heap)
  scene.finish()
}

test "a path goes in front of itself without making a loop" {
  var scene = Scene.new(4, detour: [], path: [1, 2])
  replace(edit scene.detour, scene.path.share(edit scene.heap)).release(edit scene.heap)
  _ = scene.prepend()
  expect_items(scene.path, edit scene.heap, [1, 2, 1, 2])
  scene.finish()
}

// The cells of the dead end are garbage that still holds the detour, which then looks shared.
test "a detour goes in with no free cell after its planning has backed out of a dead end" {
  (size, dead_end) = (each(1, 2, 3, 66, 100), each(1, 2, 3, 65, 66, 99, 100, 5000))
  var scene = Scene.new(dead_end + size + 1, detour: numbers(1 - dead_end, size), path: [size + 1])
  for _ in 0..dead_end { _ = scene.detour.pop_front(edit scene.heap) }
  expect scene.heap.free_cells() == 0
  _ = scene.prepend()
  expect_items(scene.path, edit scene.heap, numbers(1, size + 1))
  expect scene.heap.free_cells() + scene.heap.count_garbage() == dead_end
  scene.finish()
}
