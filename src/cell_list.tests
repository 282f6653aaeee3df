import ./helpers { expect_nothing_lost, list_items, no_room }

test "a list gives its items back in order, even in a full heap" (numbers: List<Int>) {
  var heap = CellHeap<Int>.new(numbers.size, 0, id: 0)
  var list = CellList<Int>.of(edit heap, numbers)
  expect list.size == numbers.size and list_items(list, edit heap) == numbers
  for number in numbers {
    expect list.first(edit heap) == number and heap.steps().last == 1
    expect list.pop_front(edit heap) == number
  }

  expect list.first(edit heap) is none
  expect list.pop_front(edit heap) is none
  list.release(edit heap)
  expect_nothing_lost(edit heap)
}

test "two lists share a tail, which outlives either" {
  var heap = CellHeap<Int>.new(4, 0, id: 0)
  var first = CellList<Int>.of(edit heap, [8, 9])
  var second = first.share(edit heap)
  first.push_front(edit heap, 1) catch _ { no_room() }
  second.push_front(edit heap, 2) catch _ { no_room() }
  expect second.push_front(edit heap, 3) fails Full { needed: 1, available: 0 }
  expect list_items(first, edit heap) == [1, 8, 9]

  first.release(edit heap)
  second.push_front(edit heap, 4) catch _ { no_room() }
  expect list_items(second, edit heap) == [4, 2, 8, 9]
  second.release(edit heap)
  expect_nothing_lost(edit heap)
}

fn build_and_release(edit heap: CellHeap<Int>, numbers: [Int]) {
  list = CellList<Int>.of(edit heap, numbers)
  list.release(edit heap)
}

test "a list that doesn't fit takes nothing" {
  var heap = CellHeap<Int>.new(2, 0, id: 0)
  expect build_and_release(edit heap, [1, 2, 3]) fails Full { needed: 3, available: 2 }
  expect heap.free_cells() == 2
}

test "a path that fills the heap is replaced, and no call takes over two steps" {
  size = 50_000
  var heap = CellHeap<Int>.new(size, 0, id: 0)
  for _ in 0..3 {
    var path = CellList<Int>.new(edit heap)
    for item in 0..size {
      path.push_front(edit heap, item) catch _ { no_room() }
    }

    path.release(edit heap)
    expect heap.steps().last == 1
  }

  expect heap.steps().worst == 2
}
