import trickle { Answer, CellHeap, CellList, CellTree, Full, TreeCursor }
import /src/helpers { Shape, expect_nothing_lost, leaning_tree, no_room, tree_items, tree_of }

// Asks until the answer isn't `not_yet`.
fn next_item(edit cursor: TreeCursor<Int>, edit heap: CellHeap<Int>) -> Answer<Int> fails Full {
  loop {
    match cursor.next(edit heap) {
      :item(item) => return :item(item)
      :not_yet => {}
      :finished => return :finished
    }
  }
}

fn expect_next(edit cursor: TreeCursor<Int>, edit heap: CellHeap<Int>, expected: Answer<Int>) {
  answer = next_item(edit cursor, edit heap) catch _ { no_room() }
  expect answer == expected
}

test "two cursors, a walk and a count all use the same shared cells in turn" {
  items = [1, 2, 1, 3, 1, 2, 1]
  var heap = CellHeap<Int>.new(10, 0, id: 0)
  var tree = CellTree<Int>.leaf(edit heap, 1)
  for item in [2, 3] {
    twin = tree.share(edit heap)
    tree = CellTree<Int>.node(edit heap, take tree, item, take twin)
  }

  var cursors = List<TreeCursor<Int>>(), given: List<List<Int>> = [[], []]
  for _ in 0..2 { cursors.push(tree.cursor(edit heap)) }

  // Three items have something on their left, so each cursor also says `not_yet` three times.
  for ask in 0..12 {
    for at, edit cursor in cursors {
      answer = cursor.next(edit heap) catch _ { no_room() }
      if answer is :item(item) { given[at].push(item) }
      expect (answer == :finished) == (ask >= 10)
      expect tree_items(tree, edit heap) == items
      expect 0 <= heap.capacity() - heap.free_cells() - heap.count_garbage() - 3 <= 2 * 2
    }
  }

  expect given == [items, items]
  tree.release(edit heap)
  expect_nothing_lost(edit heap)
  for cursor in take cursors { cursor.release(edit heap) }
}

test "a cursor on a very deep tree goes on after a refusal, and is released in a step" {
  set_time_limit(120s)
  size = 100_000
  var heap = CellHeap<Int>.new(2 * size + 10, 0, id: 0)
  list = CellList<Int>.of(edit heap, List.filled(size, 0))
  tree = leaning_tree(edit heap, size, :left)
  var first = tree.cursor(edit heap)
  for _ in 0..2 {
    expect next_item(edit first, edit heap) fails Full { needed: 1, available: 0 }
  }

  list.release(edit heap)
  heap.reset_steps()
  for item in 1..=size { expect_next(edit first, edit heap, :item(item)) }
  expect_next(edit first, edit heap, :finished)
  expect heap.steps().worst == 4 and heap.steps().total <= 8 * size
  first.release(edit heap)

  var second = tree.cursor(edit heap)
  for _ in 0..50_000 { expect second.next(edit heap) succeeds }
  second.release(edit heap)
  expect heap.steps().last == 1
  _ = heap.tidy(Int.max_value())
  expect heap.free_cells() == 100_010
  tree.release(edit heap)
}

test "a share has the cells that were borrowed, and keeps the whole tree until it's finished" {
  var heap = CellHeap<Int>.new(7, 0, id: 0)
  tree = leaning_tree(edit heap, 4, :left)
  var first = tree.cursor(edit heap)
  tree.release(edit heap)
  expect_next(edit first, edit heap, :item(1))
  expect heap.free_cells() == 0 and heap.count_garbage() == 0

  var second = first.share(edit heap)
  expect_next(edit first, edit heap, :item(2))
  first.release(edit heap)
  for item in 2..=4 {
    expect_next(edit second, edit heap, :item(item))
    expect heap.count_garbage() == item - 1
  }

  expect_next(edit second, edit heap, :finished)
  expect_nothing_lost(edit heap)
  second.release(edit heap)
}

test "a tree that has no left sides needs no cell, even if it's empty" {
  size = each(0, 1, 5)
  var heap = CellHeap<Int>.new(size, 0, id: 0)
  tree = leaning_tree(edit heap, size, :right)
  var cursor = tree.cursor(edit heap)
  for item in reverse 0..=size {
    answer = cursor.next(edit heap) catch _ { no_room() }
    expect answer == if item == 0 { :finished } else { :item(item) }
  }

  cursor.release(edit heap)
  tree.release(edit heap)
  expect_nothing_lost(edit heap)
}

test "an item that's none is neither `not_yet` nor the end of a tree" {
  var heap = CellHeap<Int?>.new(3, none, id: 0)
  left = CellTree<Int?>.leaf(edit heap, none)
  right = CellTree<Int?>.new(edit heap)
  tree = CellTree<Int?>.node(edit heap, take left, 1, take right)
  var cursor = tree.cursor(edit heap)
  answers = List.filled_by(4, _ => cursor.next(edit heap) catch _ { no_room() })
  expect answers == [:not_yet, :item(none), :item(1), :finished]
  cursor.release(edit heap)
  tree.release(edit heap)
}

test "a cursor goes through any tree, in a heap that gives it a cell only when it's refused" (
  shape: Shape,
) {
  var heap = CellHeap<Int>.new(2 * shape.size, 0, id: 0)
  (tree, levels) = tree_of(edit heap, shape)
  walked = tree_items(tree, edit heap)
  var cursor = tree.cursor(edit heap), filler = CellList<Int>.new(edit heap)
  tree.release(edit heap)
  loop {
    filler.push_front(edit heap, 0) catch _ { break }
  }

  var given = List<Int>(), not_yets = 0, lent = 0, steps = 0
  loop {
    answer = cursor.next(edit heap) catch full {
      expect full == Full { needed: 1, available: 0 } and heap.steps().last == 1
      expect filler.pop_front(edit heap) == 0
      lent += 1
      continue
    }

    expect heap.steps().last <= 4
    steps += heap.steps().last
    match answer {
      :item(item) => given.push(item)
      :not_yet => not_yets += 1
      :finished => break
    }
  }

  expect given == walked and not_yets <= walked.size and steps <= 8 * walked.size + 1
  expect lent < max(levels, 1)
  filler.release(edit heap)
  expect_nothing_lost(edit heap)
  cursor.release(edit heap)
}
