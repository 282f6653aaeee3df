// What `each` costs, whether it's stopped early or not.

import trickle { CellArray, CellHeap, CellList }
import /src/helpers { Found, Shape, expect_nothing_lost, leaning_tree, stopped_walk_limit, tree_of }

const million = 1_000_000

fn stop(item: Int) fails Found { fail Found { item } }

// Each structure's items count up from 1.
fn count(edit passed: Int, item: Int) {
  passed += 1
  expect item == passed
}

test "a walk of a tree that has only left sides keeps to its limits" {
  var heap = CellHeap<Int>.new(million, 0, id: 0), passed = 0
  tree = leaning_tree(edit heap, million, :left)
  expect tree.each(edit heap, stop) fails Found { item: 1 }
  expect heap.steps().last <= stopped_walk_limit(passed: 1, million)
  tree.each(edit heap, item => count(edit passed, item))
  expect passed == million and heap.steps().last <= 2 * million
  tree.release(edit heap)
  expect_nothing_lost(edit heap)
}

test "a walk of an array keeps to its limits" {
  (size, levels) = each((2, 2), (million, 20))
  var heap = CellHeap<Int>.new(size, 0, id: 0), passed = 0
  array = CellArray<Int>.filled_by(edit heap, size, index => index + 1)
  expect array.each(edit heap, stop) fails Found { item: 1 }
  expect heap.steps().last <= stopped_walk_limit(passed: 1, levels)
  array.each(edit heap, item => count(edit passed, item))
  expect passed == size and heap.steps().last <= 2 * size
  array.release(edit heap)
  expect_nothing_lost(edit heap)
}

test "a walk of a list keeps to its limits" {
  var heap = CellHeap<Int>.new(million, 0, id: 0), passed = 0
  list = CellList<Int>.of(edit heap, List.filled_by(million, index => index + 1))
  expect list.each(edit heap, stop) fails Found { item: 1 }
  expect heap.steps().last <= 2
  list.each(edit heap, item => count(edit passed, item))
  expect passed == million and heap.steps().last <= 2 * million
  list.release(edit heap)
  expect_nothing_lost(edit heap)
}

test "a walk of any tree keeps to its limit, wherever it's stopped" (shape: Shape, choice: u16) {
  var heap = CellHeap<Int>.new(shape.size, 0, id: 0), size = 0, passed = 0
  (tree, levels) = tree_of(edit heap, shape)
  tree.each(edit heap, _ => size += 1)
  expect heap.steps().last <= 2 * size

  tree.each(edit heap, item => {
    passed += 1
    if passed > choice % size { fail Found { item } }
  }) catch _ {
    expect heap.steps().last <= stopped_walk_limit(passed, levels)
  }

  tree.release(edit heap)
  expect_nothing_lost(edit heap)
}
