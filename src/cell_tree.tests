import ./helpers { Found, expect_nothing_lost, leaning_tree, no_room, tree_items }

// Builds a balanced tree of the numbers from `low` up to `high`, the way that a user would.
fn balanced(edit heap: CellHeap<Int>, low: Int, high: Int) -> CellTree<Int> fails Full {
  if low == high { return CellTree<Int>.new(edit heap) }
  middle = (low + high) / 2
  left = balanced(edit heap, low, middle)
  right = balanced(edit heap, middle + 1, high) catch full {
    left.release(edit heap)
    fail full
  }

  CellTree<Int>.node(edit heap, take left, middle, take right)
}

test "a tree takes one cell for each item, and keeps their order" {
  size = each(0..20)
  var heap = CellHeap<Int>.new(size, 0, id: 0)
  tree = balanced(edit heap, 0, size)
  expect tree_items(tree, edit heap) == List.filled_by(size, i => i)
  tree.release(edit heap)
  expect_nothing_lost(edit heap)
}

test "a tree that runs out of cells at any point gives them all back" {
  var heap = CellHeap<Int>.new(each(0..20), 0, id: 0)
  tree = balanced(edit heap, 0, 20) catch full {
    expect full == Full { needed: 1, available: 0 }
    return expect_nothing_lost(edit heap)
  }

  tree.release(edit heap)
  panic("the tree shouldn't fit")
}

test "descending keeps only the subtree" {
  var heap = CellHeap<Int>.new(7, 0, id: 0)
  var tree = balanced(edit heap, 0, 7)
  tree.descend(edit heap, :right)
  expect heap.tidy(100) == 4
  expect tree_items(tree, edit heap) == [4, 5, 6]
  tree.descend(edit heap, :left)
  expect tree.item(edit heap) == 4 and heap.steps().last == 1
  tree.descend(edit heap, :left)
  expect tree.is_empty() and tree.item(edit heap) is none
  tree.release(edit heap)
  expect_nothing_lost(edit heap)
}

test "one subtree can be on both sides, and a walk pays for it twice" {
  var heap = CellHeap<Int>.new(3, 0, id: 0)
  var tree = CellTree<Int>.leaf(edit heap, 1)
  for item in [2, 3] {
    twin = tree.share(edit heap)
    tree = CellTree<Int>.node(edit heap, take tree, item, take twin)
  }

  expect tree_items(tree, edit heap) == [1, 2, 1, 3, 1, 2, 1] and heap.steps().last == 2 * 7
  tree.release(edit heap)
  expect_nothing_lost(edit heap)
}

test "a very deep tree is walked and freed without recursion" {
  depth = 200_000
  var heap = CellHeap<Int>.new(depth, 0, id: 0)
  tree = leaning_tree(edit heap, depth, :left)
  expect tree_items(tree, edit heap) == List.filled_by(depth, i => i + 1)
  tree.release(edit heap)
  expect_nothing_lost(edit heap)
}

test "a walk that stops early leaves the tree whole" {
  var heap = CellHeap<Int>.new(5, 0, id: 0)
  tree = balanced(edit heap, 0, 5)
  expect tree.each(edit heap, item => if item < 3 { fail Found { item } }) fails Found { item: 0 }
  expect tree_items(tree, edit heap) == [0, 1, 2, 3, 4]
  tree.release(edit heap)
  expect_nothing_lost(edit heap)
}
