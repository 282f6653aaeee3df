// Immutable arrays, which can grow and shrink at the end.
//
// An array is a search tree whose keys are its indexes, and whose shape is its size in binary. Down
// the right edge there's a cell for each 1 bit, and the cell for 2^k has a full tree of 2^k - 1
// cells on its left. So it never needs rebalancing. These are the arrays of six, seven and eight
// items:
//
//        3              3                 7
//      /   \          /   \              /
//     1     5        1     5            3
//    / \   /        / \   / \         /   \
//   0   2 4        0   2 4   6       1     5
//                                   / \   / \
//                                  0   2 4   6

import ./heap { CellHeap, Full, Link, Root, no_cell }
import ./route { Route }

// A handle on an array, which has to be released. A change moves this handle to a new version, and
// other handles keep theirs.
pub unique type CellArray<Item: Plain> { internal root: Root, pub readonly size: Size } must finish

// Makes an empty array, which takes no cell.
pub fn CellArray.new(edit heap: CellHeap<Item>) -> CellArray<Item> {
  CellArray { root: heap.start_structure(), size: 0 }
}

pub fn CellArray.of(edit heap: CellHeap<Item>, items: [Item]) -> CellArray<Item> fails Full {
  CellArray<Item>.filled_by(edit heap, items.size, index => items[index])
}

// Calls `item_at` for each index in order, or for none if the array won't fit.
pub fn CellArray.filled_by(
  edit heap: CellHeap<Item>,
  size: Size,
  item_at: fn(Int) -> Item,
) -> CellArray<Item> fails Full {
  var root = heap.start_structure()
  heap.make_room(size)
  root.link = build(edit heap, 0, size, item_at)
  CellArray { root, size }
}

// Returns a second handle on the same cells, in one step.
pub fn CellArray.share(self, edit heap: CellHeap<Item>) -> CellArray<Item> {
  CellArray { root: heap.share_root(@root), size: @size }
}

// Gives the array up, in one step.
pub fn CellArray.release(take self, edit heap: CellHeap<Item>) {
  CellArray { root, .. } = take self
  heap.release_root(root)
}

// Returns none if the index is out of range.
pub fn CellArray.get(self, edit heap: CellHeap<Item>, index: Int) -> Item? {
  heap.start_call(@root)
  if not 0 <= index < @size { return none }
  var cell = heap.visit(@root.link)
  while cell.key != index { cell = heap.visit(cell.children[Int(index > cell.key)]) }
  cell.item
}

pub fn CellArray.set(edit self, edit heap: CellHeap<Item>, index: Int, item: Item) fails Full {
  require 0 <= index < @size

  heap.start_call(@root)
  var route = Route.new(@root)
  loop {
    cell = heap.visit(route.end)
    route.pass(cell, if index > cell.key { :right } else { :left })
    if cell.key == index { break }
  }

  route.prepare_change(edit heap, edit @root)
  heap.set_entry(route.parent, index, item)
}

pub fn CellArray.push(edit self, edit heap: CellHeap<Item>, item: Item) fails Full {
  heap.start_call(@root)
  var route = route_to_last(edit heap, @root, @size + 1)
  route.prepare_change(edit heap, edit @root, new_cells: 1)

  // Like a carry in binary, the new cell gathers up the rest of the right edge.
  last = heap.allocate(item, [route.end, no_cell], key: @size)
  route.attach(edit heap, edit @root, last)
  @size += 1
}

// Removes the last item and returns it. It needs cells only if the array shares some.
pub fn CellArray.pop(edit self, edit heap: CellHeap<Item>) -> Item? fails Full {
  heap.start_call(@root)
  if @size == 0 { return none }
  var route = route_to_last(edit heap, @root, @size)
  route.prepare_change(edit heap, edit @root)

  last = heap.visit(route.end)
  if last.holders == 1 and last.children[0] != no_cell {
    heap.set_child(route.end, :left, no_cell)  // Or the rest would be shared with garbage.
  } else {
    heap.hold(last.children[0])
  }

  heap.release(route.end)
  route.attach(edit heap, edit @root, last.children[0])
  @size -= 1
  last.item
}

// Passes each item to `visit`, from first to last, and stops if that fails.
pub fn CellArray.each<Item: Plain, E>(self, edit heap: CellHeap<Item>, visit: fn(Item) fails E)
    fails E {
  heap.walk(@root, (_, item) => visit(item))
}

// The route to the place of the last item in an array of `size` items.
fn route_to_last<Item: Plain>(edit heap: CellHeap<Item>, root: Root, size: Size) -> Route {
  var route = Route.new(root)
  for _ in 1..u64(size).count_ones() { route.pass(heap.visit(route.end), :right) }
  route
}

// Builds the tree for the indexes from `start` up to `end`.
// allow(deep-input): Each level has a size with fewer bits, and a heap's has at most 32.
fn build<Item: Plain>(
  edit heap: CellHeap<Item>,
  start: Int,
  end: Int,
  item_at: fn(Int) -> Item,
) -> Link {
  require start <= end
  decreases end - start

  if start == end { return no_cell }
  top = start + (1 << (u64(end - start).bit_width() - 1)) - 1
  left = build(edit heap, start, top, item_at)
  item = item_at(top)
  right = build(edit heap, top + 1, end, item_at)
  heap.allocate(item, [left, right], key: top)
}
