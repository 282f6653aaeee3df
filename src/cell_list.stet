// Immutable linked lists. A cell's right child is the rest of its list.

import ./heap { CellHeap, Full, Root, no_cell }

// A handle on a list, which has to be released. A change moves this handle to a new version, and
// other handles keep theirs.
pub unique type CellList<Item: Plain> { internal root: Root, pub readonly size: Size } must finish

// Makes an empty list, which takes no cell.
pub fn CellList.new(edit heap: CellHeap<Item>) -> CellList<Item> {
  CellList { root: heap.start_structure(), size: 0 }
}

pub fn CellList.of(edit heap: CellHeap<Item>, items: [Item]) -> CellList<Item> fails Full {
  var root = heap.start_structure()
  heap.make_room(items.size)
  for item in reverse items {
    root.link = heap.allocate_in_chain(item, [no_cell, root.link])
  }

  CellList { root, size: items.size }
}

// Returns a second handle on the same cells, in one step.
pub fn CellList.share(self, edit heap: CellHeap<Item>) -> CellList<Item> {
  claim heap.steps().last <= 1

  CellList { root: heap.share_root(@root), size: @size }
}

// Gives the list up, in one step.
pub fn CellList.release(take self, edit heap: CellHeap<Item>) {
  claim heap.steps().last <= 1

  CellList { root, .. } = take self
  heap.release_root(root)
}

pub fn CellList.first(self, edit heap: CellHeap<Item>) -> Item? {
  heap.start_call(@root)
  if @size == 0 { none } else { heap.visit_item(@root.link) }
}

pub fn CellList.push_front(edit self, edit heap: CellHeap<Item>, item: Item) fails Full {
  claim heap.steps().last <= 3
  claim fails == ((old heap).free_cells() == 0 and (old heap).queued_cells() == 0)

  heap.start_call(@root)
  heap.make_room(1)
  @root.link = heap.allocate_in_chain(item, [no_cell, @root.link])
  @size += 1
}

// Removes the first item and returns it. It needs no cell, so it works in a full heap.
pub fn CellList.pop_front(edit self, edit heap: CellHeap<Item>) -> Item? {
  claim heap.steps().last <= 3

  heap.start_call(@root)
  if @size == 0 { return none }
  rest = heap.visit(@root.link).children[1]
  item = heap.contents_of(@root.link).item
  heap.move_root(edit @root, rest)
  @size -= 1
  item
}

// Passes each item to `visit`, from first to last, and stops if that fails.
pub fn CellList.each<Item: Plain, E>(self, edit heap: CellHeap<Item>, visit: fn(Item) fails E)
    fails E {
  heap.start_call(@root)
  var link = @root.link
  while link != no_cell {
    cell = heap.visit(link)
    heap.prefetch(cell.word)
    visit(heap.contents_of(link).item)
    link = cell.children[1]
  }
}
