// A cursor on a list, which holds only the items that are still to come.

part of cell_list

// A place in a list, which has to be released. It gives the list as it was at opening.
pub unique type ListCursor<Item: Plain> { internal root: Root } must finish

// The cell that this cursor holds.
pub spec fn ListCursor.top(self) -> Int { @root.link }

// Opens a cursor at the first item, in one step.
pub fn CellList.cursor(self, edit heap: CellHeap<Item>) -> ListCursor<Item> {
  claim heap.steps().last <= 1
  claim result.top() == @top()
  claim if (old heap).is_sound_with(@top()) { heap.has_moved_hold(old heap, no_cell, @top()) }

  ListCursor { root: heap.share_root(@root) }
}

// Returns a second cursor at the same place, in one step.
pub fn ListCursor.share(self, edit heap: CellHeap<Item>) -> ListCursor<Item> {
  claim heap.steps().last <= 1
  claim result.top() == @top()
  claim if (old heap).is_sound_with(@top()) { heap.has_moved_hold(old heap, no_cell, @top()) }

  ListCursor { root: heap.share_root(@root) }
}

// Gives the cursor up, in one step.
pub fn ListCursor.release(take self, edit heap: CellHeap<Item>) {
  claim heap.steps().last <= 1
  claim if (old heap).is_sound_with(@top()) { heap.has_moved_hold(old heap, @top(), no_cell) }

  ListCursor { root } = take self
  heap.release_root(root)
}

// Gives the next item, and lets go of its cell.
pub fn ListCursor.next(edit self, edit heap: CellHeap<Item>) -> Answer<Item> {
  claim heap.steps().last <= 3
  claim (result is :finished) == ((old self).top() == no_cell)
  claim if result is :finished { @top() == no_cell }
  claim if (old heap).is_sound_with((old self).top()) {
    heap.has_moved_hold(old heap, (old self).top(), @top())
  }

  // It gives the item of the cell that it held, and moves to the next cell.
  claim if result is :item(item) {
    identical(item, (old heap).contents_of(old @root.link).item)
      and @top() == (old heap).children_of((old self).top())[1]
  }

  heap.start_call(@root)
  if @root.link == no_cell { return :finished }
  cell = heap.visit(@root.link)
  heap.prefetch(cell.cell_to_prefetch())
  item = heap.contents_of(@root.link).item
  proof children_are_in_use(heap, @root.link)
  heap.move_root(edit @root, cell.children[1])
  :item(item)
}
