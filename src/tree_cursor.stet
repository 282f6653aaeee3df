// A cursor on a tree.
//
// A tree may be too deep for the way back up to fit in a cursor, and its own cells can't keep that,
// as other cursors and walks use them between asks. So the cursor borrows a cell to mark each
// ancestor whose item is still to come. The marks form an immutable list that ends at the tree's
// top cell, so one hold keeps them all and the whole tree, and is all that there is to share or
// release.
//
//     cursor -> mark of 2 -> mark of 3 -> 3
//                                        /
//                                       2
//                                      /
//                          subtree -> 1

part of cell_tree

// A place in a tree, which has to be released. It gives the tree as it was at opening.
pub unique type TreeCursor<Item: Plain> {
  // The newest mark, or the tree's top cell if there's none.
  internal root: Root,
  marks: Size = 0,
  // The top of the cells that come next, or no_cell if a marked one does.
  subtree: Link,
} must finish

// The cell that this cursor holds.
pub spec fn TreeCursor.top(self) -> Int { @root.link }

// Opens a cursor at the first item, in one step.
pub fn CellTree.cursor(self, edit heap: CellHeap<Item>) -> TreeCursor<Item> {
  claim heap.steps().last <= 1
  claim result.top() == @top()
  claim if (old heap).is_sound_with(@top()) { heap.has_moved_hold(old heap, no_cell, @top()) }

  TreeCursor { root: heap.share_root(@root), subtree: @root.link }
}

// Returns a second cursor at the same place, in one step.
pub fn TreeCursor.share(self, edit heap: CellHeap<Item>) -> TreeCursor<Item> {
  claim heap.steps().last <= 1
  claim result.top() == @top()
  claim if (old heap).is_sound_with(@top()) { heap.has_moved_hold(old heap, no_cell, @top()) }

  TreeCursor { root: heap.share_root(@root), marks: @marks, subtree: @subtree }
}

// Gives the cursor up in one step, with any cells that it has borrowed.
pub fn TreeCursor.release(take self, edit heap: CellHeap<Item>) {
  claim heap.steps().last <= 1
  claim if (old heap).is_sound_with(@top()) { heap.has_moved_hold(old heap, @top(), no_cell) }

  TreeCursor { root, .. } = take self
  heap.release_root(root)
}

// Gives the next item, or else goes a level nearer to it and answers `not_yet`. That borrows a
// cell, and if there's none the cursor stays where it is. It holds the whole tree until it answers
// `finished`.
pub fn TreeCursor.next(edit self, edit heap: CellHeap<Item>) -> TreeAnswer<Item> fails Full {
  claim heap.steps().last <= 4
  claim if fails full {
    identical(self, old self) and full.needed == 1 and heap.has_refused(old heap, full)
  }

  claim if succeeds and result is :finished { @top() == no_cell }
  claim if (old heap).is_sound_with((old self).top()) {
    heap.has_moved_hold(old heap, (old self).top(), @top())
  }

  heap.start_call(@root)
  if @subtree == no_cell and @marks == 0 {
    heap.move_root(edit @root, no_cell)
    return :finished
  }

  is_marked = @subtree == no_cell
  link = if is_marked { @pop_mark(edit heap) } else { @subtree }
  [left, right] = heap.visit(link).children
  item = heap.contents_of(link).item
  if is_marked or left == no_cell {
    @subtree = right
    return :item(item)
  }

  @push_mark(edit heap, link, item)
  @subtree = left
  :not_yet
}

// A mark has its ancestor's link for a word. Every cell needs an item, but a mark's isn't read.
inline fn TreeCursor.push_mark(edit self, edit heap: CellHeap<Item>, link: Link, item: Item)
    fails Full {
  heap.make_room(1)
  @root.link = heap.allocate(item, [no_cell, @root.link], word: link)
  @marks += 1
}

// Lets go of the newest mark, and returns the cell that it marked.
inline fn TreeCursor.pop_mark(edit self, edit heap: CellHeap<Item>) -> Link {
  rest = heap.visit(@root.link).children[1]
  link = heap.contents_of(@root.link).word
  proof children_are_in_use(heap, @root.link)
  heap.move_root(edit @root, rest)
  @marks -= 1
  link
}
