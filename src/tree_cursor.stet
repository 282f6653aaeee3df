// A cursor on a tree.
//
// A tree may be too deep for the way back up to fit in a cursor, and its own cells can't keep that,
// as other cursors and walks use them between asks. So the cursor borrows a cell to mark each
// ancestor whose item is still to come. The marks form an immutable list that ends at the tree's
// top cell, so one hold keeps them all and the whole tree, and is all that there is to share or
// release.
//
//     cursor -> mark of 2 -> mark of 3 -> 3
//                                        /
//                                       2
//                                      /
//                          subtree -> 1

part of cell_tree

// A place in a tree, which has to be released. It gives the tree as it was at opening.
pub unique type TreeCursor<Item: Plain> {
  // The newest mark, or the tree's top cell if there's none.
  internal root: Root,
  marks: Size = 0,
  // The top of the cells that come next, or no_cell if a marked one does.
  subtree: Link,
  version: ProofOnly<Version<Item>>,
  // The cells that are marked, from the top down.
  marked: ProofOnly<List<Link>> = proof_only([]),
  // The tree's top cell, and then the mark of each of those.
  chain: ProofOnly<List<Int>>,
} must finish

// The cell that this cursor holds.
pub spec fn TreeCursor.top(self) -> Int { @root.link }

// Opens a cursor at the first item, in one step.
pub fn CellTree.cursor(self, edit heap: CellHeap<Item>) -> TreeCursor<Item> {
  claim heap.steps().last <= 1
  claim result.top() == @top()
  claim if (old heap).is_sound_with(@top()) { heap.has_moved_hold(old heap, no_cell, @top()) }
  claim if (old heap).is_sound_with(@top()) {
    result.is_in(heap) and identical(result.rest(), (old heap).all_under(@top()))
  }

  proof if heap.is_sound_with(@top()) { starts_at_top(heap, @top()) }
  spec version = heap.version(@top())
  TreeCursor {
    root: heap.share_root(@root),
    subtree: @root.link,
    version: proof_only(version),
    chain: proof_only([@top()]),
  }
}

// Returns a second cursor at the same place, in one step.
pub fn TreeCursor.share(self, edit heap: CellHeap<Item>) -> TreeCursor<Item> {
  claim heap.steps().last <= 1
  claim result.top() == @top()
  claim if (old heap).is_sound_with(@top()) { heap.has_moved_hold(old heap, no_cell, @top()) }
  claim identical(result.rest(), @rest())
  claim if @is_in(old heap) { result.is_in(heap) }

  TreeCursor {
    root: heap.share_root(@root),
    marks: @marks,
    subtree: @subtree,
    version: @version,
    marked: @marked,
    chain: @chain,
  }
}

// Gives the cursor up in one step, with any cells that it has borrowed.
pub fn TreeCursor.release(take self, edit heap: CellHeap<Item>) {
  claim heap.steps().last <= 1
  claim if (old heap).is_sound_with(@top()) { heap.has_moved_hold(old heap, @top(), no_cell) }

  TreeCursor { root, .. } = take self
  heap.release_root(root)
}

// Gives the next item, or else goes a level nearer to it and answers `not_yet`. That borrows a
// cell, and if there's none the cursor stays where it is. It holds the whole tree until it answers
// `finished`.
pub fn TreeCursor.next(edit self, edit heap: CellHeap<Item>) -> TreeAnswer<Item> fails Full {
  claim heap.steps().last <= 4
  claim if fails full {
    identical(self, old self) and full.needed == 1 and heap.has_refused(old heap, full)
  }

  claim if succeeds and result is :finished { @top() == no_cell }
  claim if (old heap).is_sound_with((old self).top()) {
    heap.has_moved_hold(old heap, (old self).top(), @top())
  }

  // It gives the first of what was to come, and is finished only if there was nothing.
  spec is_ready = (old heap).is_sound_with((old self).top()) and (old self).is_in(old heap)
  spec before = (old self).rest()
  claim if is_ready { @is_in(heap) }
  claim if is_ready and succeeds {
    match result {
      :item(item) => @rest().comes_after(before, item)
      :not_yet => identical(@rest(), before)
      :finished => before.cells == [] and @rest().cells == []
    }
  }

  heap.start_call(@root)
  if @subtree != no_cell {
    link = @subtree
    [left, right] = heap.visit(link).children
    item = heap.contents_of(link).item
    proof if is_ready { goes_down(@version, heap, link, @marked) }
    if left != no_cell {
      @go_down(edit heap, item, left)
      return :not_yet
    }

    proof if is_ready { comes_up(@version, heap, link, @marked) }
    @subtree = right
    return :item(item)
  }

  if @marks > 0 { return :item(@come_up(edit heap)) }
  heap.move_root(edit @root, no_cell)
  :finished
}

// Marks the subtree's top cell, and moves to its left side.
inline fn TreeCursor.go_down(edit self, edit heap: CellHeap<Item>, item: Item, left: Link)
    fails Full {
  spec is_ready = (old heap).is_sound_with((old self).top())
    and (old self).is_in(old heap)
    and old @subtree != no_cell
    and left == (old heap).children_of(old @subtree)[0]
  claim if is_ready { @is_in(heap) and identical(@rest(), (old self).rest()) }

  heap.make_room(1)
  spec (cursor, before) = (self, heap)
  proof if is_ready { goes_down(@version, heap, @subtree, @marked) }
  @root.link = heap.allocate(Payload<Item>.of_mark(@subtree, item), [no_cell, @root.link])
  proof if is_ready {
    used_cells_are_kept(before, heap, @top())
    children_are_in_use(before, cursor.top())
    marks_stay(cursor, before, heap, heap.cells_in_use_except(@top()))
  }

  @marked = proof_only(@marked + [@subtree])
  @chain = proof_only(@chain + [@top()])
  @marks += 1
  @subtree = left
}

// Lets go of the newest mark, and returns the item of the cell that it marked.
inline fn TreeCursor.come_up(edit self, edit heap: CellHeap<Item>) -> Item {
  spec is_ready = (old self).is_in(old heap) and old @subtree == no_cell and old @marks > 0
  claim if is_ready {
    @is_in(heap) and @rest().comes_after((old self).rest(), result)
  }

  earlier = heap.visit(@root.link).children[1]
  link = heap.contents_of(@root.link).marked_cell()
  @marked = proof_only(@marked[..max(@marked.size - 1, 0)])
  @chain = proof_only(@chain[..max(@chain.size - 1, 0)])
  prove if is_ready { old @marked == @marked + [link] }
  proof if is_ready { comes_up(@version, heap, link, @marked) }
  proof children_are_in_use(heap, @root.link)
  heap.move_root(edit @root, earlier)
  @marks -= 1
  @subtree = heap.visit(link).children[1]
  heap.contents_of(link).item
}
