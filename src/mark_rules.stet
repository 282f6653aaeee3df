// What's true of a tree's cursor and its marks between asks.

part of cell_tree

internal spec fn TreeCursor.rest(self) -> Rest<Item> { @version.rest(@subtree, @marked) }

// Whether the heap has all that the cursor has yet to give, beneath the cell that it holds.
internal spec fn TreeCursor.is_in(self, heap: CellHeap<Item>) -> Bool {
  @marked.size == @marks
    and if @top() == no_cell {
      @subtree == no_cell and @marks == 0
    } else {
      @version.has_place(heap, @subtree, @marked) and @has_marks(heap)
    }
}

// Whether the marks lead from the cell that it holds to the tree's top, and each marks the
// right cell.
spec fn TreeCursor.has_marks(self, heap: CellHeap<Item>) -> Bool {
  @chain.size == @marked.size + 1
    and @chain[0] == @version.top
    and @chain[@marked.size] == @top()
    and (every link in @chain { link != no_cell })
    and every at, link in @marked {
      heap.children_of(@chain[at + 1])[1] == @chain[at]
        and heap.cell_marked_by(@chain[at + 1]) == link
    }
}

// No call on another handle takes a cursor's cells from it.
internal proof fn tree_cursor_stays<Item: Plain>(
  cursor: TreeCursor<Item>,
  before: CellHeap<Item>,
  after: CellHeap<Item>,
  handles: [Int],
) {
  require before.is_sound(), before.has_handles(handles), after.keeps_items(before, handles)
  require cursor.is_in(before), is_among(handles, cursor.top())
  claim cursor.is_in(after)

  reached_cells_are_kept(before, after, handles, cursor.top())
  marks_stay(cursor, before, after, before.cells_reached_by(handles))
}

proof fn marks_stay<Item: Plain>(
  cursor: TreeCursor<Item>,
  before: CellHeap<Item>,
  after: CellHeap<Item>,
  kept: [Bool],
) {
  require cursor.is_in(before), after.keeps_all(before, kept), is_kept(kept, cursor.top())
  claim cursor.is_in(after)

  if cursor.top() != no_cell {
    prove every at in 0..cursor.chain.size { is_kept(kept, cursor.chain[at]) }
    version_stays(cursor.version, before, after, kept)
  }
}
