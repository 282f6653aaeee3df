// Sets of cells that a call keeps as they were, each with all that hangs beneath it. A set has a
// Bool for each cell. The proofs of cursors and of `prepend` use them, and so does the ledger.

part of heap

internal spec fn is_kept(kept: [Bool], link: Int) -> Bool {
  link == no_cell or (0 < link < kept.size and kept[link])
}

// Whether one of these handles holds `top`.
internal spec fn is_among(handles: [Int], top: Int) -> Bool {
  top == no_cell or (0 < top < handles.size and handles[top] > 0)
}

internal spec fn CellHeap.cells_reached_by(self, handles: [Int]) -> [Bool] {
  range_list(0, @cells.size).map(link => @is_reached_by(handles, link))
}

internal spec fn CellHeap.cells_in_use_except(self, new: Int) -> [Bool] {
  range_list(0, @cells.size).map(link => link != new and @is_in_use(link))
}

internal spec fn CellHeap.has_same_item(self, before: CellHeap<Item>, link: Int) -> Bool {
  @children_of(link) == before.children_of(link)
    and identical(@contents.get(link), before.contents.get(link))
}

// Whether each cell that these handles reached has the children and the contents that it had.
// Unlike `spares`, this is true of a walk too.
internal spec fn CellHeap.keeps_items(self, before: CellHeap<Item>, handles: [Int]) -> Bool {
  @cells.size == before.cells.size
    and @contents.size == @cells.size
    and every link in 0..before.cells.size {
      not before.is_reached_by(handles, link) or @has_same_item(before, link)
    }
}

// Whether each of the `kept` cells is as it was, and has only such cells for children.
internal spec fn CellHeap.keeps_all(self, before: CellHeap<Item>, kept: [Bool]) -> Bool {
  @cells.size == before.cells.size
    and @contents.size == @cells.size
    and kept.size == @cells.size
    and every link in 1..kept.size {
      not kept[link]
        or (@has_same_item(before, link)
          and every child in before.children_of(link) { is_kept(kept, child) })
    }
}

internal proof fn reached_cells_are_kept<Item: Plain>(
  before: CellHeap<Item>,
  after: CellHeap<Item>,
  handles: [Int],
  top: Int,
) {
  spec kept = before.cells_reached_by(handles)

  require before.is_sound(), before.has_handles(handles), after.keeps_items(before, handles)
  require is_among(handles, top)

  claim after.keeps_all(before, kept) and is_kept(kept, top)

  spared_by_writes(before, before, handles, no_cell, no_cell)
  reach.held_cells_are_reachable(before.cells, handles, top)
  prove every link in 1..kept.size {
    not kept[link] or every child in before.children_of(link) { is_kept(kept, child) }
  } by {
    if kept[link] {
      [left, right] = before.children_of(link)

      // Both children of a reachable cell are reachable.
      if left != no_cell {
        reach.children_are_reachable(before.cells, handles, link, left)
      }

      if right != no_cell {
        reach.children_are_reachable(before.cells, handles, link, right)
      }
    }
  }
}

// Taking a new cell keeps all that's still in use, which includes the cell's children.
internal proof fn used_cells_are_kept<Item: Plain>(
  before: CellHeap<Item>,
  after: CellHeap<Item>,
  new: Int,
) {
  spec kept = after.cells_in_use_except(new)

  require before.is_sound(), not before.is_in_use(new)
  require after.is_sound(), after.is_in_use(new), after.keeps_cells_of(before, new)

  claim after.keeps_all(before, kept)
  claim every child in after.children_of(new) { child == new or is_kept(kept, child) }

  children_are_in_use(after, new)
  prove every link in 1..kept.size {
    not kept[link] or every child in before.children_of(link) { is_kept(kept, child) }
  } by {
    children_are_in_use(before, link)
    children_are_in_use(after, link)
  }
}
