// Why a call on one handle never disturbs what the others can reach.

part of heap

// How many handles hold each cell, leaving out one that holds `top`.
pub spec fn CellHeap.others(self, top: Int) -> [Int] { added(@handles(), top, -1) }

// Whether these handles reach the cells that they did, and each has the links, hash and item it
// had.
pub spec fn CellHeap.spares(self, before: CellHeap<Item>, handles: [Int]) -> Bool {
  every link in 0..before.cells.size {
    was_reachable = reach.is_reachable(before.cells, handles, link)
    reach.is_reachable(@cells, handles, link) == was_reachable
      and (not was_reachable or @has_same_cell(before, link))
  }
}

internal spec fn CellHeap.has_same_cell(self, before: CellHeap<Item>, link: Int) -> Bool {
  @cell_at(link).link_or_hash == before.cell_at(link).link_or_hash
    and @children_of(link) == before.children_of(link)
    and 0 <= link < min(@contents.size, before.contents.size)
    and identical(@contents[link], before.contents[link])
}

internal spec fn CellHeap.is_reached_by(self, handles: [Int], link: Int) -> Bool {
  reach.is_reachable(@cells, handles, link)
}

// Whether no handle but the caller's, which holds `top`, can reach the cell.
internal spec fn CellHeap.is_private(self, top: Int, link: Int) -> Bool {
  not @is_reached_by(@others(top), link)
}

// Whether each cell that's in use holds its children and is as it was, apart from these two.
internal spec fn CellHeap.only_writes(self, before: CellHeap<Item>, one: Int, other: Int) -> Bool {
  @is_balanced() and @cells.size == before.cells.size and every link in 1..@cells.size {
    if link != one and link != other and @cells[link].holders > 0 {
      @holds_children(link) and @has_same_cell(before, link)
    }
  }
}

internal spec fn CellHeap.has_handles(self, handles: [Int]) -> Bool {
  handles.size == @handles().size
    and every link in 1..handles.size { handles[link] <= @handles()[link] }
}

// Handles that are still held keep their cells in use, so only a write to one could disturb them.
internal proof fn spared_by_writes<Item: Plain>(
  before: CellHeap<Item>,
  after: CellHeap<Item>,
  handles: [Int],
  one: Int,
  other: Int,
) {
  require after.only_writes(before, one, other), after.has_handles(handles)
  require not before.is_reached_by(handles, one), not before.is_reached_by(handles, other)
  claim after.spares(before, handles)
  claim every link in 0..before.cells.size {
    if before.is_reached_by(handles, link) { after.cells[link].holders > 0 }
  }

  prove every link in 0..before.cells.size {
    if before.is_reached_by(handles, link) { after.cells[link].holders > 0 }
  } by {
    reach.reachable_cells_are_counted(before.cells, handles, after.ledger, link)
  }

  reach.same_cells_are_reachable(before.cells, after.cells, handles)
}

// The same, for a call that writes to no cell but a `new` one, which wasn't in use.
internal proof fn spared<Item: Plain>(
  before: CellHeap<Item>,
  after: CellHeap<Item>,
  handles: [Int],
  new: Int,
) {
  require before.is_sound(), before.has_handles(handles), after.has_handles(handles)
  require after.only_writes(before, new, new), new == no_cell or not before.is_in_use(new)
  claim after.spares(before, handles)

  spared_by_writes(before, before, handles, no_cell, no_cell)
  spared_by_writes(before, after, handles, new, new)
}

internal proof fn fewer_are_spared<Item: Plain>(
  before: CellHeap<Item>,
  after: CellHeap<Item>,
  handles: [Int],
  fewer: [Int],
) {
  require after.spares(before, handles), after.cells.size == before.cells.size
  require fewer.size == handles.size, every link in 1..handles.size { fewer[link] <= handles[link] }
  claim after.spares(before, fewer)

  prove every link in 0..before.cells.size {
    if before.is_reached_by(fewer, link) { before.is_reached_by(handles, link) }
  } by {
    reach.more_handles_reach_more(before.cells, fewer, handles, link)
  }

  reach.same_cells_are_reachable(before.cells, after.cells, fewer)
}

// A cell is private if its only holder is the caller's handle, or a private parent.
internal proof fn sole_holder_is_private<Item: Plain>(
  heap: CellHeap<Item>,
  top: Int,
  parent: Int,
  link: Int,
) {
  require heap.is_sound_with(top), link != no_cell, heap.cell_at(link).holders == 1
  require link == top
    or (heap.is_private(top, parent) and times_in(heap.ledger.holds_of(parent), link) > 0)
  claim heap.is_private(top, link)

  spared_by_writes(heap, heap, heap.others(top), no_cell, no_cell)
  ledger.parents_are_counted(heap.ledger.holds, link)
  reach.reached_from_somewhere(heap.cells, heap.others(top), link)
  if link != top {
    ledger.two_parents_are_counted(heap.ledger.holds, parent, link)
  }
}

// A private cell is still out of reach once another handle has been given up.
internal proof fn stays_private<Item: Plain>(
  heap: CellHeap<Item>,
  top: Int,
  other: Int,
  link: Int,
) {
  spec fewer = added(heap.others(top), other, -1)

  require heap.is_private(top, link)

  claim not heap.is_reached_by(fewer, link)

  reach.more_handles_reach_more(heap.cells, fewer, heap.others(top), link)
}
