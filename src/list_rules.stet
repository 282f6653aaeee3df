// What a list's items are, and why copying its cells or linking it to another list keeps them.

part of heap

// The items of this cell and of each one to its right, as a list's `each` and its cursor read them.
internal spec fn CellHeap.items_from(self, link: Int) -> [Item] {
  items_along(@cells, @contents, @ledger.levels, link)
}

// The levels only show that the list ends. With no cycle, they never cut it short.
spec fn items_along<Item: Plain>(
  cells: [Cell],
  contents: [Contents<Item>],
  levels: [Int],
  link: Int,
) -> [Item] {
  opaque

  decreases max(levels.get(link) else 0, 0)
  claim if link == no_cell { result.is_empty() }

  if not 0 < link < min(cells.size, contents.size) { return [] }
  rest = cells[link].children[1]
  if not 0 <= (levels.get(rest) else 0) < (levels.get(link) else 0) { return [] }
  [contents[link].item] + items_along(cells, contents, levels, rest)
}

internal spec fn CellHeap.contents_at(self, link: Int) -> Contents<Item>? { @contents.get(link) }

internal spec fn CellHeap.right_of(self, link: Int) -> Int { @children_of(link)[1] }

// Whether going right from a cell that's in use always comes to one that's in use, and lower.
internal spec fn CellHeap.is_chained(self) -> Bool {
  @contents.size == @cells.size and every link in 1..@cells.size {
    if @is_in_use(link) {
      @is_in_use(@right_of(link))
        and 0 <= @ledger.levels_of(@right_of(link)) < @ledger.levels_of(link)
    }
  }
}

// That's so even if one cell doesn't yet hold what's on its right.
internal proof fn stays_chained<Item: Plain>(heap: CellHeap<Item>, unsettled: Int) {
  spec right = heap.right_of(unsettled)

  require heap.is_balanced(), heap.is_settled_except(unsettled)
  require unsettled == no_cell
    or (heap.is_in_use(right) and heap.ledger.levels_of(right) < heap.ledger.levels_of(unsettled))

  claim heap.is_chained()

  prove every link in 1..heap.cells.size {
    if heap.is_in_use(link) { heap.is_in_use(heap.right_of(link)) }
  } by {
    children_are_in_use(heap, link)
  }
}

// A cell that has been copied. Both are no_cell if none has.
internal spec data Copied { original: Int = no_cell, duplicate: Int = no_cell }

internal spec fn Copied.source_of(self, link: Int) -> Int {
  if link == @duplicate { @original } else { link }
}

// Whether each cell has the item and the link that it had, if a copy is taken for its original.
internal spec fn CellHeap.reads_as(self, before: CellHeap<Item>, copied: Copied) -> Bool {
  (copied.original == no_cell) == (copied.duplicate == no_cell) and every link in 1..@cells.size {
    source = copied.source_of(link)
    if @is_in_use(link) and before.is_in_use(source) {
      identical(@contents_at(link), before.contents_at(source))
        and copied.source_of(@right_of(link)) == before.right_of(source)
    }
  }
}

internal proof fn items_stay<Item: Plain>(
  before: CellHeap<Item>,
  after: CellHeap<Item>,
  copied: Copied,
  link: Int,
) {
  require before.is_chained(), after.is_chained(), after.reads_as(before, copied)
  require after.is_in_use(link), before.is_in_use(copied.source_of(link))
  decreases max(after.ledger.levels_of(link), 0)
  claim identical(after.items_from(link), before.items_from(copied.source_of(link)))

  if link != no_cell { items_stay(before, after, copied, after.right_of(link)) }
}

// A call that spares a handle leaves its list with the same items.
internal proof fn spared_items_stay<Item: Plain>(
  before: CellHeap<Item>,
  after: CellHeap<Item>,
  handles: [Int],
  link: Int,
) {
  require before.is_sound(),
    before.has_handles(handles),
    after.is_sound(),
    after.has_handles(handles)
  require after.spares(before, handles), link == no_cell or before.is_reached_by(handles, link)
  decreases before.ledger.levels_of(link)
  claim identical(after.items_from(link), before.items_from(link))

  if link != no_cell {
    rest = before.right_of(link)
    spared_by_writes(before, before, handles, no_cell, no_cell)
    spared_by_writes(after, after, handles, no_cell, no_cell)
    if rest != no_cell {
      reach.children_are_reachable(before.cells, handles, link, rest)
    }

    spared_items_stay(before, after, handles, rest)
  }
}

proof fn items_unfold<Item: Plain>(heap: CellHeap<Item>, link: Int) {
  require heap.is_chained(), link != no_cell, heap.is_in_use(link)
  claim identical(
    heap.items_from(link),
    [heap.contents[link].item] + heap.items_from(heap.right_of(link)),
  )
}

// Whether each of these cells has the next on its right.
internal spec fn CellHeap.is_row(self, links: [Int]) -> Bool {
  every at in 1..links.size { @right_of(links[at - 1]) == links[at] }
}

// Whether the only change to a link or an item is that `last`, which ended a list, leads to `rest`.
internal spec fn CellHeap.has_linked(self, before: CellHeap<Item>, last: Int, rest: Int) -> Bool {
  before.is_chained()
    and @is_chained()
    and identical(@contents, before.contents)
    and last != no_cell
    and @is_in_use(last)
    and before.right_of(last) == no_cell
    and @right_of(last) == rest
    and every link in 1..@cells.size {
      @is_in_use(link) == before.is_in_use(link)
        and (link == last or @right_of(link) == before.right_of(link))
    }
}

// From each cell of a row that ends at `last`, the items that there were go on with those of
// `rest`.
internal proof fn items_are_joined<Item: Plain>(
  before: CellHeap<Item>,
  after: CellHeap<Item>,
  row: [Int],
  rest: Int,
  at: Int,
) {
  require 0 <= at < row.size, after.has_linked(before, row[row.size - 1], rest)
  require before.is_row(row), every link in row { link != no_cell and before.is_in_use(link) }
  decreases row.size - at
  claim identical(after.items_from(row[at]), before.items_from(row[at]) + before.items_from(rest))

  items_unfold(after, row[at])
  if at == row.size - 1 {
    lower_items_stay(before, after, row[at], rest, rest)
  } else {
    items_are_joined(before, after, row, rest, at + 1)
  }
}

proof fn lower_items_stay<Item: Plain>(
  before: CellHeap<Item>,
  after: CellHeap<Item>,
  last: Int,
  rest: Int,
  link: Int,
) {
  require after.has_linked(before, last, rest), after.is_in_use(link)
  require after.ledger.levels_of(link) < after.ledger.levels_of(last)
  decreases max(after.ledger.levels_of(link), 0)
  claim identical(after.items_from(link), before.items_from(link))

  if link != no_cell {
    lower_items_stay(before, after, last, rest, after.right_of(link))
  }
}
