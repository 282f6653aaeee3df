// Why a cursor on an array, a map or a tree gives each item of its version once, in order.
//
// A cursor's proofs keep the heap as it was at opening. What's still to come is worked out from
// that, so no other call can change it. What's left to show is that the heap still has those cells.

part of heap

// A structure as it was at some moment.
internal spec data Version<Item: Plain> { top: Int, ledger: Ledger, contents: List<Contents<Item>> }

// The cells that a cursor has yet to give, in order, and what each cell had in it at opening.
internal spec data Rest<Item: Plain> { cells: List<Int>, contents: List<Contents<Item>> }

// Whether `item` was the first of what was to come, and these are all of the others.
internal spec fn Rest.comes_after(self, before: Rest<Item>, item: Item) -> Bool {
  before.cells.size > 0
    and before.cells == [before.cells[0]] + @cells
    and identical(@contents, before.contents)
    and @contents.get(before.cells[0]) is some(first)
    and identical(first.item, item)
}

// All of a structure, from left to right.
internal spec fn CellHeap.all_under(self, top: Int) -> Rest<Item> {
  Rest { cells: @ledger.order(top), contents: @contents }
}

internal spec fn CellHeap.version(self, top: Int) -> Version<Item> {
  Version { top, ledger: @ledger, contents: @contents }
}

// A subtree comes first, and then each ancestor, from the last, with what's on its right.
internal spec fn Version.rest(self, subtree: Int, ancestors: [Link]) -> Rest<Item> {
  Rest { cells: @ledger.order(subtree) + @ledger.order_after(ancestors), contents: @contents }
}

internal spec fn Version.has(self, link: Int) -> Bool { @ledger.order(@top).has(link) }

// Whether the heap still has each of the version's cells as it was.
internal spec fn Version.is_in(self, heap: CellHeap<Item>) -> Bool {
  is_layered(@ledger.holds, @ledger.levels)
    and @ledger.holds.size == heap.cells.size
    and @contents.size == heap.cells.size
    and heap.contents.size == heap.cells.size
    and every link in @ledger.order(@top) {
      heap.children_of(link) == @ledger.holds_of(link)
        and identical(heap.contents.get(link), @contents.get(link))
    }
}

// Whether the heap still has the version, and this is a place in it.
internal spec fn Version.has_place(
  self,
  heap: CellHeap<Item>,
  subtree: Int,
  ancestors: [Link],
) -> Bool {
  @is_in(heap) and (subtree == no_cell or @has(subtree)) and every link in ancestors { @has(link) }
}

internal spec fn CellHeap.cell_marked_by(self, link: Int) -> Int {
  if @contents.get(link) is some(contents) { contents.mark_or_hash } else { 0 }
}

internal proof fn starts_at_top<Item: Plain>(heap: CellHeap<Item>, top: Int) {
  require heap.is_sound_with(top)
  claim heap.version(top).has_place(heap, top, [])
  claim identical(heap.version(top).rest(top, []), heap.all_under(top))

  all_hold_children(heap, top)
}

proof fn all_hold_children<Item: Plain>(heap: CellHeap<Item>, top: Int) {
  require heap.is_sound(), heap.is_in_use(top)
  decreases heap.ledger.levels_of(top)
  claim every link in heap.ledger.order(top) { heap.holds_children(link) }

  if top != no_cell {
    children_are_in_use(heap, top)
    all_hold_children(heap, heap.children_of(top)[0])
    all_hold_children(heap, heap.children_of(top)[1])
  }
}

// Going down a left side leaves the same to come.
internal proof fn goes_down<Item: Plain>(
  version: Version<Item>,
  heap: CellHeap<Item>,
  link: Link,
  ancestors: [Link],
) {
  spec left = heap.children_of(link)[0]

  require version.has_place(heap, link, ancestors), link != no_cell

  claim version.has_place(heap, left, ancestors + [link])
  claim identical(version.rest(left, ancestors + [link]), version.rest(link, ancestors))

  ledger.order_has_children(version.ledger, version.top, link)
}

// With no subtree before it, the last ancestor is next, and then what's on its right.
internal proof fn comes_up<Item: Plain>(
  version: Version<Item>,
  heap: CellHeap<Item>,
  link: Link,
  ancestors: [Link],
) {
  spec right = heap.children_of(link)[1]
  spec before = version.rest(no_cell, ancestors + [link])

  require version.has_place(heap, no_cell, ancestors + [link])

  claim version.has_place(heap, right, ancestors)
  claim heap.contents.get(link) is some(contents)
    and version.rest(right, ancestors).comes_after(before, contents.item)
  claim before.cells[0] == link

  ledger.order_has_children(version.ledger, version.top, link)
}

// A version stays in the heap if its top cell is one of those that are kept.
internal proof fn version_stays<Item: Plain>(
  version: Version<Item>,
  before: CellHeap<Item>,
  after: CellHeap<Item>,
  kept: [Bool],
) {
  require version.is_in(before), after.keeps_all(before, kept), is_kept(kept, version.top)
  claim version.is_in(after)

  subtree_is_kept(version, before, after, kept, version.top)
}

proof fn subtree_is_kept<Item: Plain>(
  version: Version<Item>,
  before: CellHeap<Item>,
  after: CellHeap<Item>,
  kept: [Bool],
  top: Int,
) {
  require version.is_in(before), after.keeps_all(before, kept), is_kept(kept, top)
  require every link in version.ledger.order(top) { version.has(link) }
  decreases version.ledger.levels_of(top)
  claim every link in version.ledger.order(top) { after.has_same_item(before, link) }

  ledger.order_unfolds(version.ledger, top)
  if top != no_cell {
    prove version.has(top)
    subtree_is_kept(version, before, after, kept, before.children_of(top)[0])
    subtree_is_kept(version, before, after, kept, before.children_of(top)[1])
  }
}
