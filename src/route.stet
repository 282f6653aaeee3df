// The way down from a structure's top cell to the place where it's to be changed.
//
// A change writes only to cells that no other handle can reach. It uses those that are already its
// own in place, and copies the others, so a structure that was never shared needs no spare cells.

import ./heap { Cell, CellHeap, Full, Link, Root, no_cell }
import ./hints { Position }

// No map has more levels than this, and an array has fewer.
internal const max_levels = 65

internal type Route {
  // The cell that it has come to, or no_cell if that place is vacant.
  pub readonly end: Link,
  position: Position = 1,
  // The last cell that it passed, and the side that it took there.
  pub readonly parent: Link = no_cell,
  side: Int = 0,
  // One bit for each side that it has yet to take, with the next in the highest.
  sides: u64,
  cells_left: Int,
  // It stops early, once it has passed the map's cell that has this hash.
  hash: u64? = none,
}

// A route that passes a known number of cells.
internal fn Route.past(root: Root, sides: u64, cells: Int) -> Route {
  Route { end: root.link, sides, cells_left: cells }
}

// A route that passes the cell for a key's hash, or else ends at the vacant place for it.
internal fn Route.past_key(root: Root, hash: u64) -> Route {
  Route { end: root.link, sides: hash, cells_left: max_levels + 1, hash }
}

// Lengthens a route by a cell that the caller has just visited. If nothing so far is shared, the
// route passes it at once, and won't visit it again.
internal inline fn Route.extend(edit self, cell: Cell, side: Int) {
  @sides |= u64(side) << (63 - @cells_left)
  @cells_left += 1
  if @cells_left == 1 and cell.holders == 1 { @pass(cell) }
}

// Whether it has passed the cell that it was meant to, and hasn't just come to a vacant place.
internal fn Route.has_arrived(self) -> Bool { @cells_left == 0 }

// Follows the route, and makes the cells that it passes safe to change. It makes room for one more
// if `adds_cell` is set or the key isn't found. If the heap hasn't enough for both, it takes none.
internal inline fn Route.prepare_change<Item: Plain>(
  edit self,
  edit heap: CellHeap<Item>,
  edit root: Root,
  adds_cell: Bool = false,
) fails Full {
  // With plenty of room, there's no need to go down the route twice.
  var has_room = heap.spare_cells() > max_levels
  loop {
    while not @is_over() and not heap.is_shared(@end) { @pass(@visit_end(edit heap)) }
    if @is_over() { return heap.make_room(@new_cells(adds_cell)) }
    if has_room { break }
    has_room = @make_room(edit heap, adds_cell)
  }

  // The first shared cell loses a holder. Those beneath it are still held by their own parents.
  first_shared = @end
  @pass_copy(edit heap, edit root)
  heap.release(first_shared)
  while not @is_over() { @pass_copy(edit heap, edit root) }
  heap.hold(@end)
}

// Puts `link` at the end of a prepared route. The caller gives up a hold on it, and gets the hold
// on the cell that was there.
internal inline fn Route.attach<Item: Plain>(
  edit self,
  edit heap: CellHeap<Item>,
  edit root: Root,
  link: Link,
) {
  if @parent == no_cell { root.link = link } else { heap.set_child(@parent, @side, link) }
  @end = link
  if @hash is not none { heap.hints.note(@position, link) }
}

fn Route.is_over(self) -> Bool { @has_arrived() or @end == no_cell }

fn Route.new_cells(self, adds_cell: Bool) -> Size { Int(adds_cell or not @has_arrived()) }

// Goes on past `cell`, which is what's at the route's end.
inline fn Route.pass(edit self, cell: Cell) {
  @parent = @end
  @side = Int(@sides >> 63)
  @end = cell.children[@side]
  @sides = @sides <<% 1
  @position = (@position <<% 1) | u64(@side)
  @cells_left -= 1
}

// Visits the cell at the route's end, and returns it. If it has the key, it's the last to be
// passed.
inline fn Route.visit_end<Item: Plain>(edit self, edit heap: CellHeap<Item>) -> Cell {
  cell = heap.visit(@end)
  if @hash is some(hash) and heap.has_hash(@end, hash) { @cells_left = 1 }
  cell
}

// Puts a copy in place of the cell at the route's end, and goes on past it. The copy doesn't yet
// hold the next cell, which will usually be replaced too.
inline fn Route.pass_copy<Item: Plain>(edit self, edit heap: CellHeap<Item>, edit root: Root) {
  cell = @visit_end(edit heap)
  heap.prefetch(cell.children[Int(@sides >> 63)])
  heap.hold(cell.children[1 - Int(@sides >> 63)])
  duplicate = heap.allocate_entry(cell.word, heap.contents_of(@end), cell.children)
  @attach(edit heap, edit root, duplicate)
  @pass(cell)
}

// Makes room to copy the rest of the route. That frees garbage, which may be all that some cells
// were shared with. So if there's too little, it returns false to have them counted again.
fn Route.make_room<Item: Plain>(self, edit heap: CellHeap<Item>, adds_cell: Bool) -> Bool
    fails Full {
  had_garbage = heap.queued_cells() > 0
  heap.make_room(@cells_needed(edit heap, adds_cell)) catch full {
    if had_garbage { return false }
    fail full
  }

  true
}

fn Route.cells_needed<Item: Plain>(self, edit heap: CellHeap<Item>, adds_cell: Bool) -> Size {
  if @hash is none { return @cells_left + Int(adds_cell) }
  var rest = self, copies = 0
  while not rest.is_over() {
    rest.pass(rest.visit_end(edit heap))
    copies += 1
  }

  copies + rest.new_cells(adds_cell)
}
