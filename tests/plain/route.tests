// The way down from a structure's top cell to the place where it's to be changed.
//
// A change writes only to cells that no other handle can reach. It uses those that are already its
// own in place, and copies the others, so a structure that was never shared needs no spare cells.

import ./heap { Cell, CellHeap, Full, Link, Root, Side, no_cell }

// It can pass up to 65 cells.
internal type Route {
  // The cell that it has come to, or no_cell if that place is vacant.
  pub readonly end: Link,
  // The last cell that it passed, and the side that it took there.
  pub readonly parent: Link = no_cell,
  side: Side = :left,
  // One bit for each side that it took before that, with the latest in the lowest.
  earlier_sides: u64 = 0,
  pub readonly passed: Size = 0,
  // How many of the passed cells have a second holder, or are beneath one that has.
  shared: Size = 0,
}

internal fn Route.new(root: Root) -> Route { Route { end: root.link } }

// Goes on past `cell`, which is what's at the route's end.
internal fn Route.pass<Item: Plain>(edit self, cell: Cell<Item>, side: Side) {
  self = Route {
    end: cell.children[Int(side)],
    parent: @end,
    side,
    earlier_sides: (@earlier_sides << 1) | u64(Int(@side)),
    passed: @passed + 1,
    shared: @shared + Int((@shared > 0) | (cell.holders > 1)),
  }
}

// Makes the passed cells safe to change, and makes room for `new_cells` more. If the heap hasn't
// enough for both, it takes none.
internal fn Route.prepare_change<Item: Plain>(
  edit self,
  edit heap: CellHeap<Item>,
  edit root: Root,
  new_cells: Size = 0,
) fails Full {
  heap.make_room(@shared + new_cells) catch _ {
    // Some cells may have been shared only with garbage. That's all gone now, so count again.
    self = @retrace(edit heap, root)
    heap.make_room(@shared + new_cells)
  }

  if @shared > 0 { self = @copy_shared(edit heap, edit root) }
}

// Puts `link` at the end of a prepared route. The caller gives up a hold on it, and gets the hold
// on the cell that was there.
internal fn Route.attach<Item: Plain>(
  edit self,
  edit heap: CellHeap<Item>,
  edit root: Root,
  link: Link,
) {
  if @parent == no_cell { root.link = link } else { heap.set_child(@parent, @side, link) }
  @end = link
}

fn Route.side_at(self, level: Int) -> Side {
  if level == @passed - 1 { return @side }
  side_of_bit(@earlier_sides, @passed - 2 - level)
}

internal fn side_of_bit(bits: u64, at: Int) -> Side {
  if (bits >> at) & 1 == 0 { :left } else { :right }
}

fn Route.retrace<Item: Plain>(self, edit heap: CellHeap<Item>, root: Root) -> Route {
  var route = Route.new(root)
  for level in 0..@passed { route.pass(heap.visit(route.end), @side_at(level)) }
  route
}

// Returns the same route, through copies of its shared cells. Each copy gives the next cell a
// second holder, so that one is copied in turn.
fn Route.copy_shared<Item: Plain>(self, edit heap: CellHeap<Item>, edit root: Root) -> Route {
  var route = Route.new(root)
  for level in 0..@passed {
    original = route.end
    cell = heap.visit(original)
    if cell.holders > 1 {
      for child in cell.children { heap.hold(child) }
      duplicate = heap.allocate(cell.item, cell.children, cell.key)
      route.attach(edit heap, edit root, duplicate)
      heap.release(original)
    }

    route.pass(Cell { ..cell, holders: 1 }, @side_at(level))
  }

  route
}
