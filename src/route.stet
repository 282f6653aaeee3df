// The way down from a structure's top cell to the place where it's to be changed.
//
// A change writes only to cells that no other handle can reach. It uses those that are already its
// own in place, and copies the others, so a structure that was never shared needs no spare cells.

part route_rules

import ./heap {
  Cell, CellHeap, Copied, Full, Link, Payload, Root, children_are_in_use, items_are_joined,
  items_stay, no_cell, path_is_in_use, path_survives_tidying, sole_holder_is_private, spared,
  spared_by_writes, stays_chained, stays_private,
}
import ./hints { Position }
import ./ledger { Pair, added, path_grows, path_stays }

// No map has more levels than this, and an array has fewer.
internal const max_levels = 65

// The sides of a route that only goes right, however long it is.
internal const all_right = ~u64(0)

internal type Route {
  // The cell that it has come to, or no_cell if that place is vacant.
  pub readonly end: Link,
  position: Position = 1,
  // The last cell that it passed, and the side that it took there.
  parent: Link = no_cell,
  side: Int = 0,
  // One bit for each side that it has yet to take, with the next in the highest. They repeat
  // after 64, since a list's route can be of any length.
  sides: u64,
  cells_left: Int,
  // It stops early, once it has passed the map's cell that has this hash.
  hash: u64? = none,
  // The cells that it has passed, from the top down.
  passed: ProofOnly<List<Int>> = proof_only([]),
}

// A route that passes a known number of cells.
internal fn Route.past(root: Root, sides: u64, cells: Int) -> Route {
  Route { end: root.link, sides, cells_left: cells }
}

// A route that passes the cell for a key's hash, or else ends at the vacant place for it.
internal fn Route.past_key(root: Root, hash: u64) -> Route {
  Route { end: root.link, sides: hash, cells_left: max_levels + 1, hash }
}

// A route that has no cell to pass until it's lengthened.
internal fn Route.at_top(root: Root) -> Route { Route { end: root.link, sides: 0, cells_left: 0 } }

// Lengthens a route that's at the top of a map, as far as the cell that has this hash. Returns
// that.
internal inline fn Route.extend_to_key<Item: Plain>(
  edit self,
  edit heap: CellHeap<Item>,
  root: Root,
  hash: u64,
) -> Link? {
  spec is_ready = (old self).leads_to(old heap, root.link, root.link)
  spec levels = (old heap).ledger.levels_of(root.link)
  claim if is_ready and result is some(link) { @leads_to(heap, root.link, link) }
  claim if is_ready { heap.spent() <= (old heap).spent() + levels }
  claim if is_ready and result is some(link) {
    @length(heap) + heap.ledger.levels_of(link) <= (old self).length(heap) + levels
  }

  var sides = hash, link = root.link
  while link != no_cell {
    invariant if is_ready { @leads_to(heap, root.link, link) }
    invariant if is_ready {
      heap.spent() + heap.ledger.levels_of(link) <= (old heap).spent() + levels
    }

    invariant if is_ready {
      @cells_left + heap.ledger.levels_of(link) <= old @cells_left + levels
    }

    proof children_are_in_use(heap, link)
    proof can_pass(self, heap, root.link)
    cell = heap.visit(link)
    if heap.has_hash(link, hash) { return link }
    side = Int(sides >> 63)
    link = cell.children[side]
    if link == no_cell { break }
    @extend(cell, side)
    sides = sides <<% 1
  }

  none
}

// Lengthens a route that leads to `start`, as far as a leaf. Returns that.
internal inline fn Route.extend_to_leaf<Item: Plain>(
  edit self,
  edit heap: CellHeap<Item>,
  root: ProofOnly<Root>,
  start: Link,
) -> Link {
  spec is_ready = (old self).leads_to(old heap, root.link, start)
  spec levels = (old heap).ledger.levels_of(start)
  claim if is_ready { @leads_to(heap, root.link, result) }
  claim if is_ready {
    heap.spent() <= (old heap).spent() + levels + 1
      and @length(heap) <= (old self).length(heap) + levels
  }

  var link = start, cell = heap.visit(start)
  while cell.children != [no_cell, no_cell] {
    invariant if is_ready {
      @leads_to(heap, root.link, link) and cell == heap.cell_at(link)
    }

    invariant if is_ready {
      heap.spent() + heap.ledger.levels_of(link) <= (old heap).spent() + levels + 1
    }

    invariant if is_ready {
      @cells_left + heap.ledger.levels_of(link) <= old @cells_left + levels
    }

    proof children_are_in_use(heap, link)
    proof can_pass(self, heap, root.link)
    side = Int(cell.children[0] == no_cell)
    @extend(cell, side)
    link = cell.children[side]
    cell = heap.visit(link)
  }

  link
}

// Whether it has passed the cell that it was meant to, and hasn't just come to a vacant place.
internal fn Route.has_arrived(self) -> Bool { @cells_left == 0 }

// Follows the route, and makes the cells that it passes safe to change. It makes room for one more
// if `adds_cell` is set or the key isn't found. If the heap hasn't enough for both, it takes none.
internal inline fn Route.prepare_change<Item: Plain>(
  edit self,
  edit heap: CellHeap<Item>,
  edit root: Root,
  adds_cell: Bool = false,
) fails Full {
  spec is_ready = (old self).is_sound(old heap, old root.link)
  spec length = (old self).length(old heap)
  claim if is_ready and succeeds { @is_sound(heap, root.link) }
  claim if is_ready { heap.spent() <= (old heap).spent() + 11 * length + 5 }
  claim if is_ready and fails full { full.needed <= length + 1 }
  claim if is_ready {
    heap.ledger.levels_of(root.link) <= (old heap).ledger.levels_of(old root.link)
  }

  claim if is_ready { heap.has_moved_hold(old heap, old root.link, root.link) } by {
    if is_ready and fails { spared(old heap, heap, heap.others(root.link), no_cell) }
  }

  claim if fails full { root == old root and heap.has_refused(old heap, full) }

  // A list still has the same items, whichever of its cells were copied.
  spec is_list = is_ready and (old self).goes_right(old heap)
  claim if is_list and succeeds {
    @goes_right(heap)
      and identical(heap.items_from(root.link), (old heap).items_from(old root.link))
  }

  // With plenty of room, there's no need to go down the route twice.
  var has_room = heap.spare_cells() >= max(max_levels + 1, @cells_left)
  spec var tries = 0
  loop {
    invariant heap.has_taken_nothing(old heap)

    // A try that finds too little room leaves no garbage, so the second is the last.
    invariant tries == 0
      or (tries == 1 and heap.queued_cells() == 0)
      or (1 <= tries <= 2 and has_room)
    invariant if is_ready {
      heap.ledger.levels == (old heap).ledger.levels and @length(heap) <= length
    }

    invariant if is_ready {
      (old heap).free_cells() <= heap.free_cells() <= max((old heap).free_cells(), length + 1)
    }

    invariant if is_ready {
      heap.spent() - (old heap).spent()
        <= length
          - @length(heap)
          + 3 * (heap.free_cells() - (old heap).free_cells())
          + (if tries == 0 { 0 } else if tries == 1 { length } else { 2 * length })
    }

    invariant if is_ready {
      @is_sound(heap, root.link) and heap.has_moved_hold(old heap, root.link, root.link)
    }

    invariant if is_list {
      @goes_right(heap)
        and identical(heap.items_from(root.link), (old heap).items_from(old root.link))
    }

    @pass_unshared(edit heap, proof_only(root))
    if @is_over() { return heap.make_room(@new_cells(adds_cell)) }
    if has_room { break }
    proof ends_are_in_use(self, heap, root.link)
    spec untidied = heap
    has_room = @reserve_copies(edit heap, adds_cell) == :made
    spec tries += 1
    proof if is_ready { survives_tidying(self, untidied, heap, root.link) }
    proof if is_list { list_stays(self, untidied, heap, root.link) }
  }

  @copy_rest(edit heap, edit root)
}

// Goes down the route until it's over, or comes to a cell that's shared.
internal inline fn Route.pass_unshared<Item: Plain>(
  edit self,
  edit heap: CellHeap<Item>,
  root: ProofOnly<Root>,
) {
  spec is_ready = (old self).is_sound(old heap, root.link)
  spec limit = (old heap).spent() + (old self).length(old heap)
  claim if is_ready {
    @is_sound(heap, root.link) and heap.spent() + @length(heap) <= limit
  }

  claim heap.spent() >= (old heap).spent()
  claim if is_ready and (old self).goes_right(old heap) { @goes_right(heap) }

  while not @is_over() and not heap.is_shared(@end) {
    invariant if is_ready { heap.spent() + @length(heap) <= limit }
    invariant if is_ready { @is_sound(heap, root.link) }

    proof can_pass(self, heap, root.link)
    @pass(@visit_end(edit heap))
  }
}

// Overwrites the item of the last cell that a prepared route passed.
internal inline fn Route.set_item<Item: Plain>(
  self,
  edit heap: CellHeap<Item>,
  root: ProofOnly<Root>,
  item: Item,
) {
  spec is_ready = @is_sound(old heap, root.link)
  claim if is_ready { heap.has_moved_hold(old heap, root.link, root.link) }

  heap.set_item(@parent, item)
}

// The same, for all of a map's entry.
internal inline fn Route.set_payload<Item: Plain>(
  self,
  edit heap: CellHeap<Item>,
  root: ProofOnly<Root>,
  payload: Payload<Item>,
) {
  spec is_ready = @is_sound(old heap, root.link)
  claim if is_ready { heap.has_moved_hold(old heap, root.link, root.link) }

  heap.set_payload(@parent, payload)
  proof if is_ready { spares_others(self, old heap, heap, root.link, no_cell) }
}

// Puts a new cell at the end of a prepared route, with whatever was there on its left.
internal inline fn Route.insert<Item: Plain>(
  edit self,
  edit heap: CellHeap<Item>,
  edit root: Root,
  payload: Payload<Item>,
) {
  spec is_ready = (old self).is_sound(old heap, old root.link)
  claim if is_ready { heap.has_moved_hold(old heap, old root.link, root.link) }
  claim heap.spent() <= (old heap).spent() + 4

  proof ends_are_in_use(self, heap, root.link)
  children = [@end, no_cell]
  spec before = heap
  prove if is_ready { heap.can_allocate(children) }
  link = heap.allocate_unsettled(payload, children)
  proof if is_ready { keeps_following(self, before, heap, root.link, link) }
  prove if is_ready { heap.is_settled_except(link) }
  prove if is_ready and @parent != no_cell { heap.can_set_child(@parent, @side, link) }
  @attach(edit heap, edit root, link)
  prove if is_ready { heap.is_balanced() and heap.is_settled_except(link) }
  prove if is_ready { heap.can_hold(link, children) }

  heap.note_holds(link, proof_only(children))
  prove if is_ready {
    heap.is_sound_with(root.link) and heap.others(root.link) == before.others(old root.link)
  }

  proof if is_ready { spares_others(old self, before, heap, old root.link, link) }
}

// Puts a whole structure in the vacant place at the end of a prepared route. The caller gives up
// its hold on `link`, which is that structure's top. None of its cells is visited.
internal inline fn Route.fill_end<Item: Plain>(
  edit self,
  edit heap: CellHeap<Item>,
  edit root: Root,
  link: Link,
) {
  require @end == no_cell

  spec tops = [old root.link, link]
  spec is_ready = (old self).is_sound(old heap, old root.link) and (old heap).are_held(tops)
  claim if is_ready { heap.has_joined(old heap, tops, root.link) }
  claim heap.spent() <= (old heap).spent() + 1

  spec is_list = is_ready and (old self).goes_right(old heap)
  claim if is_list {
    identical(
      heap.items_from(root.link),
      (old heap).items_from(tops[0]) + (old heap).items_from(link),
    )
  }

  spec others = added(heap.others(root.link), link, -1)
  proof if is_ready { stays_private(heap, root.link, link, @parent) }
  heap.note_room_above(root.link, link)

  // No cycle results, since `link` can't reach a cell that's private to the route's handle.
  prove if is_ready and @parent != no_cell { heap.can_set_child(@parent, @side, link) }
  @attach(edit heap, edit root, link)
  proof if is_ready { spared_by_writes(old heap, heap, others, @parent, no_cell) }
  proof if is_list {
    route_is_chained(old self, old heap, tops[0])
    stays_chained(heap, no_cell)
    if @parent == no_cell {
      items_stay(old heap, heap, Copied {}, link)
    } else {
      items_are_joined(old heap, heap, @passed, link, 0)
    }
  }
}

// Takes out the cell at the end of a prepared route, with anything beneath it.
internal inline fn Route.cut_off_end<Item: Plain>(
  edit self,
  edit heap: CellHeap<Item>,
  edit root: Root,
) {
  spec is_ready = (old self).is_sound(old heap, old root.link)
  claim if is_ready { heap.has_moved_hold(old heap, old root.link, root.link) }
  claim heap.spent() <= (old heap).spent() + 2
  claim if is_ready {
    heap.ledger.levels_of(root.link) <= (old heap).ledger.levels_of(old root.link)
  }

  proof ends_are_in_use(self, heap, root.link)
  removed = @end
  prove if is_ready and @parent != no_cell { heap.can_set_child(@parent, @side, no_cell) }
  @attach(edit heap, edit root, no_cell)
  prove if is_ready { heap.is_sound_with(removed) }

  heap.release(removed)
  prove if is_ready {
    heap.is_sound_with(root.link) and heap.others(root.link) == (old heap).others(old root.link)
  }

  proof if is_ready {
    spared_by_writes(old heap, heap, (old heap).others(old root.link), old @parent, no_cell)
  }
}

// Takes out the cell at the end of a prepared route, and puts its left child in its place.
internal inline fn Route.replace_end_with_left<Item: Plain>(
  edit self,
  edit heap: CellHeap<Item>,
  edit root: Root,
) {
  spec is_ready = (old self).is_sound(old heap, old root.link)
  claim if is_ready { heap.has_moved_hold(old heap, old root.link, root.link) }
  claim heap.spent() <= (old heap).spent() + 4
  claim if is_ready {
    heap.ledger.levels_of(root.link) <= (old heap).ledger.levels_of(old root.link)
  }

  proof ends_are_in_use(self, heap, root.link)
  proof children_are_in_use(heap, @end)
  replaced = @end
  left = heap.visit(replaced).children[0]
  if left == no_cell or heap.is_shared(replaced) {
    heap.hold(left)
  } else {
    // The cell is about to die. If it took its hold into the queue, the child would look shared.
    proof can_pass(self, heap, root.link)
    heap.set_child(replaced, 0, no_cell)
  }

  prove if is_ready and @parent != no_cell { heap.can_set_child(@parent, @side, left) }
  @attach(edit heap, edit root, left)
  prove if is_ready { heap.is_sound_with(replaced) }

  heap.release(replaced)
  prove if is_ready {
    heap.is_sound_with(root.link) and heap.others(root.link) == (old heap).others(old root.link)
  }

  proof if is_ready {
    spared_by_writes(old heap, heap, (old heap).others(old root.link), old @parent, no_cell)
  }
}

// Puts `link` at the end of the route. The caller gives up a hold on it, and gets the hold on the
// cell that was there.
inline fn Route.attach<Item: Plain>(
  edit self,
  edit heap: CellHeap<Item>,
  edit root: Root,
  link: Link,
) {
  if @parent == no_cell { root.link = link } else { heap.set_child(@parent, @side, link) }
  @end = link
  if @hash is not none { heap.hints.note(@position, link) }
}

fn Route.is_over(self) -> Bool { @has_arrived() or @end == no_cell }

fn Route.new_cells(self, adds_cell: Bool) -> Size { Int(adds_cell or not @has_arrived()) }

// Lengthens a route by a cell that the caller has just visited. If nothing so far is shared, the
// route passes it at once, and won't visit it again.
inline fn Route.extend(edit self, cell: Cell, side: Int) {
  if @has_arrived() and cell.holders == 1 {
    @go_down(cell, side)
  } else {
    @sides |= u64(side) << (63 - @cells_left)
    @cells_left += 1
  }
}

// Passes the next of the cells that it has left. `cell` is what's at the route's end.
inline fn Route.pass(edit self, cell: Cell) {
  @go_down(cell, @next_side())
  @sides = @sides.rotate_left(1)
  @cells_left -= 1
}

inline fn Route.next_side(self) -> Int { Int(@sides >> 63) }

// Moves the route's end from `cell` to its child on this side.
inline fn Route.go_down(edit self, cell: Cell, side: Int) {
  @passed = proof_only(@passed + [Int(@end)])
  @parent = @end
  @side = side
  @end = cell.children[side]
  @position = (@position <<% 1) | u64(side)
}

// Visits the cell at the route's end, and returns it. If it has the key, it's the last to be
// passed.
inline fn Route.visit_end<Item: Plain>(edit self, edit heap: CellHeap<Item>) -> Cell {
  cell = heap.visit(@end)
  if @hash is some(hash) and heap.has_hash(@end, hash) { @cells_left = 1 }
  cell
}

// Copies the cell at the route's end, which is shared, and each that the route has yet to pass.
inline fn Route.copy_rest<Item: Plain>(edit self, edit heap: CellHeap<Item>, edit root: Root) {
  spec is_ready = (old self).is_sound(old heap, old root.link) and not (old self).is_over()
  spec others = (old heap).others(old root.link)
  spec limit = (old heap).spent() + 6 * (old self).length(old heap) + 1
  claim if is_ready {
    @is_sound(heap, root.link) and heap.has_moved_hold(old heap, old root.link, root.link)
  }

  claim if is_ready { heap.spent() <= limit + 1 }
  claim if is_ready {
    heap.ledger.levels_of(root.link) <= (old heap).ledger.levels_of(old root.link)
  }

  spec is_list = is_ready and (old self).goes_right(old heap)
  claim if is_list {
    @goes_right(heap)
      and identical(heap.items_from(root.link), (old heap).items_from(old root.link))
  }

  // The first shared cell loses a holder. Those beneath it are still held by their own parents.
  first_shared = @end
  @pass_copy(edit heap, edit root)
  spec copied = heap
  proof if is_list {
    list_survives_copy(old self, self, old heap, heap, old root.link, root.link)
  }

  heap.release(first_shared)
  prove if is_ready { heap.is_held(root.link) }
  prove if is_ready { heap.is_in_use(@end) }
  proof if is_ready {
    spares_others(old self, old heap, heap, old root.link, @parent)
  }

  proof if is_list { list_stays(self, copied, heap, root.link) }
  while not @is_over() {
    invariant if is_list {
      @goes_right(heap)
        and identical(heap.items_from(root.link), (old heap).items_from(old root.link))
    }

    invariant if is_ready {
      @is_copying(heap, root.link) and heap.is_private(root.link, @parent)
    }

    invariant if is_ready {
      heap.others(root.link) == others and heap.spares(old heap, others)
    }

    invariant if is_ready { heap.spent() + 6 * @length(heap) <= limit }

    spec (route, before) = (self, heap)
    @pass_copy(edit heap, edit root)
    proof if is_ready { spares_others(route, before, heap, root.link, @parent) }
    proof if is_list {
      list_survives_copy(route, self, before, heap, root.link, root.link)
    }
  }

  @finish_copy(edit heap, proof_only(root))
}

// Has the last copy hold the cell at the route's end.
inline fn Route.finish_copy<Item: Plain>(self, edit heap: CellHeap<Item>, root: ProofOnly<Root>) {
  spec is_ready = @is_copying(old heap, root.link) and (old heap).is_private(root.link, @parent)
  claim if is_ready {
    @is_sound(heap, root.link) and heap.has_moved_hold(old heap, root.link, root.link)
  }

  claim heap.spent() <= (old heap).spent() + 1 and heap.ledger.levels == (old heap).ledger.levels
  claim if is_ready and @goes_right(old heap) {
    @goes_right(heap) and identical(heap.items_from(root.link), (old heap).items_from(root.link))
  }

  proof ends_are_in_use(self, heap, root.link)
  heap.hold(@end)
  prove if is_ready { heap.can_hold(@parent, heap.children_of(@parent)) }
  heap.note_holds(@parent, proof_only(heap.children_of(@parent)))
  proof if is_ready {
    path_stays((old heap).ledger, heap.ledger, root.link, @passed)
  }

  prove if is_ready { heap.handles() == (old heap).handles() }
  proof if is_ready { spares_others(self, old heap, heap, root.link, no_cell) }
  proof if is_ready and @goes_right(old heap) { list_stays(self, old heap, heap, root.link) }
}

// Puts a copy in place of the cell at the route's end, and goes on past it. The copy doesn't yet
// hold the next cell, which will usually be replaced too.
inline fn Route.pass_copy<Item: Plain>(edit self, edit heap: CellHeap<Item>, edit root: Root) {
  spec is_first = (old self).is_sound(old heap, old root.link) and not (old self).is_over()
  spec is_later = (old self).is_copying(old heap, old root.link) and not (old self).is_over()
  claim if is_first or is_later { @is_copying(heap, root.link) }
  claim heap.spent() <= (old heap).spent() + 6
  claim if is_first or is_later { @length(heap) < (old self).length(old heap) }
  claim if is_first or is_later {
    heap.ledger.levels_of(root.link) <= (old heap).ledger.levels_of(old root.link)
  }

  claim if is_first or is_later {
    heap.only_writes(old heap, old @parent, @parent) and not (old heap).is_in_use(@parent)
  }

  claim if is_first or is_later {
    heap.ledger.levels_of(@end) < heap.ledger.levels_of(old @end)
  }

  claim if is_later { root == old root and heap.handles() == (old heap).handles() }
  claim if is_first {
    heap.handles()
      == added(added(added((old heap).handles(), old root.link, -1), root.link, 1), old @end, 1)
  }

  claim if is_first {
    heap.is_held(old @end) and heap.is_settled(old @end) and old @end != @parent
  }

  claim if (is_first or is_later) and (old self).goes_right(old heap) {
    @has_passed_copy(old self, old heap, heap)
  }

  proof ends_are_in_use(self, heap, root.link)
  proof children_are_in_use(heap, @end)
  cell = @visit_end(edit heap)
  side = @next_side()
  heap.prefetch(cell.children[side])
  spec is_ready = is_first or is_later
  spec before = heap
  prove if is_ready {
    heap.is_settled(@end) and heap.ledger.holds_of(@end) == cell.children
  }

  // Allocating may take garbage apart, but never the route's cells, which all have holders.
  heap.hold(cell.children[1 - side])
  prove if is_ready { heap.can_allocate(cell.children) }
  payload = Payload<Item>.of_cell(cell, heap.contents_of(@end))
  duplicate = heap.allocate_unsettled(payload, cell.children)
  spec held = without_side(cell.children, side)
  prove if is_ready { heap.can_hold(duplicate, held) }
  heap.note_holds(duplicate, proof_only(held))
  prove if is_ready { heap.handles() == added(before.handles(), duplicate, 1) }
  proof if is_ready { keeps_following(self, before, heap, root.link, duplicate) }

  prove if is_ready and @parent != no_cell { heap.can_set_child(@parent, @side, duplicate) }

  // The previous copy gets the hold that it lacked, which leaves this one as the only unsettled
  // cell.
  spec unattached = heap
  spec original = @end
  @attach(edit heap, edit root, duplicate)
  prove if is_ready {
    heap.is_balanced() and heap.is_settled_except(duplicate) and heap.is_held(root.link)
  }

  prove if is_ready { heap.ledger.levels == unattached.ledger.levels }
  proof if is_ready and @parent != no_cell {
    path_stays(unattached.ledger, heap.ledger, root.link, @passed)
  }

  proof if is_ready {
    path_grows(heap.ledger.holds, heap.ledger.levels, root.link, @passed, duplicate)
  }

  // The original may be in the queue by now, but even there it holds the next cell.
  prove if is_ready { heap.ledger.holds_of(original) == cell.children }
  proof ledger.parents_are_counted(heap.ledger.holds, cell.children[side])
  prove if is_ready { heap.is_in_use(cell.children[side]) }
  @pass(cell)
}

// Freeing garbage may leave some of a route's cells unshared, and those need no copy. So too few
// cells mean `count_again` if any was freed, and are a refusal only if none was.
type Reservation = made | count_again

// Counts the cells that copying the rest of the route needs, and frees garbage to be sure of them.
fn Route.reserve_copies<Item: Plain>(
  self,
  edit heap: CellHeap<Item>,
  adds_cell: Bool,
) -> Reservation fails Full {
  spec is_ready = (old heap).is_sound() and (old heap).is_in_use(@end) and @cells_left >= 0
  spec length = @length(old heap)
  claim heap.has_taken_nothing(old heap)
  claim if (old heap).is_sound() { heap.ledger.levels == (old heap).ledger.levels }
  claim if fails full { heap.is_too_full(full) }
  claim if fails or result == :count_again { heap.queued_cells() == 0 }
  claim if is_ready and fails full { full.needed <= length + 1 }
  claim if (old heap).queued_cells() == 0 { fails or result == :made }
  claim if is_ready {
    (old heap).free_cells() <= heap.free_cells() <= max((old heap).free_cells(), length + 1)
  }

  claim if is_ready {
    heap.spent() <= (old heap).spent() + length + 3 * (heap.free_cells() - (old heap).free_cells())
  }

  had_garbage = heap.queued_cells() > 0
  heap.make_room(@cells_needed(edit heap, adds_cell)) catch full {
    if had_garbage { return :count_again }
    fail full
  }

  :made
}

fn Route.cells_needed<Item: Plain>(self, edit heap: CellHeap<Item>, adds_cell: Bool) -> Size {
  spec is_ready = (old heap).is_sound() and (old heap).is_in_use(@end) and @cells_left >= 0
  claim if is_ready {
    result <= @length(heap) + 1 and heap.spent() <= (old heap).spent() + @length(heap)
  }

  if @hash is none { return @cells_left + Int(adds_cell) }
  var rest = self, copies = 0
  while not rest.is_over() {
    invariant if is_ready {
      heap.is_in_use(rest.end) and rest.cells_left >= 0 and rest.hash is not none
    }

    invariant if is_ready { copies + rest.length(heap) <= @length(heap) }

    proof children_are_in_use(heap, rest.end)
    rest.pass(rest.visit_end(edit heap))
    copies += 1
  }

  copies + rest.new_cells(adds_cell)
}
