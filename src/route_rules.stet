// What's true of a route and its heap, as a change goes down it.

part of route

// Whether the route has come down from `top`, which the caller holds, along links that are still
// there.
internal spec fn Route.follows<Item: Plain>(self, heap: CellHeap<Item>, top: Int) -> Bool {
  heap.is_held(top)
    and 0 <= @side <= 1
    and @cells_left >= 0
    and if @passed.is_empty() {
      @parent == no_cell and @end == top
    } else {
      heap.is_path(top, @passed)
        and @parent == @passed[@passed.size - 1]
        and @end == heap.children_of(@parent)[@side]
        and heap.ledger.levels_of(@end) < heap.ledger.levels_of(@parent)
    }
}

// Between copies, the heap is sound, and no other handle can reach the last cell that was passed.
internal spec fn Route.is_sound<Item: Plain>(self, heap: CellHeap<Item>, top: Int) -> Bool {
  heap.is_sound() and @follows(heap, top) and heap.is_private(top, @parent)
}

// A limit on the cells that it has yet to pass.
internal spec fn Route.length<Item: Plain>(self, heap: CellHeap<Item>) -> Int {
  if @hash is none { @cells_left } else { min(@cells_left, heap.ledger.levels_of(@end)) }
}

// While a route is being lengthened, it has either come as far as `link` or has cells left to pass.
internal spec fn Route.leads_to<Item: Plain>(
  self,
  heap: CellHeap<Item>,
  top: Int,
  link: Int,
) -> Bool {
  @is_sound(heap, top)
    and heap.is_in_use(link)
    and @hash is none
    and (@cells_left > 0 or (@end == link and @sides == 0))
}

// The last cell that it passed is a copy, which doesn't yet hold the cell at the route's end.
spec fn Route.is_copying<Item: Plain>(self, heap: CellHeap<Item>, top: Int) -> Bool {
  heap.is_balanced()
    and heap.is_settled_except(@parent)
    and @follows(heap, top)
    and @parent != no_cell
    and heap.is_in_use(@end)
    and heap.ledger.holds_of(@parent) == without_side(heap.children_of(@parent), @side)
}

spec fn without_side(children: Pair, side: Int) -> Pair {
  if side == 0 { [no_cell, children[1]] } else { [children[0], no_cell] }
}

internal proof fn ends_are_in_use<Item: Plain>(route: Route, heap: CellHeap<Item>, top: Int) {
  claim if heap.is_balanced() and route.follows(heap, top) {
    heap.is_in_use(route.parent) and every link in route.passed { heap.is_in_use(link) }
  }

  claim if route.is_sound(heap, top) { heap.is_in_use(route.end) }

  path_is_in_use(heap, top, route.passed)
  children_are_in_use(heap, route.parent)
}

proof fn survives_tidying<Item: Plain>(
  route: Route,
  before: CellHeap<Item>,
  after: CellHeap<Item>,
  top: Int,
) {
  require route.is_sound(before, top), after.is_only_tidied(before)
  require after.ledger.levels == before.ledger.levels
  claim route.is_sound(after, top) and after.has_moved_hold(before, top, top)

  spared(before, after, before.others(top), no_cell)

  if not route.passed.is_empty() {
    path_survives_tidying(before, after, top, route.passed)
    path_stays(before.ledger, after.ledger, top, route.passed)
  }
}

proof fn can_pass<Item: Plain>(route: Route, heap: CellHeap<Item>, top: Int) {
  spec is_ready = route.is_sound(heap, top) and route.end != no_cell
  claim if is_ready {
    heap.is_path(top, route.passed + [Int(route.end)]) and heap.is_in_use(route.end)
  }

  claim if is_ready and heap.cell_at(route.end).holders <= 1 { heap.is_private(top, route.end) }

  ends_are_in_use(route, heap, top)
  if is_ready and heap.cell_at(route.end).holders == 1 {
    sole_holder_is_private(heap, top, route.parent, route.end)
  }
}

// A route goes on following its cells while any others change.
proof fn keeps_following<Item: Plain>(
  route: Route,
  before: CellHeap<Item>,
  after: CellHeap<Item>,
  top: Int,
  new: Int,
) {
  require before.is_balanced(), route.follows(before, top), not before.is_in_use(new)
  require after.is_balanced(), after.capacity() == before.capacity(), after.is_held(top)
  require every link in 0..=before.capacity() {
    link == new
      or (after.ledger.levels_of(link) == before.ledger.levels_of(link)
        and after.ledger.holds_of(link) == before.ledger.holds_of(link)
        and after.children_of(link) == before.children_of(link))
  }

  require before.is_in_use(route.end)
  claim route.follows(after, top) and after.is_in_use(route.parent) and new != route.parent

  ends_are_in_use(route, before, top)
  if not route.passed.is_empty() { path_stays(before.ledger, after.ledger, top, route.passed) }
  ends_are_in_use(route, after, top)
}

// A change that writes only to the route's last cell, and to a new one, disturbs no other handle.
proof fn spares_others<Item: Plain>(
  route: Route,
  before: CellHeap<Item>,
  after: CellHeap<Item>,
  top: Int,
  new: Int,
) {
  require before.is_balanced(), before.is_settled_except(route.parent), before.is_held(top)
  require before.is_private(top, route.parent), new == no_cell or not before.is_in_use(new)
  require after.only_writes(before, route.parent, new), after.has_handles(before.others(top))
  claim after.spares(before, before.others(top))
    and not after.is_reached_by(before.others(top), new)

  spared_by_writes(before, before, before.others(top), route.parent, route.parent)
  spared_by_writes(before, after, before.others(top), route.parent, new)
}

// Whether the route has only gone right, and always will, as a list's does.
internal spec fn Route.goes_right<Item: Plain>(self, heap: CellHeap<Item>) -> Bool {
  @sides == all_right and (@passed.is_empty() or @side == 1) and heap.is_row(@passed)
}

// A list's route and its items don't depend on counts of holders, or on garbage.
proof fn list_stays<Item: Plain>(
  route: Route,
  before: CellHeap<Item>,
  after: CellHeap<Item>,
  top: Int,
) {
  require route.is_sound(before, top) or route.is_copying(before, top)
  require route.is_sound(after, top) or route.is_copying(after, top)
  require route.goes_right(before), after.keeps_cells_of(before, no_cell)
  claim route.goes_right(after) and identical(after.items_from(top), before.items_from(top))

  route_is_chained(route, after, top)
  items_stay(before, after, Copied {}, top)
}

proof fn route_is_chained<Item: Plain>(route: Route, heap: CellHeap<Item>, top: Int) {
  require route.is_sound(heap, top) or (route.is_copying(heap, top) and route.side == 1)
  claim heap.is_chained() and heap.is_in_use(top) and heap.is_in_use(route.end)
  claim every link in route.passed { link != no_cell and heap.is_in_use(link) }
  claim every at in 1..route.passed.size { route.passed[at - 1] != route.parent }

  ends_are_in_use(route, heap, top)
  stays_chained(heap, if heap.is_sound() { no_cell } else { route.parent })
}

// Whether the route has gone right past a copy of the cell at the end of an `earlier` one, and the
// copy is in that cell's place.
spec fn Route.has_passed_copy<Item: Plain>(
  self,
  earlier: Route,
  before: CellHeap<Item>,
  after: CellHeap<Item>,
) -> Bool {
  @sides == all_right
    and @side == 1
    and @passed == earlier.passed + [Int(@parent)]
    and after.right_of(@parent) == before.right_of(earlier.end)
    and identical(after.contents_at(@parent), before.contents_at(earlier.end))
    and (earlier.parent == no_cell
      or (after.right_of(earlier.parent) == @parent
        and identical(after.contents_at(earlier.parent), before.contents_at(earlier.parent))))
}

proof fn list_survives_copy<Item: Plain>(
  earlier: Route,
  route: Route,
  before: CellHeap<Item>,
  after: CellHeap<Item>,
  from: Int,
  to: Int,
) {
  require earlier.is_sound(before, from) or earlier.is_copying(before, from)
  require earlier.goes_right(before), earlier.end != no_cell
  require route.is_copying(after, to), route.has_passed_copy(earlier, before, after)
  require after.only_writes(before, earlier.parent, route.parent),
    not before.is_in_use(route.parent)
  claim route.goes_right(after) and identical(after.items_from(to), before.items_from(from))

  route_is_chained(earlier, before, from)
  route_is_chained(route, after, to)
  items_stay(before, after, Copied { original: earlier.end, duplicate: route.parent }, to)
}
