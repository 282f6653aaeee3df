// What's true of a heap between calls, and between the parts of a call.

part of heap

// The counts of holders are right, there's no cycle, and each cell is in use, queued or free.
pub spec fn CellHeap.is_sound(self) -> Bool { @is_balanced() and @is_settled_except(no_cell) }

// How many handles hold each cell.
pub spec fn CellHeap.handles(self) -> [Int] { @ledger.handles }

pub spec fn CellHeap.has_no_handles(self) -> Bool {
  every link in 1..@handles().size { @handles()[link] == 0 }
}

// Whether following links from some handle leads to the cell.
pub spec fn CellHeap.is_reachable(self, link: Int) -> Bool {
  reach.is_reachable(@cells, @handles(), link)
}

pub spec fn CellHeap.reachable_cells(self) -> Int {
  range_list(0, @cells.size).count(link => @is_reachable(link))
}

// Whether the heap is sound, and this is a hold that the caller has on it.
pub spec fn CellHeap.is_sound_with(self, top: Int) -> Bool { @is_sound() and @is_held(top) }

// Whether the heap is sound, and one handle has moved since `before`, without disturbing what the
// others reach. A handle that's new moves from no cell, and one that's released moves to no cell.
pub spec fn CellHeap.has_moved_hold(self, before: CellHeap<Item>, from: Int, to: Int) -> Bool {
  @is_sound_with(to) and @others(to) == before.others(from) and @spares(before, before.others(from))
}

// The same, where two handles have been given up for one.
pub spec fn CellHeap.has_joined(self, before: CellHeap<Item>, pair: Pair, to: Int) -> Bool {
  others = added(before.others(pair[0]), pair[1], -1)
  @is_sound_with(to) and @others(to) == others and @spares(before, others)
}

// Whether the heap is sound, and has the same handles, and all that they reach is as it was.
pub spec fn CellHeap.is_undisturbed(self, before: CellHeap<Item>) -> Bool {
  @is_sound() and @handles() == before.handles() and @spares(before, before.handles())
}

// Whether nothing has happened to the cells and their handles, except that garbage was freed.
pub spec fn CellHeap.is_only_tidied(self, before: CellHeap<Item>) -> Bool {
  @is_undisturbed(before) and @keeps_cells_of(before, no_cell)
}

// Whether the heap is sound, and each cell has the holders, the children and the item that it had.
// A walk overwrites `link_or_hash`, which only a map's cells need to keep.
pub spec fn CellHeap.is_only_walked(self, before: CellHeap<Item>) -> Bool {
  @is_sound()
    and @handles() == before.handles()
    and identical(@contents, before.contents)
    and @cells.size == before.cells.size
    and every link, cell in before.cells {
      @cells[link].holders == cell.holders and @cells[link].children == cell.children
    }
}

// Whether a call has taken no cell and changed none, though it may have freed garbage.
pub spec fn CellHeap.has_taken_nothing(self, before: CellHeap<Item>) -> Bool {
  identical(@cache, before.cache) and (not before.is_sound() or @is_only_tidied(before))
}

// Whether a refusal is right: too few cells are free, and all of the others are reachable.
pub spec fn CellHeap.is_too_full(self, full: Full) -> Bool {
  @queue.size == 0
    and full.available == @free.size
    and full.available < full.needed
    and (not @is_sound() or full.available == @capacity() - @reachable_cells())
}

pub spec fn CellHeap.has_refused(self, before: CellHeap<Item>, full: Full) -> Bool {
  @has_taken_nothing(before) and @is_too_full(full)
}

// The steps of the call that's under way.
internal spec fn CellHeap.spent(self) -> Int { @meter.last }

// What that comes to after a step for this cell, and one for each of its children.
spec fn CellHeap.spent_after_visiting(self, link: Int) -> Int {
  @spent() + 3 - times_in(@children_of(link), no_cell)
}

// What stays true in the middle of a call, when a cell may not yet hold its children.
internal spec fn CellHeap.is_balanced(self) -> Bool {
  @contents.size == @cells.size > 0
    and @ledger.has_size(@cells.size)
    and @cells[no_cell].holders == 0
    and @cells[no_cell].children == no_children
    and @ledger.places[no_cell] == :aside
    and are_counts_right(@cells, @ledger.handles, @ledger.holds)
    and are_places_right(@cells, @ledger.places)
    and is_layered(@ledger.holds, @ledger.levels)
    and @free.is_right(@cells, @ledger.places, :free)
    and @queue.is_right(@cells, @ledger.places, :queued)
}

spec fn are_counts_right(cells: [Cell], handles: [Int], holds: [Pair]) -> Bool {
  handles.size == cells.size and every link in 1..cells.size {
    handles[link] >= 0 and cells[link].holders == handles[link] + parents_of(holds, link)
  }
}

spec fn are_places_right(cells: [Cell], places: [Place]) -> Bool {
  places.size == cells.size
    and every link in 1..cells.size { (places[link] == :in_use) == (cells[link].holders > 0) }
}

spec fn Stack.is_right(self, cells: [Cell], places: [Place], place: Place) -> Bool {
  opaque

  claim if result and @size > 0 { 0 < @top < places.size and places[@top] == place }

  @is_linked(cells) and @is_all(places, place)
}

// The cells lead from the top of the stack through each of its links, once.
spec fn Stack.is_linked(self, cells: [Cell]) -> Bool {
  @links.size == @size
    and (@size == 0 or @top == @links[@size - 1])
    and (every link in @links { 0 < link < cells.size })
    and (every at in 1..@links.size { cells[@links[at]].link_or_hash == @links[at - 1] })
    and every later in 0..@links.size {
      every at in 0..later { @links[at] != @links[later] }
    }
}

// The stack has all of the cells that are in this place, and no others.
spec fn Stack.is_all(self, places: [Place], place: Place) -> Bool {
  @size == places.count(each => each == place)
    and (every link in @links { 0 <= link < places.size and places[link] == place })
    and every link in 0..places.size { places[link] != place or @links.has(link) }
}

// Each other cell is free and holds nothing, or else is in use or queued, and holds its children.
internal spec fn CellHeap.is_settled_except(self, unsettled: Int) -> Bool {
  @ledger.has_size(@cells.size)
    and every link in 1..@cells.size { link == unsettled or @is_settled(link) }
}

internal spec fn CellHeap.is_settled(self, link: Int) -> Bool {
  @ledger.has_size(@cells.size)
    and 0 <= link < @cells.size
    and @ledger.places[link] != :aside
    and @ledger.holds[link]
      == if @ledger.places[link] == :free { no_children } else { @cells[link].children }
}

spec fn CellHeap.holds_children(self, link: Int) -> Bool {
  0 < link < @cells.size and @ledger.holds_of(link) == @cells[link].children
}

// Whether it's safe to read this link or add a holder to it.
internal spec fn CellHeap.is_in_use(self, link: Int) -> Bool {
  link == no_cell or (0 < link < @cells.size and @cells[link].holders > 0)
}

// Whether the caller has this many holds on a link.
internal spec fn CellHeap.has_holds(self, link: Int, times: Int) -> Bool {
  link == no_cell or (0 < link < @ledger.handles.size and @ledger.handles[link] >= times)
}

internal spec fn CellHeap.is_held(self, link: Int) -> Bool { @has_holds(link, 1) }

internal spec fn CellHeap.are_held(self, pair: Pair) -> Bool {
  @has_holds(pair[0], times_in(pair, pair[0])) and @is_held(pair[1])
}

// Whether the caller has the holds to give a cell, once it has got the cell's, and no cycle
// results.
internal spec fn CellHeap.can_hold(self, link: Int, pair: Pair) -> Bool {
  0 < link < @cells.size and every child in pair {
    @has_holds(child, times_in(pair, child) - times_in(@ledger.holds_of(link), child))
      and @ledger.levels_of(child) < @ledger.levels_of(link)
  }
}

internal spec fn CellHeap.can_set_child(self, link: Int, side: Int, child: Int) -> Bool {
  @is_balanced()
    and 0 < link < @cells.size
    and 0 <= side <= 1
    and @ledger.holds[link][1 - side] == @cells[link].children[1 - side]
    and @is_held(child)
    and child != link
    and @ledger.levels_of(child) <= @ledger.levels_of(link)
}

// Whether all that has happened is that a cell holds a new child, and the caller has its old hold.
internal spec fn CellHeap.has_new_child(
  self,
  before: CellHeap<Item>,
  link: Int,
  side: Int,
  child: Link,
) -> Bool {
  was = before.ledger
  children: Pair = if side == 0 {
    [child, before.children_of(link)[1]]
  } else {
    [before.children_of(link)[0], child]
  }

  @is_balanced()
    and 0 < link < before.cells.size
    and 0 <= side <= 1
    and @cells == before.cells.with_item_at(link, Cell { ..before.cells[link], children })
    and @ledger.places == was.places
    and @ledger.holds == ledger.replaced(was.holds, link, children)
    and @ledger.handles == added(added(was.handles, was.holds_of(link)[side], 1), child, -1)
    and (was.levels_of(child) == was.levels_of(link) or @ledger.levels == was.levels)
    and every each in 0..@cells.size {
      if each == child or was.levels_of(each) < was.levels_of(child) {
        @ledger.levels_of(each) == was.levels_of(each)
      }
    }
}

internal spec fn CellHeap.can_allocate(self, children: Pair) -> Bool {
  @is_balanced()
    and (@spare_cells() == 0 or @is_settled(if @queue.size > 0 { @queue.top } else { @free.top }))
    and @is_in_use(children[0])
    and @is_in_use(children[1])
}

// Whether each cell that's still in use was in use before, and has what it had then.
internal spec fn CellHeap.keeps_cells_of(self, before: CellHeap<Item>, but: Int) -> Bool {
  @cells.size == before.cells.size
    and @contents.size == @cells.size
    and before.contents.size == @cells.size
    and every link in 1..@cells.size {
      if link != but and @cells[link].holders > 0 {
        before.cells[link].holders > 0
          and @cells[link].link_or_hash == before.cells[link].link_or_hash
          and @cells[link].children == before.cells[link].children
          and identical(@contents[link], before.contents[link])
      }
    }
}

// Whether each cell is in the place that it was, or else has gone from being in use to the queue.
spec fn CellHeap.only_queues_from(self, places: [Place]) -> Bool {
  @ledger.places.size == places.size and every link, place in places {
    @ledger.places[link] == place or (place == :in_use and @ledger.places[link] == :queued)
  }
}

// Whether every cell has the children that it had, and each dead one is on its stack as before.
spec fn CellHeap.keeps_links_of(self, before: CellHeap<Item>) -> Bool {
  @cells.size == before.cells.size and every link, cell in before.cells {
    @cells[link].children == cell.children
      and (cell.holders > 0 or @cells[link].link_or_hash == cell.link_or_hash)
  }
}

// Each ancestor has more levels than those after it, so a walk never has a cell on its stack twice.
spec fn CellHeap.is_walking(self, ancestors: Stack, link: Int) -> Bool {
  ancestors.is_linked(@cells)
    and @is_in_use(link)
    and (every each in ancestors.links {
      @is_in_use(each) and @ledger.levels_of(link) < @ledger.levels_of(each)
    })
    and every later, each in ancestors.links {
      every at in 0..later {
        @ledger.levels_of(each) < @ledger.levels_of(ancestors.links[at])
      }
    }
}

internal spec fn CellHeap.cell_at(self, link: Int) -> Cell { @cells.get(link) else Cell {} }

internal spec fn CellHeap.children_of(self, link: Int) -> Pair { @cell_at(link).children }

internal spec fn CellHeap.is_path(self, top: Int, path: [Int]) -> Bool {
  ledger.is_path(@ledger.holds, @ledger.levels, top, path)
}

// Whether all that has happened is that a cell has released its children.
spec fn CellHeap.has_let_go(self, before: CellHeap<Item>, link: Int) -> Bool {
  @is_balanced()
    and @keeps_cells_of(before, no_cell)
    and @keeps_links_of(before)
    and @ledger.handles == before.ledger.handles
    and @ledger.levels == before.ledger.levels
    and 0 < link < before.ledger.holds.size
    and @ledger.holds == before.ledger.holds.with_item_at(link, no_children)
}

// Whether the two differ in nothing that matters but one cell's link to the next on a stack.
spec fn CellHeap.has_new_stack_link(self, before: CellHeap<Item>, link: Int) -> Bool {
  0 < link < before.cells.size
    and @cells.size == before.cells.size
    and @cells == before.cells.with_item_at(link, Cell {
      ..before.cells[link],
      link_or_hash: @cells[link].link_or_hash,
    })
    and identical(self, CellHeap { ..before, cells: @cells })
}

// Only free and queued cells are on the heap's own stacks, so any other may go on another stack.
proof fn can_be_stacked<Item: Plain>(before: CellHeap<Item>, after: CellHeap<Item>, link: Int) {
  require before.is_balanced(), after.has_new_stack_link(before, link)
  require before.ledger.places[link] == :in_use or before.ledger.places[link] == :aside
  claim after.is_balanced()
}

proof fn nothing_is_aside<Item: Plain>(heap: CellHeap<Item>) {
  require heap.is_sound()
  claim heap.ledger.places.count(each => each == :aside) == 1
}

// A cell that's in use keeps its children in use.
internal proof fn children_are_in_use<Item: Plain>(heap: CellHeap<Item>, link: Int) {
  claim if heap.is_balanced()
      and heap.is_in_use(link)
      and (link == no_cell or heap.is_settled(link)) {
    every child in heap.cells[link].children { heap.is_in_use(child) }
  }

  if 0 <= link < heap.cells.size {
    ledger.parents_are_counted(heap.ledger.holds, heap.cells[link].children[0])
    ledger.parents_are_counted(heap.ledger.holds, heap.cells[link].children[1])
  }
}

internal proof fn path_is_in_use<Item: Plain>(heap: CellHeap<Item>, top: Int, path: [Int]) {
  spec is_ready = heap.is_balanced() and heap.is_held(top)
  claim if is_ready { heap.is_in_use(top) }
  claim if is_ready and heap.is_path(top, path) {
    every link in path { heap.is_in_use(link) }
  }

  if is_ready and heap.is_path(top, path) {
    prove every at in 1..path.size { heap.is_in_use(path[at]) } by {
      ledger.parents_are_counted(heap.ledger.holds, path[at])
    }
  }
}

internal proof fn path_survives_tidying<Item: Plain>(
  before: CellHeap<Item>,
  after: CellHeap<Item>,
  top: Int,
  path: [Int],
) {
  require before.is_sound_with(top), before.is_path(top, path)
  require after.is_only_tidied(before)
  claim every link in path {
    after.children_of(link) == before.children_of(link)
      and after.ledger.holds_of(link) == before.ledger.holds_of(link)
  }

  prove every at in 0..path.size { after.is_in_use(path[at]) } by {
    place_survives_tidying(before, after, top, path, at)
  }
}

proof fn place_survives_tidying<Item: Plain>(
  before: CellHeap<Item>,
  after: CellHeap<Item>,
  top: Int,
  path: [Int],
  at: Int,
) {
  require before.is_sound_with(top), before.is_path(top, path), 0 <= at < path.size
  require after.is_only_tidied(before)
  decreases at
  claim after.is_in_use(path[at])

  if at > 0 { place_survives_tidying(before, after, top, path, at - 1) }
  ledger.parents_are_counted(after.ledger.holds, path[at])
}

// With no garbage waiting, each cell is either free or reachable.
pub proof fn free_or_reachable<Item: Plain>(heap: CellHeap<Item>) {
  claim if heap.is_sound() and heap.queued_cells() == 0 {
    heap.free_cells() + heap.reachable_cells() == heap.capacity()
  }

  if heap.is_sound() and heap.queued_cells() == 0 {
    places = heap.ledger.places
    count_range(places, each => each == :queued)
    prove every link in 1..heap.cells.size { places[link] == :in_use or places[link] == :free }
    used_cells_are_reachable(heap, heap.cells)
    ledger.places_add_up(places)
    nothing_is_aside(heap)
  }
}

// Once no dead cell holds another, the cells that are in use are exactly the reachable ones.
proof fn used_cells_are_reachable<Item: Plain>(heap: CellHeap<Item>, cells: [Cell]) {
  require heap.is_balanced(), cells.size == heap.cells.size
  require every link in 1..cells.size {
    heap.ledger.holds[link]
      == if heap.ledger.places[link] == :in_use { cells[link].children } else { no_children }
  }

  claim heap.ledger.places.count(each => each == :in_use)
    == range_list(0, cells.size).count(link => reach.is_reachable(cells, heap.handles(), link))

  places = heap.ledger.places
  prove every link in 0..cells.size {
    (places[link] == :in_use) == reach.is_reachable(cells, heap.handles(), link)
  } by {
    if reach.is_reachable(cells, heap.handles(), link) {
      reach.reachable_cells_are_counted(cells, heap.handles(), heap.ledger, link)
    }

    if places[link] == :in_use { reach.counted_cells_are_reachable(cells, heap.ledger, link) }
  }
}

pub proof fn nothing_held_is_nothing_reachable<Item: Plain>(heap: CellHeap<Item>) {
  claim if heap.has_no_handles() { heap.reachable_cells() == 0 }

  if heap.has_no_handles() {
    prove every link in 0..heap.cells.size { not heap.is_reachable(link) } by {
      reach.nothing_is_reachable(heap.cells, heap.handles(), link)
    }
  }
}
