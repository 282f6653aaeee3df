// What it is for a cell to be reachable, and why the counts of holders can stand in for that.

import ./heap { Cell }
import ./ledger { Ledger, is_layered, no_children, parents_are_counted, parents_of, times_in }

spec data Distance { links: Int }

// Whether following children from some handle leads to the cell. This looks at no count of holders.
internal spec fn is_reachable(cells: [Cell], handles: [Int], link: Int) -> Bool {
  opaque

  claim if result { 0 < link < cells.size }

  any distance: Distance { is_within(cells, handles, link, distance.links) }
}

spec fn is_within(cells: [Cell], handles: [Int], link: Int, distance: Int) -> Bool {
  decreases max(distance, 0)

  if not 0 < link < cells.size { return false }
  if (handles.get(link) else 0) > 0 { return true }
  distance > 0 and any parent in 1..cells.size {
    times_in(cells[parent].children, link) > 0 and is_within(cells, handles, parent, distance - 1)
  }
}

proof fn reached_at(cells: [Cell], handles: [Int], link: Int, distance: Distance) {
  claim if is_within(cells, handles, link, distance.links) { is_reachable(cells, handles, link) }
}

internal proof fn held_cells_are_reachable(cells: [Cell], handles: [Int], link: Int) {
  claim if 0 < link < cells.size and (handles.get(link) else 0) > 0 {
    is_reachable(cells, handles, link)
  }
}

internal proof fn children_are_reachable(cells: [Cell], handles: [Int], parent: Int, link: Int) {
  require 0 < parent < cells.size, 0 < link < cells.size
  require is_reachable(cells, handles, parent), times_in(cells[parent].children, link) > 0
  claim is_reachable(cells, handles, link)

  unfold is_reachable(cells, handles, parent)
  prove every distance: Distance {
    if is_within(cells, handles, parent, distance.links) { is_reachable(cells, handles, link) }
  } by {
    prove is_within(cells, handles, parent, max(distance.links, 0))
    reached_at(cells, handles, link, Distance { links: max(distance.links, 0) + 1 })
  }
}

internal spec fn is_counted(ledger: Ledger, link: Int) -> Bool {
  (ledger.handles.get(link) else 0) + parents_of(ledger.holds, link) > 0
}

// Whether each cell that has a holder holds its children.
internal spec fn live_cells_hold(cells: [Cell], ledger: Ledger) -> Bool {
  ledger.has_size(cells.size) and every link in 1..cells.size {
    ledger.handles[link] >= 0
      and (not is_counted(ledger, link) or ledger.holds[link] == cells[link].children)
  }
}

// Whether each cell that has no holder holds nothing, as is so when the queue is empty.
internal spec fn dead_cells_let_go(ledger: Ledger) -> Bool {
  every link in 1..ledger.holds.size {
    is_counted(ledger, link) or ledger.holds[link] == no_children
  }
}

// Whether the ledger has these handles, and each cell that they reach holds its children while it's
// counted.
internal spec fn kept_cells_hold(cells: [Cell], handles: [Int], ledger: Ledger) -> Bool {
  ledger.has_size(cells.size) and handles.size == cells.size and every link in 1..cells.size {
    ledger.handles[link] >= max(handles[link], 0)
      and if is_reachable(cells, handles, link) and is_counted(ledger, link) {
        ledger.holds[link] == cells[link].children
      } else {
        true
      }
  }
}

internal proof fn reachable_cells_are_counted(
  cells: [Cell],
  handles: [Int],
  ledger: Ledger,
  link: Int,
) {
  require kept_cells_hold(cells, handles, ledger), is_reachable(cells, handles, link)
  claim is_counted(ledger, link)

  prove every distance: Distance {
    if is_within(cells, handles, link, distance.links) { is_counted(ledger, link) }
  } by {
    near_cells_are_counted(cells, handles, ledger, link, distance.links)
  }
}

proof fn near_cells_are_counted(
  cells: [Cell],
  handles: [Int],
  ledger: Ledger,
  link: Int,
  distance: Int,
) {
  require kept_cells_hold(cells, handles, ledger), is_within(cells, handles, link, distance)
  decreases max(distance, 0)
  claim is_counted(ledger, link)

  prove every parent in 1..cells.size {
    if distance > 0 and is_within(cells, handles, parent, distance - 1) {
      is_counted(ledger, parent) and is_reachable(cells, handles, parent)
    }
  } by {
    near_cells_are_counted(cells, handles, ledger, parent, distance - 1)
  }
}

spec fn highest(levels: [Int]) -> Int {
  claim every level in levels { level <= result }

  last = levels.last() else return 0
  max(highest(levels[..levels.size - 1]), last)
}

// Going up from a cell to one that holds it has to end, since the levels rise, and only a handle
// can end it.
internal proof fn counted_cells_are_reachable(cells: [Cell], ledger: Ledger, link: Int) {
  require live_cells_hold(cells, ledger), dead_cells_let_go(ledger)
  require is_layered(ledger.holds, ledger.levels), 0 < link < cells.size, is_counted(ledger, link)
  decreases highest(ledger.levels) - ledger.levels[link]
  claim is_reachable(cells, ledger.handles, link)

  prove every parent in 1..cells.size {
    if times_in(ledger.holds[parent], link) > 0 { is_reachable(cells, ledger.handles, link) }
  } by {
    counted_cells_are_reachable(cells, ledger, parent)
    children_are_reachable(cells, ledger.handles, parent, link)
  }
}

internal proof fn nothing_is_reachable(cells: [Cell], handles: [Int], link: Int) {
  require every each in 1..handles.size { handles[each] == 0 }
  claim not is_reachable(cells, handles, link)

  prove every distance: Distance { not is_within(cells, handles, link, distance.links) } by {
    nothing_is_near(cells, handles, link, distance.links)
  }
}

proof fn nothing_is_near(cells: [Cell], handles: [Int], link: Int, distance: Int) {
  require every each in 1..handles.size { handles[each] == 0 }
  decreases max(distance, 0)
  claim not is_within(cells, handles, link, distance)

  if distance > 0 {
    prove every parent in 1..cells.size { not is_within(cells, handles, parent, distance - 1) } by {
      nothing_is_near(cells, handles, parent, distance - 1)
    }
  }
}

internal proof fn reached_from_somewhere(cells: [Cell], handles: [Int], link: Int) {
  spec is_reached = (handles.get(link) else 0) > 0 or any parent in 1..cells.size {
    times_in(cells[parent].children, link) > 0 and is_reachable(cells, handles, parent)
  }

  claim if is_reachable(cells, handles, link) { is_reached }
}

// Which cells are reachable depends only on the children of those that are.
internal proof fn same_cells_are_reachable(before: [Cell], after: [Cell], handles: [Int]) {
  require keeps_reachable_links(before, after, handles)
  claim every link in 0..before.size {
    is_reachable(after, handles, link) == is_reachable(before, handles, link)
  }
}

spec fn keeps_reachable_links(before: [Cell], after: [Cell], handles: [Int]) -> Bool {
  before.size == after.size and every link in 1..before.size {
    if is_reachable(before, handles, link) { after[link].children == before[link].children }
  }
}

internal proof fn more_handles_reach_more(cells: [Cell], fewer: [Int], more: [Int], link: Int) {
  require fewer.size == more.size, every each in 1..more.size { fewer[each] <= more[each] }
  claim if is_reachable(cells, fewer, link) { is_reachable(cells, more, link) }

  prove every distance: Distance {
    if is_within(cells, fewer, link, distance.links) { is_reachable(cells, more, link) }
  } by {
    more_handles_are_nearer(cells, fewer, more, link, distance.links)
  }
}

proof fn more_handles_are_nearer(
  cells: [Cell],
  fewer: [Int],
  more: [Int],
  link: Int,
  distance: Int,
) {
  require fewer.size == more.size, every each in 1..more.size { fewer[each] <= more[each] }
  require is_within(cells, fewer, link, distance)
  decreases max(distance, 0)
  claim is_within(cells, more, link, distance)

  prove every parent in 1..cells.size {
    if distance > 0 and is_within(cells, fewer, parent, distance - 1) {
      is_within(cells, more, parent, distance - 1)
    }
  } by {
    more_handles_are_nearer(cells, fewer, more, parent, distance - 1)
  }
}
