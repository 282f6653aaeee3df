// What it is for a cell to be reachable, and why the counts of holders can stand in for that.

import ./heap { Cell }
import ./ledger { Ledger, is_layered, no_children, parents_are_counted, parents_of, times_in }

spec data Distance { links: Int }

// Whether following children from some handle leads to the cell. This looks at no count of holders.
internal spec fn is_reachable(cells: [Cell], handles: [Int], link: Int) -> Bool {
  opaque
  any distance: Distance { is_within(cells, handles, link, distance.links) }
}

spec fn is_within(cells: [Cell], handles: [Int], link: Int, distance: Int) -> Bool {
  decreases max(distance, 0)

  if not 0 < link < cells.size { return false }
  if (handles.get(link) else 0) > 0 { return true }
  distance > 0 and any parent in 1..cells.size {
    times_in(cells[parent].children, link) > 0 and is_within(cells, handles, parent, distance - 1)
  }
}

proof fn reached_at(cells: [Cell], handles: [Int], link: Int, distance: Distance) {
  claim if is_within(cells, handles, link, distance.links) { is_reachable(cells, handles, link) }

  unfold is_reachable(cells, handles, link)
}

internal proof fn handles_are_reachable(cells: [Cell], handles: [Int], link: Int) {
  require 0 < link < cells.size, link < handles.size, handles[link] > 0
  claim is_reachable(cells, handles, link)

  reached_at(cells, handles, link, Distance { links: 0 })
}

internal proof fn children_are_reachable(cells: [Cell], handles: [Int], parent: Int, link: Int) {
  require 0 < parent < cells.size, 0 < link < cells.size
  require is_reachable(cells, handles, parent), times_in(cells[parent].children, link) > 0
  claim is_reachable(cells, handles, link)

  unfold is_reachable(cells, handles, parent)
  prove every distance: Distance {
    if is_within(cells, handles, parent, distance.links) { is_reachable(cells, handles, link) }
  } by {
    prove is_within(cells, handles, parent, max(distance.links, 0))
    reached_at(cells, handles, link, Distance { links: max(distance.links, 0) + 1 })
  }
}

internal spec fn is_counted(ledger: Ledger, link: Int) -> Bool {
  (ledger.handles.get(link) else 0) + parents_of(ledger.holds, link) > 0
}

// Whether each cell that has a holder holds its children.
internal spec fn live_cells_hold(cells: [Cell], ledger: Ledger) -> Bool {
  ledger.has_size(cells.size) and every link in 1..cells.size {
    ledger.handles[link] >= 0
      and (not is_counted(ledger, link) or ledger.holds[link] == cells[link].children)
  }
}

// Whether each cell that has no holder holds nothing, as is so when the queue is empty.
internal spec fn dead_cells_let_go(ledger: Ledger) -> Bool {
  every link in 1..ledger.holds.size {
    is_counted(ledger, link) or ledger.holds[link] == no_children
  }
}

internal proof fn reachable_cells_are_counted(cells: [Cell], ledger: Ledger, link: Int) {
  require live_cells_hold(cells, ledger), is_reachable(cells, ledger.handles, link)
  claim 0 < link < cells.size and is_counted(ledger, link)

  unfold is_reachable(cells, ledger.handles, link)
  prove every distance: Distance {
    if is_within(cells, ledger.handles, link, distance.links) {
      0 < link < cells.size and is_counted(ledger, link)
    }
  } by {
    near_cells_are_counted(cells, ledger, link, distance.links)
  }
}

proof fn near_cells_are_counted(cells: [Cell], ledger: Ledger, link: Int, distance: Int) {
  require live_cells_hold(cells, ledger), is_within(cells, ledger.handles, link, distance)
  decreases max(distance, 0)
  claim is_counted(ledger, link)

  parents_are_counted(ledger.holds, link)
  prove every parent in 1..cells.size {
    if distance > 0 and is_within(cells, ledger.handles, parent, distance - 1) {
      is_counted(ledger, parent)
    }
  } by {
    near_cells_are_counted(cells, ledger, parent, distance - 1)
  }
}

spec fn highest(levels: [Int]) -> Int {
  claim every level in levels { level <= result }

  last = levels.last() else return 0
  max(highest(levels[..levels.size - 1]), last)
}

// Going up from a cell to one that holds it has to end, since the levels rise, and only a handle
// can end it.
internal proof fn counted_cells_are_reachable(cells: [Cell], ledger: Ledger, link: Int) {
  require live_cells_hold(cells, ledger), dead_cells_let_go(ledger)
  require is_layered(ledger.holds, ledger.levels), 0 < link < cells.size, is_counted(ledger, link)
  decreases highest(ledger.levels) - ledger.levels[link]
  claim is_reachable(cells, ledger.handles, link)

  parents_are_counted(ledger.holds, link)
  if ledger.handles[link] > 0 { handles_are_reachable(cells, ledger.handles, link) }
  prove every parent in 1..cells.size {
    if times_in(ledger.holds[parent], link) > 0 { is_reachable(cells, ledger.handles, link) }
  } by {
    prove is_counted(ledger, parent)
    prove ledger.levels[link] < ledger.levels[parent]
    counted_cells_are_reachable(cells, ledger, parent)
    children_are_reachable(cells, ledger.handles, parent, link)
  }
}

internal proof fn nothing_is_reachable(cells: [Cell], handles: [Int], link: Int) {
  require every count in handles { count == 0 }
  claim not is_reachable(cells, handles, link)

  unfold is_reachable(cells, handles, link)
  prove every distance: Distance { not is_within(cells, handles, link, distance.links) } by {
    nothing_is_near(cells, handles, link, distance.links)
  }
}

proof fn nothing_is_near(cells: [Cell], handles: [Int], link: Int, distance: Int) {
  require every count in handles { count == 0 }
  decreases max(distance, 0)
  claim not is_within(cells, handles, link, distance)

  if distance > 0 {
    prove every parent in 1..cells.size { not is_within(cells, handles, parent, distance - 1) } by {
      nothing_is_near(cells, handles, parent, distance - 1)
    }
  }
}
