// Why a count of the garbage is true wherever it stops, and leaves every count of holders as it
// found it.
//
// In these lemmas, `first` is the heap as the call found it.

part of heap

// The first queue is set aside, and so are the cells that have been `found` beneath it. All of
// those have let go of their children, apart from any that are still `waiting`.
spec fn CellHeap.is_counting(self, first: CellHeap<Item>, waiting: Stack, found: Stack) -> Bool {
  places = @ledger.places
  was = first.ledger.places
  @is_balanced()
    and @keeps_links_of(first)
    and was.size == places.size
    and @keeps_cells_of(first, no_cell)
    and @handles() == first.handles()
    and waiting.is_linked(@cells)
    and found.is_linked(@cells)
    and places.count(each => each == :aside) == 1 + first.queue.size + found.size
    and (every link in found.links { places[link] == :aside and was[link] == :in_use })
    and (every link in waiting.links { @holds_children(link) and was[link] == :queued })
    and every link in 1..places.size {
      (places[link] == :free) == (was[link] == :free)
        and (was[link] != :queued or places[link] == :aside)
        and if places[link] == :aside {
          (was[link] == :queued or found.links.has(link))
            and (@ledger.holds[link] == no_children or waiting.links.has(link))
        } else {
          @ledger.holds[link] == first.ledger.holds_of(link)
        }
    }
}

// The same, once none is waiting.
spec fn CellHeap.has_found(self, first: CellHeap<Item>, found: Stack) -> Bool {
  @is_counting(first, Stack {}, found)
}

spec fn CellHeap.can_restore(self, parents: Stack) -> Bool {
  @ledger.has_size(@cells.size)
    and @cells.size > 0
    and are_counts_right(@cells, @ledger.handles, @ledger.holds)
    and parents.is_linked(@cells)
    and every link in parents.links { @ledger.holds[link] == no_children }
}

// Whether these cells hold their children again, and nothing else has changed.
spec fn CellHeap.has_restored(self, before: CellHeap<Item>, parents: [Int]) -> Bool {
  @ledger.has_size(@cells.size)
    and @cells.size == before.cells.size > 0
    and are_counts_right(@cells, @ledger.handles, @ledger.holds)
    and @handles() == before.handles()
    and @cells[no_cell] == before.cells[no_cell]
    and every link, cell in before.cells {
      @cells[link].children == cell.children
        and @cells[link].link_or_hash == cell.link_or_hash
        and @ledger.holds[link]
          == if parents.has(link) { cell.children } else { before.ledger.holds_of(link) }
    }
}

proof fn can_let_go<Item: Plain>(
  first: CellHeap<Item>,
  heap: CellHeap<Item>,
  waiting: Stack,
  found: Stack,
) {
  require first.is_sound(), heap.is_counting(first, waiting, found)
  claim heap.is_balanced()
  claim waiting.size == 0 or heap.holds_children(waiting.top)
  claim heap.queue.size == 0 or heap.holds_children(heap.queue.top)
}

proof fn one_more_lets_go<Item: Plain>(
  first: CellHeap<Item>,
  before: CellHeap<Item>,
  after: CellHeap<Item>,
  waiting: Stack,
  rest: Stack,
  found: Stack,
) {
  require first.is_sound(),
    before.is_counting(first, waiting, found),
    waiting.size > 0,
    found.size == 0
  require rest.links == waiting.links[..waiting.size - 1], rest.size == waiting.size - 1
  require rest.top == before.cells[waiting.top].link_or_hash
  require after.has_let_go(before, waiting.top), after.only_queues_from(before.ledger.places)
  claim after.is_counting(first, rest, found)
}

proof fn one_more_is_found<Item: Plain>(
  first: CellHeap<Item>,
  before: CellHeap<Item>,
  dequeued: CellHeap<Item>,
  after: CellHeap<Item>,
  found: Stack,
  more: Stack,
) {
  spec link = before.queue.top

  require first.is_sound(), before.has_found(first, found)
  require before.queue.size > 0, dequeued.has_let_go(before, link)
  require dequeued.only_queues_from(before.ledger.with_place(link, :aside).places)
  require after.has_new_stack_link(dequeued, link), after.cells[link].link_or_hash == found.top
  require more.top == link, more.size == found.size + 1, more.links == found.links + [Int(link)]

  claim after.has_found(first, more)

  prove found.is_linked(dequeued.cells)
  can_be_stacked(dequeued, after, link)
  ledger.same_count(before.ledger.with_place(link, :aside).places, after.ledger.places, :aside)
}

// At any point in a count, the cells that are queued or set aside are neither free nor reachable.
proof fn dead_cells_are_garbage<Item: Plain>(first: CellHeap<Item>, heap: CellHeap<Item>) {
  spec places = heap.ledger.places

  require heap.is_balanced(), heap.cells.size == first.cells.size, heap.handles() == first.handles()
  require every link in 1..places.size {
    if places[link] == :in_use { heap.ledger.holds[link] == first.cells[link].children }
  }

  // Cell 0 is always aside.
  claim heap.queue.size + places.count(each => each == :aside) - 1
    <= heap.capacity() - heap.free_cells() - first.reachable_cells()

  prove every link in 0..places.size {
    if first.is_reachable(link) { places[link] == :in_use }
  } by {
    reach.reachable_cells_are_counted(first.cells, first.handles(), heap.ledger, link)
  }

  prove first.reachable_cells() <= places.count(each => each == :in_use)
  ledger.places_add_up(places)
}

// When nothing more would die, what has been set aside is all that's neither free nor reachable.
proof fn garbage_is_aside<Item: Plain>(first: CellHeap<Item>, heap: CellHeap<Item>, found: Stack) {
  require first.is_sound(), heap.has_found(first, found), heap.queue.size == 0
  claim first.queue.size + found.size
    == heap.capacity() - heap.free_cells() - first.reachable_cells()

  used_cells_are_reachable(heap, first.cells)
  ledger.places_add_up(heap.ledger.places)
}

proof fn can_restore_queue<Item: Plain>(first: CellHeap<Item>, heap: CellHeap<Item>, found: Stack) {
  require first.is_sound(), heap.has_found(first, found)
  claim heap.can_restore(first.queue)
}

proof fn can_restore_rest<Item: Plain>(
  first: CellHeap<Item>,
  counted: CellHeap<Item>,
  halfway: CellHeap<Item>,
  found: Stack,
) {
  require first.is_sound(), counted.has_found(first, found)
  require halfway.has_restored(counted, first.queue.links)
  claim halfway.can_restore(found)
}

proof fn all_is_restored<Item: Plain>(
  first: CellHeap<Item>,
  counted: CellHeap<Item>,
  halfway: CellHeap<Item>,
  restored: CellHeap<Item>,
  last: CellHeap<Item>,
  found: Stack,
) {
  require first.is_sound(), counted.has_found(first, found)
  require halfway.has_restored(counted, first.queue.links),
    restored.has_restored(halfway, found.links)
  require identical(last, CellHeap { ..first, cells: restored.cells, meter: last.meter })
  require identical(counted.contents, first.contents)
  claim last.is_undisturbed(first)

  prove restored.ledger.holds == first.ledger.holds
  prove every link, cell in first.cells {
    last.cells[link].holders == cell.holders and last.cells[link].children == cell.children
  }

  prove last.keeps_links_of(first)
  prove every link in first.free.links { first.cells[link].holders == 0 }
  prove every link in first.queue.links { first.cells[link].holders == 0 }
  prove last.is_sound()

  spared(first, counted, first.handles(), no_cell)
  reach.same_cells_are_reachable(first.cells, last.cells, first.handles())
}
