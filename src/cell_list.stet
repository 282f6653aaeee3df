// Immutable linked lists. A cell's right child is the rest of its list.

part list_cursor

import ./answer { Answer }
import ./heap {
  CellHeap, Full, Root, children_are_in_use, fewer_are_spared, no_cell, spared_items_stay,
}
import ./ledger { added }
import ./route { Route, all_right }

// A handle on a list, which has to be released. A change moves this handle to a new version, and
// other handles keep theirs.
pub unique type CellList<Item: Plain> { internal root: Root, pub readonly size: Size } must finish

// The cell that this handle holds.
pub spec fn CellList.top(self) -> Int { @root.link }

// Its items, from first to last.
pub spec fn CellList.items(self, heap: CellHeap<Item>) -> [Item] { heap.items_from(@top()) }

// Makes an empty list, which takes no cell.
pub fn CellList.new(edit heap: CellHeap<Item>) -> CellList<Item> {
  claim result.top() == no_cell
  claim if (old heap).is_sound() { heap.has_moved_hold(old heap, no_cell, no_cell) }

  CellList { root: heap.start_structure(), size: 0 }
}

pub fn CellList.of(edit heap: CellHeap<Item>, items: [Item]) -> CellList<Item> fails Full {
  claim heap.steps().last <= 6 * items.size
  claim if fails full {
    full.needed == items.size and heap.has_refused(old heap, full)
  }

  claim if succeeds and (old heap).is_sound() {
    heap.has_moved_hold(old heap, no_cell, result.top())
  }

  var root = heap.start_structure()
  heap.make_room(items.size)
  for at, item in reverse items {
    invariant heap.spent() <= 6 * items.size - 3 * at
    invariant if (old heap).is_sound() { heap.has_moved_hold(old heap, no_cell, root.link) }

    root.link = heap.allocate_in_chain(item, [no_cell, root.link])
  }

  CellList { root, size: items.size }
}

// Returns a second handle on the same cells, in one step.
pub fn CellList.share(self, edit heap: CellHeap<Item>) -> CellList<Item> {
  claim heap.steps().last <= 1
  claim result.top() == @top()
  claim if (old heap).is_sound_with(@top()) { heap.has_moved_hold(old heap, no_cell, @top()) }

  CellList { root: heap.share_root(@root), size: @size }
}

// Gives the list up, in one step.
pub fn CellList.release(take self, edit heap: CellHeap<Item>) {
  claim heap.steps().last <= 1
  claim if (old heap).is_sound_with(@top()) { heap.has_moved_hold(old heap, @top(), no_cell) }

  CellList { root, .. } = take self
  heap.release_root(root)
}

pub fn CellList.first(self, edit heap: CellHeap<Item>) -> Item? {
  claim heap.steps().last <= 1
  claim if (old heap).is_sound_with(@top()) { heap.is_undisturbed(old heap) }

  heap.start_call(@root)
  if @size == 0 { none } else { heap.visit_item(@root.link) }
}

pub fn CellList.push_front(edit self, edit heap: CellHeap<Item>, item: Item) fails Full {
  claim heap.steps().last <= 3
  claim fails == ((old heap).free_cells() == 0 and (old heap).queued_cells() == 0)
  claim if fails {
    identical(self, old self) and heap.has_taken_nothing(old heap)
  }

  claim if (old heap).is_sound_with((old self).top()) {
    heap.has_moved_hold(old heap, (old self).top(), @top())
  }

  heap.start_call(@root)
  heap.make_room(1)
  @root.link = heap.allocate_in_chain(item, [no_cell, @root.link])
  @size += 1
}

// Puts all of the detour's items in front of this list's, and leaves the detour empty. It needs
// cells only to copy those that the detour shares with another handle or a cursor.
pub fn CellList.prepend(edit self, edit heap: CellHeap<Item>, edit detour: CellList<Item>)
    fails Full {
  spec tops = [old detour.root.link, old @root.link]
  spec is_ready = (old heap).is_sound() and (old heap).are_held(tops)
  claim if is_ready and succeeds {
    identical(@items(heap), (old detour).items(old heap) + (old self).items(old heap))
  }

  claim if is_ready { heap.steps().last <= 16 * old detour.size + 16 }
  claim if is_ready and succeeds { heap.has_joined(old heap, tops, @top()) }
  claim if succeeds {
    @size == old @size + old detour.size and detour.size == 0 and detour.top() == no_cell
  }

  claim if is_ready and fails full { full.needed <= detour.size + 1 }
  claim if fails full {
    identical(self, old self) and identical(detour, old detour) and heap.has_refused(old heap, full)
  }

  claim identical(heap.cache, old heap.cache)

  heap.check_owns(detour.root)
  heap.start_call(@root)

  // With nothing to follow it, the detour's cells don't change, so even shared ones will do.
  if @root.link != no_cell {
    var route = Route.past(detour.root, all_right, detour.size)
    route.prepare_change(edit heap, edit detour.root)
    proof if is_ready {
      fewer_are_spared(
        old heap,
        heap,
        (old heap).others(tops[0]),
        added((old heap).others(tops[0]), tops[1], -1),
      )
    }

    proof if is_ready {
      spared_items_stay(old heap, heap, (old heap).others(tops[0]), tops[1])
    }

    prove if is_ready { heap.are_held([detour.root.link, @root.link]) }
    route.fill_end(edit heap, edit detour.root, @root.link)
  }

  @root.link = replace(edit detour.root.link, no_cell)
  @size += replace(edit detour.size, 0)
}

// Removes the first item and returns it. It needs no cell, so it works in a full heap.
pub fn CellList.pop_front(edit self, edit heap: CellHeap<Item>) -> Item? {
  claim heap.steps().last <= 3
  claim if (old heap).is_sound_with((old self).top()) {
    heap.has_moved_hold(old heap, (old self).top(), @top())
  }

  heap.start_call(@root)
  if @size == 0 { return none }
  rest = heap.visit(@root.link).children[1]
  item = heap.contents_of(@root.link).item
  proof children_are_in_use(heap, @root.link)
  heap.move_root(edit @root, rest)
  @size -= 1
  item
}

// Passes each item to `visit`, from first to last, and stops if that fails.
pub fn CellList.each<Item: Plain, E>(self, edit heap: CellHeap<Item>, visit: fn(Item) fails E)
    fails E {
  claim if (old heap).is_sound_with(@top()) { heap.is_undisturbed(old heap) }

  heap.start_call(@root)
  var link = @root.link
  while link != no_cell {
    cell = heap.visit(link)
    heap.prefetch(cell.cell_to_prefetch())
    visit(heap.contents_of(link).item)
    link = cell.children[1]
  }
}
