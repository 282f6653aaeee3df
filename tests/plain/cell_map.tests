// Immutable maps whose keys are Ints.
//
// A map is a digital search tree. Each cell has one entry, and the bits of a key's hash say which
// side to take at each level. That needs no rebalancing, and since no two keys have the same hash,
// no choice of keys can make a search visit more than 65 cells.

import ./heap { CellHeap, Full, Root, Side, no_cell }
import ./route { Route, side_of_bit }

// This is 2^64 over the golden ratio, which spreads runs of keys evenly. It has to be odd, or two
// keys could have the same hash.
const hash_factor: u64 = 0x9e37_79b9_7f4a_7c15

// A handle on a map, which has to be released. A change moves this handle to a new version, and
// other handles keep theirs.
pub unique type CellMap<Item: Plain> { internal root: Root, pub readonly size: Size } must finish

// Makes an empty map, which takes no cell.
pub fn CellMap.new(edit heap: CellHeap<Item>) -> CellMap<Item> {
  CellMap { root: heap.start_structure(), size: 0 }
}

// Returns a second handle on the same cells, in one step.
pub fn CellMap.share(self, edit heap: CellHeap<Item>) -> CellMap<Item> {
  CellMap { root: heap.share_root(@root), size: @size }
}

// Gives the map up, in one step.
pub fn CellMap.release(take self, edit heap: CellHeap<Item>) {
  CellMap { root, .. } = take self
  heap.release_root(root)
}

pub fn CellMap.get(self, edit heap: CellHeap<Item>, key: Int) -> Item? {
  heap.start_call(@root)
  var route = Route.new(@root)
  search(edit heap, edit route, key)
}

// Adds an entry, or replaces the item of a key that's already there.
pub fn CellMap.put(edit self, edit heap: CellHeap<Item>, key: Int, item: Item) fails Full {
  heap.start_call(@root)
  var route = Route.new(@root)
  if search(edit heap, edit route, key) is none {
    route.prepare_change(edit heap, edit @root, new_cells: 1)
    entry = heap.allocate(item, [no_cell, no_cell], key)
    route.attach(edit heap, edit @root, entry)
    @size += 1
  } else {
    // The key's own cell will change, so the route has to pass it, on either side.
    route.pass(heap.visit(route.end), :left)
    route.prepare_change(edit heap, edit @root)
    heap.set_entry(route.parent, key, item)
  }
}

// Removes an entry and returns its item. It needs cells only if the map shares some.
pub fn CellMap.remove(edit self, edit heap: CellHeap<Item>, key: Int) -> Item? fails Full {
  heap.start_call(@root)
  var route = Route.new(@root)
  item = try search(edit heap, edit route, key)

  // Any leaf beneath the entry can take its place, since their hashes start alike.
  var leaf = heap.visit(route.end)
  while leaf.children != [no_cell, no_cell] {
    route.pass(leaf, if leaf.children[0] != no_cell { :left } else { :right })
    leaf = heap.visit(route.end)
  }

  route.prepare_change(edit heap, edit @root)
  heap.release(route.end)
  route.attach(edit heap, edit @root, no_cell)
  if leaf.key != key {
    // The entry's cell may have been copied, so find it again.
    route = Route.new(@root)
    _ = search(edit heap, edit route, key)
    heap.set_entry(route.end, leaf.key, leaf.item)
  }

  @size -= 1
  item
}

// Passes each key and item to `visit`, in no particular order, and stops if that fails.
pub fn CellMap.each<Item: Plain, E>(self, edit heap: CellHeap<Item>, visit: fn(Int, Item) fails E)
    fails E {
  heap.walk(@root, visit)
}

// Takes a new route to the key's cell and returns its item, or else to the vacant place for it.
fn search<Item: Plain>(edit heap: CellHeap<Item>, edit route: Route, key: Int) -> Item? {
  var hash = u64.wrap(key) *% hash_factor
  while route.end != no_cell {
    cell = heap.visit(route.end)
    if cell.key == key { return cell.item }
    route.pass(cell, side_of_bit(hash, 63))
    hash = hash <<% 1
  }

  none
}
