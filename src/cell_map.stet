// Immutable maps whose keys are Ints.
//
// A map is a digital search tree. Each cell has one entry, and the bits of a key's hash say which
// side to take at each level. That needs no rebalancing, and since no two keys have the same hash,
// no choice of keys can make a search visit more than 65 cells.

import ./heap { Cell, CellHeap, Full, Link, Root, no_cell }
import ./route { Route }

// This is 2^64 over the golden ratio, which spreads runs of keys evenly. It has to be odd, or two
// keys could have the same hash.
const hash_factor: u64 = 0x9e37_79b9_7f4a_7c15

// A handle on a map, which has to be released. A change moves this handle to a new version, and
// other handles keep theirs.
pub unique type CellMap<Item: Plain> { internal root: Root, pub readonly size: Size } must finish

// Makes an empty map, which takes no cell.
pub fn CellMap.new(edit heap: CellHeap<Item>) -> CellMap<Item> {
  CellMap { root: heap.start_structure(), size: 0 }
}

// Returns a second handle on the same cells, in one step.
pub fn CellMap.share(self, edit heap: CellHeap<Item>) -> CellMap<Item> {
  tested claim heap.steps().last <= 1

  CellMap { root: heap.share_root(@root), size: @size }
}

// Gives the map up, in one step.
pub fn CellMap.release(take self, edit heap: CellHeap<Item>) {
  tested claim heap.steps().last <= 1

  CellMap { root, .. } = take self
  heap.release_root(root)
}

pub fn CellMap.get(self, edit heap: CellHeap<Item>, key: Int) -> Item? {
  heap.start_call(@root)
  (try search(edit heap, @root, key, (_, _) => {})).item
}

// Adds an entry, or replaces the item of a key that's already there.
pub fn CellMap.put(edit self, edit heap: CellHeap<Item>, key: Int, item: Item) fails Full {
  heap.start_call(@root)
  var route = Route.past_key(@root, hash_of(key), key)
  route.prepare_change(edit heap, edit @root)
  if route.has_arrived() {
    heap.set_entry(route.parent, key, item)
  } else {
    route.attach(edit heap, edit @root, heap.allocate(item, [no_cell, no_cell], key))
    @size += 1
  }
}

// Removes an entry and returns its item. It needs cells only if the map shares some.
pub fn CellMap.remove(edit self, edit heap: CellHeap<Item>, key: Int) -> Item? fails Full {
  heap.start_call(@root)
  var route = Route.past(@root, sides: 0, cells: 0)
  entry = try search(edit heap, @root, key, (cell, side) => route.extend(cell, side))

  // Any leaf beneath the entry can take its place, since their hashes start alike.
  var leaf = heap.visit(entry.link)
  while leaf.children != [no_cell, no_cell] {
    side = Int(leaf.children[0] == no_cell)
    route.extend(leaf, side)
    leaf = heap.visit(leaf.children[side])
  }

  route.prepare_change(edit heap, edit @root)
  heap.release(route.end)
  route.attach(edit heap, edit @root, no_cell)
  if leaf.key != key {
    // The entry's cell may have been copied, so find it again.
    moved = search(edit heap, @root, key, (_, _) => {}) else panic("the entry is still there")
    heap.set_entry(moved.link, leaf.key, leaf.item)
  }

  @size -= 1
  entry.item
}

// Passes each key and item to `visit`, in no particular order, and stops if that fails.
pub fn CellMap.each<Item: Plain, E>(self, edit heap: CellHeap<Item>, visit: fn(Int, Item) fails E)
    fails E {
  heap.walk(@root, visit)
}

fn hash_of(key: Int) -> u64 { u64.wrap(key) *% hash_factor }

type Entry<Item: Plain> { link: Link, item: Item }

// Finds a key's cell, and tells `pass` of each link that it follows, as a cell and a side.
inline fn search<Item: Plain>(
  edit heap: CellHeap<Item>,
  root: Root,
  key: Int,
  pass: fn(Cell<Item>, Int),
) -> Entry<Item>? {
  var sides = hash_of(key), link = root.link
  while link != no_cell {
    cell = heap.visit(link)
    if cell.key == key { return Entry { link, item: cell.item } }
    side = Int(sides >> 63)
    link = cell.children[side]
    if link != no_cell { pass(cell, side) }
    sides = sides <<% 1
  }

  none
}
