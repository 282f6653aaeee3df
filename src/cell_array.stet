// Immutable arrays, which can grow and shrink at the end.
//
// An array is a search tree whose keys are its indexes, and whose shape is its size in binary. Down
// the right edge there's a cell for each 1 bit, and the cell for 2^k has a full tree of 2^k - 1
// cells on its left. So it never needs rebalancing. These are the arrays of six, seven and eight
// items:
//
//        3              3                 7
//      /   \          /   \              /
//     1     5        1     5            3
//    / \   /        / \   / \         /   \
//   0   2 4        0   2 4   6       1     5
//                                   / \   / \
//                                  0   2 4   6

part array_cursor

import ./answer { Answer }
import ./bookmark { Bookmark }
import ./heap { CellHeap, Full, Link, Payload, Rest, Root, fewer_are_spared, no_cell }
import ./item_cache { Tenant, no_tenant }
import ./route { Route, all_right }

// A handle on an array, which has to be released. A change moves this handle to a new version, and
// other handles keep theirs.
pub unique type CellArray<Item: Plain> {
  internal root: Root,
  pub readonly size: Size,
  internal tenant: Tenant = no_tenant,
} must finish

// The cell that this handle holds.
pub spec fn CellArray.top(self) -> Int { @root.link }

// How many levels its tree has.
pub spec fn CellArray.levels(self) -> Int { u64(@size).bit_width() }

// Makes an empty array, which takes no cell.
pub fn CellArray.new(edit heap: CellHeap<Item>) -> CellArray<Item> {
  claim result.top() == no_cell and result.size == 0 and result.tenant == no_tenant
  claim if (old heap).is_sound() { heap.has_moved_hold(old heap, no_cell, no_cell) }

  CellArray { root: heap.start_structure(), size: 0 }
}

pub fn CellArray.of(edit heap: CellHeap<Item>, items: [Item]) -> CellArray<Item> fails Full {
  claim heap.steps().last <= 6 * items.size
  claim if fails full {
    full.needed == items.size and heap.has_refused(old heap, full)
  }

  claim if succeeds and (old heap).is_sound() {
    heap.has_moved_hold(old heap, no_cell, result.top())
  }

  claim if succeeds {
    result.size == items.size and heap.cache.has_admitted(old heap.cache, result.tenant)
  }

  claim if succeeds and (old heap.cache).is_sound() {
    every index: Int {
      if heap.cache.copies_of(result.tenant).get(index) is some(item) {
        0 <= index < items.size and identical(item, items[index])
      }
    }
  }

  CellArray<Item>.filled_by(edit heap, items.size, index => items[index])
}

// Calls `item_at` for each index in order, or for none if the array won't fit.
pub fn CellArray.filled_by(
  edit heap: CellHeap<Item>,
  size: Size,
  item_at: fn(Int) -> Item,
) -> CellArray<Item> fails Full {
  claim heap.steps().last <= 6 * size
  claim if fails full { full.needed == size and heap.has_refused(old heap, full) }
  claim if succeeds and (old heap).is_sound() {
    heap.has_moved_hold(old heap, no_cell, result.top())
  }

  claim if succeeds {
    result.size == size and heap.cache.has_admitted(old heap.cache, result.tenant)
  }

  claim if succeeds and (old heap.cache).is_sound() {
    every index: Int {
      if heap.cache.copies_of(result.tenant).get(index) is some(item) {
        0 <= index < size and identical(item, item_at(index))
      }
    }
  }

  var root = heap.start_structure()
  heap.make_room(size)
  tenant = heap.cache.admit()
  root.link = build(edit heap, tenant, 0, size, item_at)
  CellArray { root, size, tenant }
}

// Returns a second handle on the same cells, in one step.
pub fn CellArray.share(self, edit heap: CellHeap<Item>) -> CellArray<Item> {
  claim heap.steps().last <= 1
  claim result.top() == @top() and result.size == @size and result.tenant == no_tenant
  claim if (old heap).is_sound_with(@top()) { heap.has_moved_hold(old heap, no_cell, @top()) }

  CellArray { root: heap.share_root(@root), size: @size }
}

// Gives the array up, in one step.
pub fn CellArray.release(take self, edit heap: CellHeap<Item>) {
  claim if (old heap.cache).serves(@tenant) { heap.cache.has_evicted(old heap.cache, @tenant) }
  claim heap.steps().last <= 1
  claim if (old heap).is_sound_with(@top()) { heap.has_moved_hold(old heap, @top(), no_cell) }

  CellArray { root, tenant, .. } = take self
  heap.release_root(root)
  heap.cache.evict(tenant)
}

// Returns none if the index is out of range.
pub fn CellArray.get(self, edit heap: CellHeap<Item>, index: Int) -> Item? {
  claim (result is none) == not 0 <= index < @size
  claim if result is none {
    identical(heap.cache, old heap.cache)
  } else {
    heap.cache.has_read(old heap.cache, @tenant, index, result)
  }

  claim heap.steps().last <= @levels()
  claim if (old heap).is_sound_with(@top()) { heap.is_undisturbed(old heap) }

  heap.start_call(@root)
  if not 0 <= index < @size { return none }
  item = heap.cache.get(@tenant, index) else return @read_cell(edit heap, index)
  heap.count_cache_hit()
  item
}

pub fn CellArray.set(edit self, edit heap: CellHeap<Item>, index: Int, item: Item) fails Full {
  require 0 <= index < @size

  spec is_ready = (old heap).is_sound_with((old self).top())
  spec levels = (old self).levels()
  claim if is_ready { heap.has_moved_hold(old heap, (old self).top(), @top()) }
  claim if is_ready { heap.steps().last <= 14 * levels + 14 }
  claim if is_ready and fails full { full.needed <= levels + 1 }
  claim if fails full {
    identical(self, old self) and heap.has_refused(old heap, full)
  }

  claim @size == old @size
  claim if succeeds {
    heap.cache.has_written(old heap.cache, old @tenant, @tenant, index, item)
  }

  heap.start_call(@root)
  (sides, cells) = way_to(index, @size)
  var route = Route.past(@root, sides, cells)
  route.prepare_change(edit heap, edit @root)
  route.set_item(edit heap, proof_only(@root), item)
  heap.cache.write(edit @tenant, index, item)
}

pub fn CellArray.push(edit self, edit heap: CellHeap<Item>, item: Item) fails Full {
  spec is_ready = (old heap).is_sound_with((old self).top())
  spec levels = (old self).levels()
  claim if is_ready { heap.has_moved_hold(old heap, (old self).top(), @top()) }
  claim if is_ready { heap.steps().last <= 14 * levels + 14 }
  claim if is_ready and fails full { full.needed <= levels + 1 }
  claim if fails full {
    identical(self, old self) and heap.has_refused(old heap, full)
  }

  claim @size == old @size + Int(succeeds)
  claim if succeeds {
    heap.cache.has_written(old heap.cache, old @tenant, @tenant, old @size, item)
  }

  heap.start_call(@root)
  prove u64(@size + 1).count_ones() <= @levels() + 1 by bits
  var route = route_to_last(@root, @size + 1)
  route.prepare_change(edit heap, edit @root, adds_cell: true)

  // Like a carry in binary, the new cell gathers up the rest of the right edge.
  route.insert(edit heap, edit @root, Payload<Item>.of_item(item))
  heap.cache.write(edit @tenant, @size, item)
  @size += 1
}

// Removes the last item and returns it. It needs cells only if the array shares some.
pub fn CellArray.pop(edit self, edit heap: CellHeap<Item>) -> Item? fails Full {
  spec is_ready = (old heap).is_sound_with((old self).top())
  spec levels = (old self).levels()
  claim if is_ready { heap.has_moved_hold(old heap, (old self).top(), @top()) }
  claim if is_ready { heap.steps().last <= 14 * levels + 14 }
  claim if is_ready and fails full { full.needed <= levels + 1 }
  claim if fails full {
    identical(self, old self) and heap.has_refused(old heap, full)
  }

  claim if succeeds {
    (result is none) == (old @size == 0) and @size == max(old @size - 1, 0)
  }

  claim @tenant == old @tenant
  claim if @size == old @size { identical(heap.cache, old heap.cache) }
  claim if @size < old @size { heap.cache.has_removed(old heap.cache, @tenant, @size) }

  heap.start_call(@root)
  if @size == 0 { return none }
  prove 1 <= u64(@size).count_ones() <= @levels() by bits
  var route = route_to_last(@root, @size)
  route.prepare_change(edit heap, edit @root)

  // The last item has nothing on its right.
  item = heap.contents_of(route.end).item
  route.replace_end_with_left(edit heap, edit @root)
  @size -= 1
  heap.cache.remove(@tenant, @size)
  item
}

// Passes each item to `visit`, from first to last, and stops if that fails.
pub fn CellArray.each<Item: Plain, E>(self, edit heap: CellHeap<Item>, visit: fn(Item) fails E)
    fails E {
  claim identical(heap.cache, old heap.cache)
  claim if (old heap).is_sound_with(@top()) { heap.is_only_walked(old heap) }

  heap.walk(@root, visit)
}

// Reads an item from its cell, and caches it.
fn CellArray.read_cell(self, edit heap: CellHeap<Item>, index: Int) -> Item {
  claim heap.spent() <= (old heap).spent() + @levels()

  var (sides, cells) = way_to(index, @size), link = @root.link
  for level in 1..cells {
    invariant heap.spent() == (old heap).spent() + level - 1

    link = heap.visit(link).children[sides >> 63]
    sides = sides <<% 1
  }

  item = heap.visit_item(link)
  heap.cache.offer(@tenant, index, item)
  item
}

// The sides that lead to an index, from the highest bit down, and how many cells are on that way,
// with its own. Since these come from the size alone, a search never has to compare keys.
fn way_to(index: Int, size: Size) -> (u64, Int) {
  require 0 <= index < size
  claim 1 <= result.1 <= u64(size).bit_width()

  // The highest bit in which they differ says which cell of the right edge the index is under.
  height = u64(index ^ size).bit_width()
  right_turns = (u64(size) >> height).count_ones()

  // Counted from 1, a place in a full tree is its way in binary, and then a 1 and some 0s.
  place = u64(index + 1)
  sides = ~(all_right >> right_turns) | ((place <<% (64 - height)) >> right_turns)
  prove place.trailing_zeros() < height by bits
  prove right_turns + height <= u64(size).bit_width() by bits
  (sides, right_turns + height - place.trailing_zeros())
}

// The route to the place of the last item in an array of `size` items.
fn route_to_last(root: Root, size: Size) -> Route {
  Route.past(root, all_right, u64(size).count_ones() - 1)
}

// Builds the tree for the indexes from `start` up to `end`.
// allow(deep-input): Each level has a size with fewer bits, and a heap's has at most 32.
fn build<Item: Plain>(
  edit heap: CellHeap<Item>,
  tenant: Tenant,
  start: Int,
  end: Int,
  item_at: fn(Int) -> Item,
) -> Link {
  require start <= end
  decreases end - start
  claim if (old heap.cache).serves(tenant) {
    heap.cache.serves(tenant)
      and heap.cache.spares_others(old heap.cache, tenant)
      and every index: Int {
        if heap.cache.copies_of(tenant).get(index) is some(item) {
          if start <= index < end {
            identical(item, item_at(index))
          } else {
            identical(some(item), (old heap.cache).copies_of(tenant).get(index))
          }
        }
      }
  }

  claim heap.spent() <= (old heap).spent() + 3 * (end - start)
  claim if (old heap).is_sound() { heap.has_moved_hold(old heap, no_cell, result) }

  if start == end { return no_cell }
  top = start + (1 << (u64(end - start).bit_width() - 1)) - 1
  left = build(edit heap, tenant, start, top, item_at)
  item = item_at(top)
  heap.cache.offer(tenant, top, item)
  spec with_left = heap
  right = build(edit heap, tenant, top + 1, end, item_at)
  proof if (old heap).is_sound() {
    fewer_are_spared(with_left, heap, with_left.others(no_cell), (old heap).others(no_cell))
  }

  heap.allocate(Payload<Item>.of_item(item), [left, right])
}
