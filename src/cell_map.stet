// Immutable maps whose keys are Ints.
//
// A map is a digital search tree. Each cell has one entry, and the bits of a key's hash say which
// side to take at each level. That needs no rebalancing, and since no two keys have the same hash,
// no choice of keys can make a search visit more than 65 cells.

part map_cursor

import ./answer { MapAnswer }
import ./bookmark { Bookmark }
import ./heap { CellHeap, Full, Link, Payload, Rest, Root, children_are_in_use, no_cell }
import ./item_cache { Tenant, no_tenant }
import ./ledger { parents_are_counted }
import ./route { Route, ends_are_in_use, max_levels }

// This is 2^64 over the golden ratio, which spreads runs of keys evenly. It has to be odd, or two
// keys could have the same hash.
const hash_factor: u64 = 0x9e37_79b9_7f4a_7c15

// A cell keeps only its key's hash, which this turns back into the key.
const inverse_factor: u64 = 0xf1de_83e1_9937_733d

expect hash_factor *% inverse_factor == 1

// A handle on a map, which has to be released. A change moves this handle to a new version, and
// other handles keep theirs.
pub unique type CellMap<Item: Plain> {
  internal root: Root,
  pub readonly size: Size,
  internal tenant: Tenant = no_tenant,
} must finish

// The cell that this handle holds.
pub spec fn CellMap.top(self) -> Int { @root.link }

// The most cells on any way down from its top.
pub spec fn CellMap.levels(self, heap: CellHeap<Item>) -> Int { heap.ledger.height(@top()) }

// Makes an empty map, which takes no cell.
pub fn CellMap.new(edit heap: CellHeap<Item>) -> CellMap<Item> {
  claim result.top() == no_cell and result.size == 0 and result.tenant == no_tenant
  claim if (old heap).is_sound() { heap.has_moved_hold(old heap, no_cell, no_cell) }

  CellMap { root: heap.start_structure(), size: 0 }
}

// Returns a second handle on the same cells, in one step.
pub fn CellMap.share(self, edit heap: CellHeap<Item>) -> CellMap<Item> {
  claim heap.steps().last <= 1
  claim result.top() == @top() and result.size == @size and result.tenant == no_tenant
  claim if (old heap).is_sound_with(@top()) { heap.has_moved_hold(old heap, no_cell, @top()) }

  CellMap { root: heap.share_root(@root), size: @size }
}

// Gives the map up, in one step.
pub fn CellMap.release(take self, edit heap: CellHeap<Item>) {
  claim if (old heap.cache).serves(@tenant) { heap.cache.has_evicted(old heap.cache, @tenant) }
  claim heap.steps().last <= 1
  claim if (old heap).is_sound_with(@top()) { heap.has_moved_hold(old heap, @top(), no_cell) }

  CellMap { root, tenant, .. } = take self
  heap.release_root(root)
  heap.cache.evict(tenant)
}

pub fn CellMap.get(self, edit heap: CellHeap<Item>, key: Int) -> Item? {
  claim if @size == 0 {
    identical(heap.cache, old heap.cache)
  } else {
    heap.cache.has_read(old heap.cache, @tenant, key, result)
  }

  claim if (old heap).is_sound_with(@top()) { heap.steps().last <= max(@levels(old heap), 1) }
  claim if (old heap).is_sound_with(@top()) { heap.is_undisturbed(old heap) }

  heap.start_call(@root)
  if @size == 0 { return none }
  cached = heap.cache.get(@tenant, key)
  if not @is_all_cached(heap) and cached is none { return @read_cell(edit heap, key) }
  heap.count_cache_hit()
  cached
}

// Adds an entry, or replaces the item of a key that's already there.
pub fn CellMap.put(edit self, edit heap: CellHeap<Item>, key: Int, item: Item) fails Full {
  spec is_ready = (old heap).is_sound_with((old self).top())
  spec levels = (old self).levels(old heap)
  claim if is_ready { heap.has_moved_hold(old heap, (old self).top(), @top()) }
  claim if is_ready { heap.steps().last <= 14 * levels + 14 }
  claim if is_ready and fails full { full.needed <= levels + 1 }
  claim if fails full {
    identical(self, old self) and heap.has_refused(old heap, full)
  }

  claim if succeeds {
    heap.cache.has_written(old heap.cache, old @tenant, @tenant, key, item)
  }

  heap.start_call(@root)
  heap.note_exact_levels()
  hash = hash_of(key)
  heap.prefetch_search(hash, @size)
  var route = Route.past_key(@root, hash)
  route.prepare_change(edit heap, edit @root)
  if route.has_arrived() {
    route.set_item(edit heap, proof_only(@root), item)
  } else {
    route.insert(edit heap, edit @root, Payload<Item>.of_entry(hash, item))
    @size += 1
  }

  heap.cache.write(edit @tenant, key, item)
}

// Removes an entry and returns its item. It needs cells only if the map shares some.
pub fn CellMap.remove(edit self, edit heap: CellHeap<Item>, key: Int) -> Item? fails Full {
  spec is_ready = (old heap).is_sound_with((old self).top())
  spec levels = (old self).levels(old heap)
  claim if is_ready { heap.has_moved_hold(old heap, (old self).top(), @top()) }
  claim if is_ready { heap.steps().last <= 14 * levels + 14 }
  claim if is_ready and fails full { full.needed <= levels + 1 }
  claim if fails full {
    identical(self, old self) and heap.has_refused(old heap, full)
  }

  claim if succeeds { @size == old @size - Int(result is not none) }
  claim @tenant == old @tenant
  claim if @size == old @size { identical(heap.cache, old heap.cache) }
  claim if @size < old @size { heap.cache.has_removed(old heap.cache, @tenant, key) }

  heap.start_call(@root)
  if @size == 0 { return none }
  if @is_all_cached(heap) and heap.cache.get(@tenant, key) is none {
    heap.count_cache_hit()
    return none
  }

  hash = hash_of(key)
  heap.prefetch_search(hash, @size)
  item = try take_out(edit heap, edit @root, hash)
  heap.cache.remove(@tenant, key)
  @size -= 1
  item
}

// Passes each key and item to `visit`, in no particular order, and stops if that fails.
pub fn CellMap.each<Item: Plain, E>(self, edit heap: CellHeap<Item>, visit: fn(Int, Item) fails E)
    fails E {
  claim identical(heap.cache, old heap.cache)
  claim if (old heap).is_sound_with(@top()) { heap.is_undisturbed(old heap) }

  // The heap's own walk would overwrite the hashes.
  heap.start_call(@root)
  var ancestors = [no_cell; max_levels], depth = 0, link = @root.link
  spec (is_ready, levels) = ((old heap).is_sound_with(@top()), @levels(heap))
  spec var passed = 0
  proof parents_are_counted(heap.ledger.holds, link)
  while link != no_cell or depth > 0 {
    invariant heap.spent() == 2 * passed + depth
    invariant if is_ready {
      heap.is_in_use(link) and depth + heap.ledger.height(link) <= levels
    }

    invariant if is_ready {
      every at, each in ancestors[..depth] {
        heap.is_in_use(each) and each != no_cell and at + heap.ledger.height(each) <= levels
      }
    }

    if link != no_cell {
      proof children_are_in_use(heap, link)
      ancestors[depth] = link
      depth += 1
      link = heap.visit(link).children[0]
    } else {
      depth -= 1
      entry = ancestors[depth]
      proof children_are_in_use(heap, entry)
      link = heap.visit(entry).children[1]
      spec passed += 1

      // This is the only place where a walk can be stopped.
      prove if is_ready { heap.spent() <= 2 * passed + levels }
      visit(key_of(heap.payload_of(entry).hash()), heap.contents_of(entry).item)
    }
  }

  // A whole walk pays nothing for its levels.
  prove heap.spent() == 2 * passed
}

fn CellMap.is_all_cached(self, heap: CellHeap<Item>) -> Bool {
  heap.cache.size_of(@tenant) == @size
}

// Reads an item from its cell, and caches it.
fn CellMap.read_cell(self, edit heap: CellHeap<Item>, key: Int) -> Item? {
  heap.note_exact_levels()
  hash = hash_of(key)
  heap.prefetch_search(hash, @size)
  item = heap.contents_of(try search(edit heap, @root, hash)).item
  heap.cache.offer(@tenant, key, item)
  item
}

fn hash_of(key: Int) -> u64 { u64.wrap(key) *% hash_factor }

fn key_of(hash: u64) -> Int { Int.wrap(hash *% inverse_factor) }

// Takes a key's entry out of the cells, and returns its item.
inline fn take_out<Item: Plain>(edit heap: CellHeap<Item>, edit root: Root, hash: u64) -> Item?
    fails Full {
  spec is_ready = (old heap).is_sound_with(old root.link)
  claim if is_ready { heap.has_moved_hold(old heap, old root.link, root.link) }
  claim if is_ready {
    heap.spent() <= (old heap).spent() + 14 * (old heap).ledger.height(old root.link) + 14
  }

  claim if is_ready and fails full { full.needed <= (old heap).ledger.height(old root.link) + 1 }

  claim if fails full { root == old root and heap.has_refused(old heap, full) }

  heap.note_exact_levels()
  var route = Route.at_top(root)
  proof ends_are_in_use(route, heap, root.link)
  entry = try route.extend_to_key(edit heap, root, hash)
  item = heap.contents_of(entry).item

  // Any leaf beneath the entry can take its place, since their hashes start alike.
  leaf = route.extend_to_leaf(edit heap, proof_only(root), entry)
  leaf_payload = heap.payload_of(leaf)
  route.prepare_change(edit heap, edit root)
  route.cut_off_end(edit heap, edit root)

  // Stating this halfway keeps the proof short.
  prove if is_ready { heap.has_moved_hold(old heap, old root.link, root.link) }
  if leaf != entry { overwrite(edit heap, root, hash, leaf_payload) }
  item
}

// Puts another entry in a key's cell. A change may just have copied that, so it's found again.
inline fn overwrite<Item: Plain>(
  edit heap: CellHeap<Item>,
  root: Root,
  hash: u64,
  payload: Payload<Item>,
) {
  spec is_ready = (old heap).is_sound_with(root.link)
  claim if is_ready { heap.has_moved_hold(old heap, root.link, root.link) }
  claim if is_ready {
    heap.spent() <= (old heap).spent() + (old heap).ledger.levels_of(root.link) + 1
  }

  var route = Route.past_key(root, hash)
  route.pass_unshared(edit heap, proof_only(root))
  if not route.has_arrived() { panic("the entry should still be there, and unshared") }
  route.set_payload(edit heap, proof_only(root), payload)
}

// Finds a key's cell.
inline fn search<Item: Plain>(edit heap: CellHeap<Item>, root: Root, hash: u64) -> Link? {
  spec is_ready = (old heap).is_sound_with(root.link)
  spec limit = (old heap).spent() + (old heap).ledger.levels_of(root.link)
  claim if is_ready { heap.spent() <= limit }

  var sides = hash, link = root.link
  while link != no_cell {
    invariant if is_ready {
      heap.is_in_use(link) and heap.spent() + heap.ledger.levels_of(link) <= limit
    }

    proof children_are_in_use(heap, link)
    cell = heap.visit(link)
    if heap.has_hash(link, hash) { return link }
    link = cell.children[sides >> 63]
    sides = sides <<% 1
  }

  none
}
