// A program that makes any calls in any order. Only proved.stet uses it.
//
// Each call's claims suppose that the heap is sound, and that its ledger has the caller's handle.
// This shows that both are always so, and that the ledger and the cache have no other handles. An
// ask's claims also suppose that the heap still has the cursor's cells, which is always so too.

import ./bookmark { bookmark_stays }
import ./cell_array { ArrayCursor, CellArray }
import ./cell_list { CellList, ListCursor }
import ./cell_map { CellMap, MapCursor }
import ./cell_tree { CellTree, TreeCursor, tree_cursor_stays }
import ./heap {
  Capacity, CellHeap, Full, Link, Side, free_or_reachable, is_among, no_cell,
  nothing_held_is_nothing_reachable, spared,
}
import ./item_cache { Tenant, lane_count, no_tenant }
import ./ledger { added }

pub type Handle<Item: Plain> =
  | list(CellList<Item>)
  | array(CellArray<Item>)
  | map(CellMap<Item>)
  | tree(CellTree<Item>)
  | cursor(Cursor<Item>)

pub type Cursor<Item: Plain> =
  | list(ListCursor<Item>)
  | array(ArrayCursor<Item>)
  | map(MapCursor<Item>)
  | tree(TreeCursor<Item>)

pub type Program<Item: Plain> { pub readonly heap: CellHeap<Item>, handles: List<Handle<Item>> }
  claim @heap.is_sound() and @heap.cache.serves(no_tenant)
  claim every handle in @handles {
    0 <= handle.top() <= @heap.capacity() and @heap.cache.serves(handle.tenant())
  }
  claim every link in 1..@heap.handles().size {
    @heap.handles()[link] == @handles.count(handle => handle.top() == link)
  }
  claim every lane in 1..lane_count {
    @handles.count(handle => handle.tenant() % lane_count == lane)
      == Int(not @heap.cache.is_vacant(lane))
  }
  claim every handle in @handles { handle.is_in(@heap) }

pub fn Program.new(capacity: Capacity, blank: Item, id: u32) -> Program<Item> {
  Program { heap: CellHeap<Item>.new(capacity, blank, id), handles: [] }
}

pub type Start = list | array | map | tree | list_of | array_of | leaf

// Each call is the nearest that the handle's kind has.
pub type Call = read | walk | add | overwrite | remove

// A walk whose function fails leaves `each` by another way, which has to be proved too.
type Stopped {}

fn count_down(edit items_left: Int) fails Stopped {
  if items_left <= 0 { fail Stopped {} }
  items_left -= 1
}

pub fn Program.start(edit self, start: Start, items: [Item], item: Item) fails Full {
  spec before = @heap
  handle = Handle<Item>.new(edit @heap, start, items, item) catch full {
    proof cursors_stay(@handles, before, @heap, before.handles())
    fail full
  }

  proof cursors_stay(@handles, before, @heap, before.others(no_cell))
  @handles.push(take handle)
}

pub fn Program.share(edit self, at: Size) {
  require at < @handles.size

  proof is_held(self, at)
  spec before = @heap
  handle = @handles[at].share(edit @heap)
  proof cursors_stay(@handles, before, @heap, before.others(no_cell))
  @handles.push(take handle)
}

pub fn Program.open_cursor(edit self, at: Size) {
  require at < @handles.size

  proof is_held(self, at)
  spec before = @heap
  handle = @handles[at].open_cursor(edit @heap)
  proof cursors_stay(@handles, before, @heap, before.others(no_cell))
  @handles.push(take handle)
}

pub fn Program.release(edit self, at: Size) {
  require at < @handles.size

  proof is_held(self, at)
  spec (before, top) = (@heap, @handles[at].top())
  @handles.swap_remove(at).release(edit @heap)
  proof cursors_stay(@handles, before, @heap, before.others(top))
}

pub fn Program.call(edit self, at: Size, call: Call, key: Int, item: Item, side: Side) {
  require at < @handles.size

  proof is_held(self, at)
  var handle = @handles.swap_remove(at)
  spec (before, top) = (@heap, handle.top())
  handle.call(edit @heap, call, key, item, side) catch _ {}
  proof cursors_stay(@handles, before, @heap, before.others(top))
  @handles.push(take handle)
}

pub fn Program.join(edit self, left_at: Size, item: Item, right_at: Size) fails Full {
  require left_at < @handles.size, right_at < @handles.size - 1

  proof is_held(self, left_at)
  left = @handles.swap_remove(left_at)
  proof count_range(@handles, handle => handle.top() == @handles[right_at].top())
  right = @handles.swap_remove(right_at)
  spec tops = [Link(left.top()), Link(right.top())]
  spec others = added(@heap.others(tops[0]), tops[1], -1)
  prove every link in 1..others.size {
    others[link] == @handles.count(handle => handle.top() == link)
  }

  prove @heap.are_held(tops)
  left_tree = left.into_tree()
  right_tree = right.into_tree()
  prove every lane in 1..lane_count {
    @handles.count(handle => handle.tenant() % lane_count == lane)
      == Int(not @heap.cache.is_vacant(lane))
  }

  spec before = @heap
  tree = CellTree<Item>.node(edit @heap, take left_tree, item, take right_tree) catch full {
    proof cursors_stay(@handles, before, @heap, others)
    fail full
  }

  proof cursors_stay(@handles, before, @heap, others)
  prove @heap.others(tree.top()) == others
  @handles.push(:tree(take tree))
}

pub fn Program.prepend(edit self, path_at: Size, detour_at: Size) {
  require path_at < @handles.size, detour_at < @handles.size - 1

  proof is_held(self, path_at)
  var path = @handles.swap_remove(path_at)
  proof count_range(@handles, handle => handle.top() == @handles[detour_at].top())
  var detour = @handles.swap_remove(detour_at)
  spec (before, others) = (@heap, added(@heap.others(detour.top()), path.top(), -1))
  prove every link in 1..others.size {
    others[link] == @handles.count(handle => handle.top() == link)
  }

  prove @heap.are_held([Link(detour.top()), Link(path.top())])
  path.prepend(edit @heap, edit detour)
  proof cursors_stay(@handles, before, @heap, others)
  prove every lane in 1..lane_count {
    @handles.count(handle => handle.tenant() % lane_count == lane)
      == Int(not @heap.cache.is_vacant(lane))
  }

  @handles.push(take path)
  @handles.push(take detour)
}

pub fn Program.look_after_heap(edit self, count_limit: Int, max_steps: Int) {
  spec before = @heap
  _ = @heap.count_garbage()
  _ = @heap.count_garbage_up_to(count_limit)
  _ = @heap.tidy(max_steps)
  @heap.reset_steps()
  proof cursors_stay(@handles, before, @heap, before.handles())
}

// No cell is ever lost. All that no handle reaches can be freed, which is every cell if there's
// none.
pub fn Program.tidy_all(edit self) {
  claim @heap.free_cells() == @heap.capacity() - @heap.reachable_cells()
  claim if @handles.is_empty() { @heap.free_cells() == (old @heap).capacity() }

  _ = @heap.tidy(Int.max_value())
  proof cursors_stay(@handles, old @heap, @heap, (old @heap).handles())
  proof free_or_reachable(@heap)
  proof nothing_held_is_nothing_reachable(@heap)
}

proof fn is_held<Item: Plain>(program: Program<Item>, at: Int) {
  require 0 <= at < program.handles.size
  claim program.heap.is_sound_with(program.handles[at].top())
}

// A call that keeps all that the other handles reach keeps each cursor among them.
proof fn cursors_stay<Item: Plain>(
  handles: [Handle<Item>],
  before: CellHeap<Item>,
  after: CellHeap<Item>,
  counts: [Int],
) {
  require before.is_sound(), before.has_handles(counts), after.keeps_items(before, counts)
  require every handle in handles { 0 <= handle.top() < counts.size and handle.is_in(before) }
  require every link in 1..counts.size {
    counts[link] == handles.count(handle => handle.top() == link)
  }

  claim every handle in handles { handle.is_in(after) }

  prove every at in 0..handles.size { handles[at].is_in(after) } by {
    cursor_stays(handles[at], before, after, counts)
  }
}

proof fn cursor_stays<Item: Plain>(
  handle: Handle<Item>,
  before: CellHeap<Item>,
  after: CellHeap<Item>,
  counts: [Int],
) {
  require before.is_sound(), before.has_handles(counts), after.keeps_items(before, counts)
  require handle.is_in(before), is_among(counts, handle.top())
  claim handle.is_in(after)

  // An array's cursor and a map's stay for the same reason.
  match handle {
    :cursor(:array(array)) => bookmark_stays(array.bookmark, before, after, counts)
    :cursor(:map(map)) => bookmark_stays(map.bookmark, before, after, counts)
    :cursor(:tree(tree)) => tree_cursor_stays(tree, before, after, counts)
    else => {}
  }
}

// Only a cursor relies on more than its top cell.
spec fn Handle.is_in(self, heap: CellHeap<Item>) -> Bool {
  opaque

  claim result or self is :cursor(_)

  :cursor(cursor) = self else return true
  cursor.is_in(heap)
}

spec fn Handle.top(self) -> Int {
  match self {
    :list(list) => list.top()
    :array(array) => array.top()
    :map(map) => map.top()
    :tree(tree) => tree.top()
    :cursor(cursor) => cursor.top()
  }
}

spec fn Handle.tenant(self) -> Tenant {
  match self {
    :array(array) => array.tenant
    :map(map) => map.tenant
    :list(_) | :tree(_) | :cursor(_) => no_tenant
  }
}

// Whether a handle has gone from one top and tenant to another, and the other handles are still
// counted.
spec fn has_moved<Item: Plain>(
  before: CellHeap<Item>,
  after: CellHeap<Item>,
  from: Int,
  to: Int,
  was: Tenant,
  tenant: Tenant,
) -> Bool {
  after.is_sound_with(to)
    and after.others(to) == before.others(from)
    and after.keeps_items(before, before.others(from))
    and after.cache.serves(tenant)
    and after.cache.spares_others(before.cache, tenant)
    and (tenant == was or before.cache.can_move(was, tenant))
}

fn Handle.new(edit heap: CellHeap<Item>, start: Start, items: [Item], item: Item) -> Handle<Item>
    fails Full {
  spec is_ready = (old heap).is_sound() and (old heap.cache).serves(no_tenant)
  claim if is_ready and succeeds {
    has_moved(old heap, heap, no_cell, result.top(), no_tenant, result.tenant())
  }

  claim if succeeds { result.is_in(heap) }
  claim if fails { heap.has_taken_nothing(old heap) }

  match start {
    :list => :list(CellList<Item>.new(edit heap))
    :array => :array(CellArray<Item>.new(edit heap))
    :map => :map(CellMap<Item>.new(edit heap))
    :tree => :tree(CellTree<Item>.new(edit heap))
    :list_of => :list(CellList<Item>.of(edit heap, items))
    :array_of => :array(CellArray<Item>.of(edit heap, items))
    :leaf => :tree(CellTree<Item>.leaf(edit heap, item))
  }
}

fn Handle.share(self, edit heap: CellHeap<Item>) -> Handle<Item> {
  claim result.top() == @top()
    and result.tenant() == no_tenant
    and identical(heap.cache, old heap.cache)
  claim if (old heap).is_sound_with(@top()) { heap.has_moved_hold(old heap, no_cell, @top()) }
  claim if @is_in(old heap) { result.is_in(heap) }

  match self {
    :list(list) => :list(list.share(edit heap))
    :array(array) => :array(array.share(edit heap))
    :map(map) => :map(map.share(edit heap))
    :tree(tree) => :tree(tree.share(edit heap))
    :cursor(cursor) => :cursor(cursor.share(edit heap))
  }
}

fn Handle.open_cursor(self, edit heap: CellHeap<Item>) -> Handle<Item> {
  claim result.top() == @top()
    and result.tenant() == no_tenant
    and identical(heap.cache, old heap.cache)
  claim if (old heap).is_sound_with(@top()) { heap.has_moved_hold(old heap, no_cell, @top()) }
  claim if (old heap).is_sound_with(@top()) and @is_in(old heap) { result.is_in(heap) }

  match self {
    :list(list) => :cursor(:list(list.cursor(edit heap)))
    :array(array) => :cursor(:array(array.cursor(edit heap)))
    :map(map) => :cursor(:map(map.cursor(edit heap)))
    :tree(tree) => :cursor(:tree(tree.cursor(edit heap)))
    :cursor(_) => @share(edit heap)
  }
}

fn Handle.release(take self, edit heap: CellHeap<Item>) {
  claim if (old heap).is_sound_with(@top()) { heap.has_moved_hold(old heap, @top(), no_cell) }
  claim if (old heap.cache).serves(@tenant()) { heap.cache.has_evicted(old heap.cache, @tenant()) }

  match take self {
    :list(list) => list.release(edit heap)
    :array(array) => array.release(edit heap)
    :map(map) => map.release(edit heap)
    :tree(tree) => tree.release(edit heap)
    :cursor(cursor) => cursor.release(edit heap)
  }
}

fn Handle.call(edit self, edit heap: CellHeap<Item>, call: Call, key: Int, item: Item, side: Side)
    fails Full | Stopped {
  spec top = (old self).top()
  spec tenant = (old self).tenant()
  claim if (old heap).is_sound_with(top) and (old heap.cache).serves(tenant) {
    has_moved(old heap, heap, top, @top(), tenant, @tenant())
  }

  claim if (old heap).is_sound_with(top) and (old self).is_in(old heap) { @is_in(heap) }

  var items_left = key
  match edit self {
    :list(list) => match call {
      :read => _ = list.first(edit heap)
      :walk => list.each(edit heap, _ => count_down(edit items_left))
      :add | :overwrite => list.push_front(edit heap, item)
      :remove => _ = list.pop_front(edit heap)
    }
    :array(array) => match call {
      :read => _ = array.get(edit heap, key)
      :walk => array.each(edit heap, _ => count_down(edit items_left))
      :add => array.push(edit heap, item)
      :overwrite => array.set(edit heap, key, item)
      :remove => _ = array.pop(edit heap)
    }
    :map(map) => match call {
      :read => _ = map.get(edit heap, key)
      :walk => map.each(edit heap, (_, _) => count_down(edit items_left))
      :add | :overwrite => map.put(edit heap, key, item)
      :remove => _ = map.remove(edit heap, key)
    }
    :tree(tree) => match call {
      :read => _ = tree.item(edit heap)
      :walk => tree.each(edit heap, _ => count_down(edit items_left))
      :add | :overwrite | :remove => tree.descend(edit heap, side)
    }
    :cursor(cursor) => cursor.ask(edit heap)
  }
}

fn Handle.prepend(edit self, edit heap: CellHeap<Item>, edit detour: Handle<Item>) {
  spec tops = [Link((old detour).top()), Link((old self).top())]
  spec others = added((old heap).others(tops[0]), tops[1], -1)
  spec is_ready = (old heap).is_sound() and (old heap).are_held(tops)
  claim if is_ready {
    heap.is_sound_with(@top())
      and heap.is_held(detour.top())
      and added(heap.others(detour.top()), @top(), -1) == others
      and heap.keeps_items(old heap, others)
  }

  claim identical(heap.cache, old heap.cache) and @is_in(heap) and detour.is_in(heap)
  claim (old self) is :list(_)
    and (old detour) is :list(_)
    and self is :list(_)
    and detour is :list(_)

  if edit self is :list(list) and edit detour is :list(front) {
    list.prepend(edit heap, edit front) catch _ {
      proof if is_ready { spared(old heap, heap, others, no_cell) }
    }
  } else {
    panic("only a list can go in front of a list")
  }
}

fn Handle.into_tree(take self) -> CellTree<Item> {
  claim result.top() == @top() and @tenant() == no_tenant

  match take self {
    :tree(tree) => tree
    :list(_) | :array(_) | :map(_) | :cursor(_) => panic("only trees can be joined")
  }
}

spec fn Cursor.top(self) -> Int {
  match self {
    :list(list) => list.top()
    :array(array) => array.top()
    :map(map) => map.top()
    :tree(tree) => tree.top()
  }
}

spec fn Cursor.is_in(self, heap: CellHeap<Item>) -> Bool {
  match self {
    :list(_) => true
    :array(array) => array.is_in(heap)
    :map(map) => map.is_in(heap)
    :tree(tree) => tree.is_in(heap)
  }
}

// A cursor takes no place in the cache, and changes nothing there.
fn Cursor.share(self, edit heap: CellHeap<Item>) -> Cursor<Item> {
  claim result.top() == @top() and identical(heap.cache, old heap.cache)
  claim if (old heap).is_sound_with(@top()) { heap.has_moved_hold(old heap, no_cell, @top()) }
  claim if @is_in(old heap) { result.is_in(heap) }

  match self {
    :list(list) => :list(list.share(edit heap))
    :array(array) => :array(array.share(edit heap))
    :map(map) => :map(map.share(edit heap))
    :tree(tree) => :tree(tree.share(edit heap))
  }
}

fn Cursor.release(take self, edit heap: CellHeap<Item>) {
  claim identical(heap.cache, old heap.cache)
  claim if (old heap).is_sound_with(@top()) { heap.has_moved_hold(old heap, @top(), no_cell) }

  match take self {
    :list(list) => list.release(edit heap)
    :array(array) => array.release(edit heap)
    :map(map) => map.release(edit heap)
    :tree(tree) => tree.release(edit heap)
  }
}

fn Cursor.ask(edit self, edit heap: CellHeap<Item>) fails Full {
  claim identical(heap.cache, old heap.cache)
  claim if (old heap).is_sound_with((old self).top()) {
    heap.has_moved_hold(old heap, (old self).top(), @top())
  }

  claim if (old heap).is_sound_with((old self).top()) and (old self).is_in(old heap) {
    @is_in(heap)
  }

  match edit self {
    :list(list) => _ = list.next(edit heap)
    :array(array) => _ = array.next(edit heap)
    :map(map) => _ = map.next(edit heap)
    :tree(tree) => _ = tree.next(edit heap)
  }
}
