// A fixed number of equal, reference-counted cells, which are freed lazily.
//
// A cell that loses its last holder joins the queue, and goes on holding its children. They're
// released only when it's taken off the queue, to be reused or tidied. Cells never form a cycle, so
// all garbage hangs beneath the queue, and an empty queue means that there's none.
//
// heap_rules.stet defines the words that the claims use. To read the code without its proofs, run
// `stet doc src/heap.stet --code`.

part garbage_count, ledger_notes, walk
part count_rules, heap_rules, kept_rules, list_rules, order_rules, sharing_rules

import ./hints { Hints }
import ./item_cache { ItemCache, lane_count, no_tenant }
import ./ledger { Ledger, Pair, Place, added, is_layered, no_children, parents_of, times_in }
import ./memory { resident_list }
import ./meter { Meter, Steps }
import ./reach

// A cell's number. Cell 0 is never handed out, so that 0 can mean "no cell".
internal type Link = u32

internal const no_cell: Link = 0

pub type Side = left | right

// Links have 32 bits.
pub type Capacity = Int where 0 <= it <= 0xffff_ffff

// The part of a cell that a search or a release reads. Items are kept apart, so that four of these
// fit in a line of the processor's cache, whatever the item is.
internal data Cell {
  // How many handles and cells point here. A queued cell still counts as holding its children.
  holders: u32 = 0,
  // In a map, this is the high half of the key's hash, and in a list or a tree it's a cell to
  // prefetch. In a cell that's free or queued, or that `walk` has passed, it's a stack's next link.
  word: u32 = 0,
  // A free cell has none, and keeps a cell to prefetch in the first.
  children: [Link; 2] = [no_cell, no_cell],
}

// The rest of a cell. In a map, `word` is the low half of the key's hash, and in a cell that a
// tree's cursor has borrowed, it's the cell to come back to.
internal data Contents<Item: Plain> { item: Item, word: u32 = 0 }

// What a structure's handle holds: its top cell, and which heap that's in.
internal data Root { heap_id: u32, link: Link }

// A stack that's linked through the cells' words, so it needs no memory of its own.
type Stack {
  top: Link = no_cell,
  size: u32 = 0,
  // Its cells, from the bottom up.
  links: ProofOnly<List<Int>> = proof_only([]),
}

fn Stack.push(edit self, edit cells: [Cell], link: Link) {
  cells[link].word = @top
  @top = link
  @size += 1
  @links = proof_only(@links + [Int(link)])
}

fn Stack.pop(edit self, cells: [Cell]) -> Link {
  require @size > 0

  link = @top
  @top = cells[link].word
  @size -= 1
  @links = proof_only(@links[..max(@links.size - 1, 0)])
  link
}

// How many cells ahead a list, a tree or the stack of free cells is prefetched.
const prefetch_distance = 8

// The last few cells that were added to a chain.
type Trail { links: [Link; prefetch_distance] = [no_cell; prefetch_distance], oldest: u64 = 0 }

// Returns the cell that was added `prefetch_distance` before this one.
inline fn Trail.add(edit self, link: Link) -> Link {
  earlier = replace(edit @links[@oldest], link)
  @oldest = (@oldest + 1) % prefetch_distance
  earlier
}

// A heap whose cells each hold one Item. It takes all of its memory when it's made.
pub unique type CellHeap<Item: Plain> {
  id: u32,
  cells: List<Cell>,
  contents: List<Contents<Item>>,
  internal cache: ItemCache<Item>,
  internal hints: Hints,
  free: Stack,
  // The newest cell leaves the queue first, since the processor is likeliest to have it cached.
  queue: Stack = Stack {},
  meter: Meter = Meter.new(),
  // The cells that lists and trees took last, and those that were freed last.
  chained: Trail = Trail {},
  freed: Trail = Trail {},
  internal ledger: ProofOnly<Ledger>,
}

// A call needed more cells than were available, where all garbage counts as available.
pub data Full { needed: Size, available: Size }

pub Full is Shown {
  fn text(self) -> Text {
    "the heap is full: {@needed.with_noun("cell")} needed, {@available.with_commas()} available"
  }
}

// Makes a heap of `capacity` cells. Each is filled with `blank`, which no call ever returns, so
// that the system has to provide the memory now and not in the middle of a run.
//
// Give heaps of the same Item different ids. Passing a structure the wrong heap is then a panic.
pub fn CellHeap.new(capacity: Capacity, blank: Item, id: u32) -> CellHeap<Item> {
  claim result.is_sound() and result.capacity() == capacity
  claim result.id == id
  claim result.has_no_handles()
  claim result.cache.serves(no_tenant)
    and every lane in 1..lane_count { result.cache.is_vacant(lane) }

  var cells = List.filled(capacity + 1, Cell {}), free = Stack {}
  for link in reverse 1..capacity + 1 {
    invariant free.is_linked(cells) and free.size == capacity + 1 - link
    invariant every at, each in free.links { each == capacity - at }
    invariant every cell in cells { cell.holders == 0 and cell.children == no_children }

    free.push(edit cells, Link(link))
  }

  prove every link in 1..=capacity { free.links[capacity - link] == link }
  proof ledger.starts_empty(capacity + 1)
  contents = resident_list(capacity + 1, Contents { item: blank })
  CellHeap {
    id,
    cells,
    contents,
    hints: Hints.new(capacity),
    cache: ItemCache<Item>.new(capacity, blank),
    free,
    ledger: proof_only(Ledger.new(capacity + 1)),
  }
}

pub fn CellHeap.capacity(self) -> Int { @cells.size - 1 }

// How many cells hold nothing. Garbage can be used too, but isn't counted here.
pub fn CellHeap.free_cells(self) -> Size { @free.size }

// How many dead top cells are waiting. It's 0 exactly when there's no garbage.
pub fn CellHeap.queued_cells(self) -> Size { @queue.size }

pub fn CellHeap.steps(self) -> Steps { @meter.steps() }

pub fn CellHeap.reset_steps(edit self) {
  claim identical(self, CellHeap { ..old self, meter: @meter })

  @meter = Meter.new()
}

// Offers spare time, in which garbage is taken apart. Returns how many cells were freed.
pub fn CellHeap.tidy(edit self, max_steps: Int) -> Size {
  claim @steps().last <= max(max_steps, 0)

  // It stops only when there's no garbage, or too little time for another cell.
  claim @queued_cells() == 0 or @steps().last + 3 > max_steps
  claim result == @free_cells() - (old self).free_cells() and @steps().last <= 3 * result
  claim identical(@cache, old @cache)
  claim if (old self).is_sound() { @is_only_tidied(old self) }

  @meter.start_call()
  free_before = @free.size
  while @queue.size > 0 and @meter.last + @steps_to_dequeue() <= max_steps {
    invariant @meter.last <= 3 * (@free.size - free_before)
    invariant if (old self).is_sound() { @is_only_tidied(old self) }

    @free_one()
  }

  @free.size - free_before
}

// Starts a call that makes a new structure, and returns its empty root.
internal fn CellHeap.start_structure(edit self) -> Root {
  @meter.start_call()
  Root { heap_id: @id, link: no_cell }
}

// Starts a call on a structure.
internal fn CellHeap.start_call(edit self, root: Root) {
  @check_owns(root)
  @meter.start_call()
}

internal fn CellHeap.check_owns(self, root: Root) {
  if root.heap_id != @id { panic("a structure was used with a heap that isn't its own") }
}

// This is the whole of each structure's `share`.
internal fn CellHeap.share_root(edit self, root: Root) -> Root {
  claim result == root
  claim if (old self).is_sound_with(root.link) { @has_moved_hold(old self, no_cell, root.link) }

  @start_call(root)
  @hold(root.link)
  proof if (old self).is_sound_with(root.link) {
    spared(old self, self, (old self).others(no_cell), no_cell)
  }

  root
}

// This is the whole of each structure's `release`.
internal fn CellHeap.release_root(edit self, root: Root) {
  claim if (old self).is_sound_with(root.link) { @has_moved_hold(old self, root.link, no_cell) }

  @start_call(root)
  @release(root.link)
  proof if (old self).is_sound_with(root.link) {
    spared(old self, self, (old self).others(root.link), no_cell)
  }
}

// Moves a handle's hold to another cell, which may hang beneath the one that it leaves.
internal fn CellHeap.move_root(edit self, edit root: Root, to: Link) {
  claim root.link == to
  spec is_ready = (old self).is_sound_with(old root.link) and (old self).is_in_use(to)
  claim if is_ready { @has_moved_hold(old self, old root.link, to) }

  @hold(to)
  @release(replace(edit root.link, to))
  proof if is_ready {
    spared(old self, self, (old self).others(old root.link), no_cell)
  }
}

// How many cells can be allocated without taking more garbage apart first.
internal fn CellHeap.spare_cells(self) -> Int { Int(@free.size) + @queue.size }

// This is part of the step that then visits the cell.
internal fn CellHeap.is_shared(self, link: Link) -> Bool { @cells[link].holders > 1 }

// Reads a cell.
internal fn CellHeap.visit(edit self, link: Link) -> Cell {
  @meter.count_step()
  @cells[link]
}

// Reads the rest of a cell that's being visited.
internal fn CellHeap.contents_of(self, link: Link) -> Contents<Item> { @contents[link] }

// The hash of the key in a map's cell that's being visited.
internal fn CellHeap.hash_of(self, link: Link) -> u64 {
  (u64(@cells[link].word) << 32) | @contents[link].word
}

// This reads the cell's contents only if the high half matches.
internal fn CellHeap.has_hash(self, link: Link, hash: u64) -> Bool {
  @cells[link].word == hash >> 32 and @contents[link].word == u32.wrap(hash)
}

// Visits a cell only for its item.
internal fn CellHeap.visit_item(edit self, link: Link) -> Item {
  @meter.count_step()
  @contents[link].item
}

// Counts the step of a call that the cache answered.
internal fn CellHeap.count_cache_hit(edit self) { @meter.count_step() }

// Overwrites a link. The caller gives up a hold on `child`, and gets any that the link had.
internal fn CellHeap.set_child(edit self, link: Link, side: Int, child: Link) {
  require link < @cells.size and @cells[link].holders == 1

  spec is_ready = (old self).can_set_child(link, side, child)
  claim if is_ready { @has_new_child(old self, link, side, child) }

  @meter.count_step()
  proof if is_ready { ledger.room_keeps_layers(@ledger, link, child) }
  @ledger = proof_only(@ledger.with_room_for(link, child))
  @cells[link].children[side] = child
  prove if is_ready { @is_balanced() and @can_hold(link, @cells[link].children) }
  @note_holds(link, proof_only(@children_of(link)))
}

internal fn CellHeap.set_item(edit self, link: Link, item: Item) {
  require link < @cells.size and @cells[link].holders == 1
  claim if (old self).is_sound() { @is_sound() and @only_writes(old self, link, link) }

  @meter.count_step()
  @contents[link].item = item
}

internal fn CellHeap.set_entry(edit self, link: Link, word: u32, contents: Contents<Item>) {
  require link < @cells.size and @cells[link].holders == 1
  claim if (old self).is_sound() { @is_sound() and @only_writes(old self, link, link) }

  @meter.count_step()
  @cells[link].word = word
  @contents[link] = contents
}

// Makes sure that the next `needed` calls of `allocate` will find cells. A change calls this before
// it touches anything, so a refused one has nothing to undo.
internal inline fn CellHeap.make_room(edit self, needed: Size) fails Full {
  claim fails == (@spare_cells() < needed)
  claim if fails { @queue.size == 0 }
  claim if needed <= 1 { identical(self, old self) }
  claim @spent() <= (old self).spent() + 3 * (@free.size - old @free.size)
  claim old @free.size <= @free.size <= max(old @free.size, needed)
  claim if fails full { full.needed == needed and @is_too_full(full) }
  claim if (old self).is_sound() { @is_only_tidied(old self) }
  claim if (old self).is_sound() { @ledger.levels == old @ledger.levels }

  while @spare_cells() < needed {
    // Each pass frees a cell, so there are at most `needed`, however much garbage there is.
    invariant @spent() <= (old self).spent() + 3 * (@free.size - old @free.size)
    invariant old @free.size <= @free.size <= max(old @free.size, needed)

    proof free_or_reachable(self)
    if @queue.size == 0 { fail Full { needed, available: @free.size } }
    @free_one()
  }
}

// Returns a cell with one holder, which takes over the caller's holds on `children`.
internal inline fn CellHeap.allocate(
  edit self,
  item: Item,
  children: [Link; 2],
  word: u32 = 0,
) -> Link {
  spec is_ready = (old self).is_sound() and (old self).are_held(children)
  claim if is_ready {
    @has_joined(old self, children, result) and result != no_cell
  }

  claim if is_ready {
    @keeps_cells_of(old self, result) and not (old self).is_in_use(result)
  }

  proof ledger.parents_are_counted(@ledger.holds, children[0])
  proof ledger.parents_are_counted(@ledger.holds, children[1])
  link = @allocate_entry(0, Contents { item, word }, children)
  @note_holds(link, proof_only(children))
  proof if is_ready {
    spared(old self, self, added((old self).others(children[0]), children[1], -1), link)
  }

  link
}

// The same, for a list or a tree. These are usually walked and freed in the opposite order to how
// they were built, so each cell notes one that was taken a little earlier, to be prefetched.
internal inline fn CellHeap.allocate_in_chain(edit self, item: Item, children: [Link; 2]) -> Link {
  spec is_ready = (old self).is_sound() and (old self).are_held(children)
  claim if is_ready {
    @has_joined(old self, children, result) and result != no_cell
  }

  link = @allocate(item, children)
  @cells[link].word = @chained.add(link)
  proof if is_ready {
    spared(old self, self, added((old self).others(children[0]), children[1], -1), link)
  }

  link
}

// The same, for a cell whose words matter.
internal inline fn CellHeap.allocate_entry(
  edit self,
  word: u32,
  contents: Contents<Item>,
  children: [Link; 2],
) -> Link {
  require @spare_cells() > 0

  spec is_ready = (old self).can_allocate(children)
  claim if is_ready { @is_balanced() and @keeps_cells_of(old self, result) }
  claim if is_ready {
    0 < result < @cells.size and (old @cells)[result].holders == 0
  }

  claim if is_ready { @ledger.handles == added(old @ledger.handles, result, 1) }
  claim if is_ready {
    @ledger.holds == (old @ledger.holds).with_item_at(result, no_children)
  }

  claim if is_ready {
    @ledger.levels == (old @ledger).with_new_cell(result, children).levels
  }

  claim if is_ready {
    @only_queues_from((old @ledger).with_place(result, :in_use).places)
  }

  claim if is_ready {
    every link in 0..@cells.size {
      link == result or @children_of(link) == (old self).children_of(link)
    }
  }

  claim @cells[result] == Cell { holders: 1, word, children }
  claim identical(@contents, (old @contents).with_item_at(result, contents))
  claim @spent() <= (old self).spent() + 3

  // Garbage goes first, so that it wears away even if no spare time is ever offered.
  link = if @queue.size > 0 {
    @dequeue()
  } else {
    @meter.count_step()
    @prefetch(@cells[@free.top].children[0])
    @free.pop(@cells)
  }

  @cells[link] = Cell { holders: 1, word, children }
  @contents[link] = contents
  proof ledger.parents_are_counted(@ledger.holds, link)
  @ledger = proof_only(@ledger.with_new_cell(link, children))
  link
}

// Adds a holder to a cell.
internal inline fn CellHeap.hold(edit self, link: Link) {
  spec is_ready = (old self).is_balanced() and (old self).is_in_use(link)
  claim @ledger == (old @ledger).with_handles(link, 1)
  claim if is_ready {
    @is_balanced() and @keeps_links_of(old self) and @keeps_cells_of(old self, no_cell)
  }

  // A branch here would often be mispredicted.
  is_cell = link != no_cell
  @meter.count_steps(Int(is_cell))
  @cells[link].holders += u32(Int(is_cell))
  @ledger = proof_only(@ledger.with_handles(link, 1))
}

// Takes a holder from a cell, and queues the cell if that was its last.
internal inline fn CellHeap.release(edit self, link: Link) {
  spec is_ready = (old self).is_balanced() and (old self).is_held(link)
  claim if is_ready {
    @is_balanced() and @only_queues_from(old @ledger.places) and @keeps_links_of(old self)
  }

  claim if is_ready {
    @keeps_cells_of(old self, no_cell) and @handles() == added((old self).handles(), link, -1)
  }

  claim @ledger.holds == old @ledger.holds and @ledger.levels == old @ledger.levels
  claim @spent() == (old self).spent() + Int(link != no_cell)

  if link == no_cell { return }
  @meter.count_step()
  @cells[link].holders -= 1
  @ledger = proof_only(@ledger.with_handles(link, -1))
  if @cells[link].holders == 0 {
    // It's likely to be the next cell that's reused, and then its children are released.
    @prefetch(@cells[link].word)
    for child in @cells[link].children { @cells.prefetch(child) }
    @queue.push(edit @cells, link)
    @ledger = proof_only(@ledger.with_place(link, :queued))
  }
}

// Has the processor start to load a cell. That changes nothing, so any guess will do.
internal fn CellHeap.prefetch(self, guess: u32) {
  // An address that's far outside the heap would be slow to look up.
  link = min(Int(guess), @cells.size)
  @cells.prefetch(link)
  @contents.prefetch(link)
}

// Prefetches the cells that a search of a map is likely to visit.
internal inline fn CellHeap.prefetch_search(self, hash: u64, map_size: Size) {
  @hints.guess(hash, map_size, link => @cells.prefetch(link))
}

// Takes a cell off the queue, and releases its children.
inline fn CellHeap.dequeue(edit self) -> Link {
  spec is_ready = (old self).is_balanced() and (old self).holds_children(old @queue.top)
  claim result == old @queue.top and @spent() == (old self).spent_after_visiting(result)
  claim if is_ready { @has_let_go(old self, result) }

  claim if is_ready {
    @only_queues_from((old @ledger).with_place(result, :aside).places)
  }

  link = @queue.pop(@cells)
  @ledger = proof_only(@ledger.with_place(link, :aside))
  @release_children(link)
  link
}

inline fn CellHeap.release_children(edit self, link: Link) {
  spec is_ready = (old self).is_balanced() and (old self).holds_children(link)
  claim if is_ready {
    @has_let_go(old self, link) and @only_queues_from(old @ledger.places)
  }

  claim @spent() == (old self).spent_after_visiting(link)

  [left, right] = @visit(link).children
  @note_holds(link, proof_only(no_children))
  @release(right)
  @release(left)
}

fn CellHeap.steps_to_dequeue(self) -> Int {
  [left, right] = @cells[@queue.top].children
  1 + Int(left != no_cell) + Int(right != no_cell)
}

fn CellHeap.free_one(edit self) {
  claim @spent() == (old self).spent_after_visiting(old @queue.top)
    and @free.size == old @free.size + 1
  claim if (old self).is_sound() { @is_only_tidied(old self) }
  claim if (old self).is_sound() { @ledger.levels == old @ledger.levels }

  link = @dequeue()
  @cells[link].children[0] = @freed.add(link)
  @free.push(edit @cells, link)
  @ledger = proof_only(@ledger.with_place(link, :free))
  proof if (old self).is_sound() { spared(old self, self, @handles(), no_cell) }
}
