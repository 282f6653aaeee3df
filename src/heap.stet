// A fixed number of equal, reference-counted cells, which are freed lazily.
//
// A cell that loses its last holder joins the queue, and goes on holding its children. They're
// released only when it's taken off the queue, to be reused or tidied. Cells never form a cycle, so
// all garbage hangs beneath the queue, and an empty queue means that there's none.
//
// This file takes, releases and tidies cells, and its parts do the rest. heap_rules.stet defines
// the terms that the claims use. To read the code without its proofs, run
// `stet doc src/heap.stet --code`.

part cell, cell_access, garbage_count, ledger_notes, prefetch, roots, walk
part count_rules, heap_rules, kept_rules, list_rules, order_rules, sharing_rules

import ./hints { Hints }
import ./item_cache { ItemCache, lane_count, no_tenant }
import ./ledger { Ledger, Pair, Place, added, is_layered, no_children, parents_of, times_in }
import ./memory { resident_list }
import ./meter { Meter, Steps }
import ./reach

// Links have 32 bits.
pub type Capacity = Int where 0 <= it <= 0xffff_ffff

// A heap whose cells each hold one Item. It takes all of its memory when it's made.
pub unique type CellHeap<Item: Plain> {
  id: u32,
  cells: List<Cell>,
  contents: List<Contents<Item>>,
  internal cache: ItemCache<Item>,
  internal hints: Hints,
  free: Stack,
  // The newest cell leaves the queue first, since the processor is likeliest to have it cached.
  queue: Stack = Stack {},
  meter: Meter = Meter.new(),
  // The cells that lists and trees took last, and those that were freed last.
  chained: Trail = Trail {},
  freed: Trail = Trail {},
  internal ledger: ProofOnly<Ledger>,
}

// A call needed more cells than were available, where all garbage counts as available.
pub data Full { needed: Size, available: Size }

pub Full is Shown {
  fn text(self) -> Text {
    "the heap is full: {@needed.with_noun("cell")} needed, {@available.with_commas()} available"
  }
}

// Makes a heap of `capacity` cells. Each is filled with `blank`, which no call ever returns, so
// that the system has to provide the memory now and not in the middle of a run.
//
// Give heaps of the same Item different ids. Passing a structure the wrong heap is then a panic.
pub fn CellHeap.new(capacity: Capacity, blank: Item, id: u32) -> CellHeap<Item> {
  claim result.is_sound() and result.capacity() == capacity
  claim result.id == id
  claim result.has_no_handles()
  claim result.cache.serves(no_tenant)
    and every lane in 1..lane_count { result.cache.is_vacant(lane) }

  var cells = List.filled(capacity + 1, Cell {}), free = Stack {}
  for link in reverse 1..capacity + 1 {
    invariant free.is_linked(cells) and free.size == capacity + 1 - link
    invariant every at, each in free.links { each == capacity - at }
    invariant every cell in cells { cell.holders == 0 and cell.children == no_children }

    free.push(edit cells, Link(link))
  }

  prove every link in 1..=capacity { free.links[capacity - link] == link }
  proof ledger.starts_empty(capacity + 1)
  contents = resident_list(capacity + 1, Contents { item: blank })
  CellHeap {
    id,
    cells,
    contents,
    hints: Hints.new(capacity),
    cache: ItemCache<Item>.new(capacity, blank),
    free,
    ledger: proof_only(Ledger.new(capacity + 1)),
  }
}

pub fn CellHeap.capacity(self) -> Int { @cells.size - 1 }

// How many cells hold nothing. Garbage can be used too, but isn't counted here.
pub fn CellHeap.free_cells(self) -> Size { @free.size }

// How many dead top cells are waiting. It's 0 exactly when there's no garbage.
pub fn CellHeap.queued_cells(self) -> Size { @queue.size }

pub fn CellHeap.steps(self) -> Steps { @meter.steps() }

pub fn CellHeap.reset_steps(edit self) {
  claim identical(self, CellHeap { ..old self, meter: @meter })

  @meter = Meter.new()
}

// How many cells can be allocated without taking more garbage apart first.
internal fn CellHeap.spare_cells(self) -> Int { Int(@free.size) + @queue.size }

// Makes sure that the next `needed` calls of `allocate` will find cells. A change calls this before
// it touches anything, so a refused one has nothing to undo.
internal inline fn CellHeap.make_room(edit self, needed: Size) fails Full {
  claim fails == (@spare_cells() < needed)
  claim if fails { @queue.size == 0 }
  claim if needed <= 1 { identical(self, old self) }
  claim @spent() <= (old self).spent() + 3 * (@free.size - old @free.size)
  claim old @free.size <= @free.size <= max(old @free.size, needed)
  claim if fails full { full.needed == needed and @is_too_full(full) }
  claim if (old self).is_sound() { @is_only_tidied(old self) }
  claim if (old self).is_sound() { @ledger.levels == old @ledger.levels }

  while @spare_cells() < needed {
    // Each pass frees a cell, in at most three steps.
    invariant @spent() <= (old self).spent() + 3 * (@free.size - old @free.size)

    // So there are at most `needed` passes, however much garbage there is.
    invariant old @free.size <= @free.size <= max(old @free.size, needed)

    proof free_or_reachable(self)
    if @queue.size == 0 { fail Full { needed, available: @free.size } }
    @free_one()
  }
}

// Returns a cell with one holder, which takes over the caller's holds on `children`.
internal inline fn CellHeap.allocate(
  edit self,
  payload: Payload<Item>,
  children: [Link; 2],
) -> Link {
  spec is_ready = (old self).is_sound() and (old self).are_held(children)
  claim if is_ready {
    @has_joined(old self, children, result) and result != no_cell
  }

  claim if is_ready {
    @keeps_cells_of(old self, result) and not (old self).is_in_use(result)
  }

  proof ledger.parents_are_counted(@ledger.holds, children[0])
  proof ledger.parents_are_counted(@ledger.holds, children[1])
  link = @allocate_unsettled(payload, children)
  @note_holds(link, proof_only(children))
  proof if is_ready {
    spared(old self, self, added((old self).others(children[0]), children[1], -1), link)
  }

  link
}

// The same, for a list or a tree. These are usually walked and freed in the opposite order to how
// they were built, so each cell notes one that was taken a little earlier, to be prefetched.
internal inline fn CellHeap.allocate_in_chain(edit self, item: Item, children: [Link; 2]) -> Link {
  spec is_ready = (old self).is_sound() and (old self).are_held(children)
  claim if is_ready {
    @has_joined(old self, children, result) and result != no_cell
  }

  link = @allocate(Payload<Item>.of_item(item), children)
  cell_to_prefetch = @chained.add(link)
  @cells[link].link_or_hash = cell_to_prefetch
  proof if is_ready {
    spared(old self, self, added((old self).others(children[0]), children[1], -1), link)
  }

  link
}

// Takes a cell and fills it, as `allocate` does, but the ledger doesn't yet show it as holding its
// children. The caller settles that with `note_holds`, once it has those holds to give.
internal inline fn CellHeap.allocate_unsettled(
  edit self,
  payload: Payload<Item>,
  children: [Link; 2],
) -> Link {
  require @spare_cells() > 0

  spec is_ready = (old self).can_allocate(children)
  claim if is_ready { @is_balanced() and @keeps_cells_of(old self, result) }
  claim if is_ready {
    0 < result < @cells.size and (old @cells)[result].holders == 0
  }

  claim if is_ready { @ledger.handles == added(old @ledger.handles, result, 1) }
  claim if is_ready {
    @ledger.holds == (old @ledger.holds).with_item_at(result, no_children)
  }

  claim if is_ready {
    @ledger.levels == (old @ledger).with_new_cell(result, children).levels
  }

  claim if is_ready {
    @only_queues_from((old @ledger).with_place(result, :in_use).places)
  }

  claim if is_ready {
    every link in 0..@cells.size {
      link == result or @children_of(link) == (old self).children_of(link)
    }
  }

  claim @cells[result] == Cell { holders: 1, link_or_hash: payload.link_or_hash, children }
  claim identical(@contents, (old @contents).with_item_at(result, payload.contents))
  claim @spent() <= (old self).spent() + 3

  // Garbage goes first, so that it wears away even if no spare time is ever offered.
  link = if @queue.size > 0 {
    @dequeue()
  } else {
    @meter.count_step()
    @prefetch(@cells[@free.top].children[0])
    @free.pop(@cells)
  }

  @cells[link] = Cell { holders: 1, link_or_hash: payload.link_or_hash, children }
  @contents[link] = payload.contents
  proof ledger.parents_are_counted(@ledger.holds, link)
  @ledger = proof_only(@ledger.with_new_cell(link, children))
  link
}

// Adds a holder to a cell.
internal inline fn CellHeap.hold(edit self, link: Link) {
  spec is_ready = (old self).is_balanced() and (old self).is_in_use(link)
  claim @ledger == (old @ledger).with_handles(link, 1)
  claim if is_ready {
    @is_balanced() and @keeps_links_of(old self) and @keeps_cells_of(old self, no_cell)
  }

  // A branch here would often be mispredicted.
  is_cell = link != no_cell
  @meter.count_steps(Int(is_cell))
  @cells[link].holders += u32(Int(is_cell))
  @ledger = proof_only(@ledger.with_handles(link, 1))
}

// Takes a holder from a cell, and queues the cell if that was its last.
internal inline fn CellHeap.release(edit self, link: Link) {
  spec is_ready = (old self).is_balanced() and (old self).is_held(link)
  claim if is_ready {
    @is_balanced() and @only_queues_from(old @ledger.places) and @keeps_links_of(old self)
  }

  claim if is_ready {
    @keeps_cells_of(old self, no_cell) and @handles() == added((old self).handles(), link, -1)
  }

  claim @ledger.holds == old @ledger.holds and @ledger.levels == old @ledger.levels
  claim @spent() == (old self).spent() + Int(link != no_cell)

  if link == no_cell { return }
  @meter.count_step()
  @cells[link].holders -= 1
  @ledger = proof_only(@ledger.with_handles(link, -1))
  if @cells[link].holders == 0 {
    // It's likely to be the next cell that's reused, and then its children are released.
    @prefetch(@cells[link].cell_to_prefetch())
    for child in @cells[link].children { @cells.prefetch(child) }
    @queue.push(edit @cells, link)
    @ledger = proof_only(@ledger.with_place(link, :queued))
  }
}

// Takes a cell off the queue, and releases its children.
inline fn CellHeap.dequeue(edit self) -> Link {
  spec is_ready = (old self).is_balanced() and (old self).holds_children(old @queue.top)
  claim result == old @queue.top and @spent() == (old self).spent_after_visiting(result)
  claim if is_ready { @has_let_go(old self, result) }

  claim if is_ready {
    @only_queues_from((old @ledger).with_place(result, :aside).places)
  }

  link = @queue.pop(@cells)
  @ledger = proof_only(@ledger.with_place(link, :aside))
  @release_children(link)
  link
}

inline fn CellHeap.release_children(edit self, link: Link) {
  spec is_ready = (old self).is_balanced() and (old self).holds_children(link)
  claim if is_ready {
    @has_let_go(old self, link) and @only_queues_from(old @ledger.places)
  }

  claim @spent() == (old self).spent_after_visiting(link)

  [left, right] = @visit(link).children
  @note_holds(link, proof_only(no_children))
  @release(right)
  @release(left)
}

// Offers spare time, in which garbage is taken apart. Returns how many cells were freed.
pub fn CellHeap.tidy(edit self, max_steps: Int) -> Size {
  claim @steps().last <= max(max_steps, 0)

  // It stops only when there's no garbage, or too little time for another cell.
  claim @queued_cells() == 0 or @steps().last + 3 > max_steps
  claim result == @free_cells() - (old self).free_cells() and @steps().last <= 3 * result
  claim identical(@cache, old @cache)
  claim if (old self).is_sound() { @is_only_tidied(old self) }

  @meter.start_call()
  free_before = @free.size
  while @queue.size > 0 and @meter.last + @steps_to_dequeue() <= max_steps {
    invariant @meter.last <= 3 * (@free.size - free_before)
    invariant if (old self).is_sound() { @is_only_tidied(old self) }

    @free_one()
  }

  @free.size - free_before
}

fn CellHeap.steps_to_dequeue(self) -> Int {
  [left, right] = @cells[@queue.top].children
  1 + Int(left != no_cell) + Int(right != no_cell)
}

fn CellHeap.free_one(edit self) {
  claim @spent() == (old self).spent_after_visiting(old @queue.top)
    and @free.size == old @free.size + 1
  claim if (old self).is_sound() { @is_only_tidied(old self) }
  claim if (old self).is_sound() { @ledger.levels == old @ledger.levels }

  link = @dequeue()
  @cells[link].children[0] = @freed.add(link)
  @free.push(edit @cells, link)
  @ledger = proof_only(@ledger.with_place(link, :free))
  proof if (old self).is_sound() { spared(old self, self, @handles(), no_cell) }
}
