// A fixed number of equal, reference-counted cells, which are freed lazily.
//
// A cell that loses its last holder joins the queue, and goes on holding its children. They're
// released only when it's taken off the queue, to be reused or tidied. Cells never form a cycle, so
// all garbage hangs beneath the queue, and an empty queue means that there's none.

import ./meter { Meter, Steps }

// A cell's number. Cell 0 is never handed out, so that 0 can mean "no cell".
internal type Link = u32

internal const no_cell: Link = 0

pub type Side = left | right

// Links have 32 bits.
pub type Capacity = Int where 0 <= it <= 0xffff_ffff

internal data Cell<Item: Plain> {
  // How many handles and cells point here. A queued cell still counts as holding its children.
  holders: u32 = 0,
  // The next cell of the free list or the queue. While a cell is held, a walk may use this field.
  next: Link = no_cell,
  children: [Link; 2] = [no_cell, no_cell],
  key: Int = 0,
  item: Item,
}

// What a structure's handle holds: its top cell, and which heap that's in.
internal data Root { heap_id: u32, link: Link }

// A stack that's linked through the cells' `next` fields, so it needs no memory of its own.
type Stack { top: Link = no_cell, size: Size = 0 }

fn Stack.push<Item: Plain>(edit self, edit cells: [Cell<Item>], link: Link) {
  cells[link].next = @top
  @top = link
  @size += 1
}

fn Stack.pop<Item: Plain>(edit self, cells: [Cell<Item>]) -> Link {
  require @size > 0

  link = @top
  @top = cells[link].next
  @size -= 1
  link
}

// A heap whose cells each hold one Item. It takes all of its memory when it's made.
pub unique type CellHeap<Item: Plain> {
  id: u32,
  cells: List<Cell<Item>>,
  free: Stack,
  // The newest cell leaves the queue first, since it's the likeliest to be in the cache.
  queue: Stack = Stack {},
  meter: Meter = Meter.new(),
}

// A call needed more cells than were available, where all garbage counts as available.
pub data Full { needed: Size, available: Size }

pub Full is Shown {
  fn text(self) -> Text {
    "the heap is full: {@needed.with_noun("cell")} needed, {@available.with_commas()} available"
  }
}

// Makes a heap of `capacity` cells. Each is filled with `blank`, which no call ever returns, so
// that the system has to provide the memory now and not in the middle of a run.
//
// Give heaps of the same Item different ids. Passing a structure the wrong heap is then a panic.
pub fn CellHeap.new(capacity: Capacity, blank: Item, id: u32) -> CellHeap<Item> {
  var cells = List.filled(capacity + 1, Cell { item: blank }), free = Stack {}
  for link in reverse 1..=capacity { free.push(edit cells, Link(link)) }
  CellHeap { id, cells, free }
}

pub fn CellHeap.capacity(self) -> Int { @cells.size - 1 }

// How many cells hold nothing. Garbage can be used too, but isn't counted here.
pub fn CellHeap.free_cells(self) -> Size { @free.size }

// How many dead top cells are waiting. It's 0 exactly when there's no garbage.
pub fn CellHeap.queued_cells(self) -> Size { @queue.size }

// Counts all of the garbage, including what hangs beneath the queue, and frees none. It takes up to
// six steps for each cell that it counts, so it's for a status screen and not for a control loop.
pub fn CellHeap.count_garbage(edit self) -> Size {
  @meter.start_call()

  // Release what the garbage holds, to see which cells would die.
  queued = replace(edit @queue, Stack {})
  var rest = copy queued, beneath = Stack {}
  while rest.size > 0 { @release_children(rest.pop(@cells)) }
  while @queue.size > 0 {
    link = @dequeue()
    beneath.push(edit @cells, link)
  }

  @restore_holds(queued)
  @restore_holds(beneath)
  @queue = queued
  queued.size + beneath.size
}

pub fn CellHeap.steps(self) -> Steps { @meter.steps() }

pub fn CellHeap.reset_steps(edit self) { @meter = Meter.new() }

// Offers spare time, in which garbage is taken apart. Returns how many cells were freed.
pub fn CellHeap.tidy(edit self, max_steps: Int) -> Size {
  @meter.start_call()
  free_before = @free.size
  while @queue.size > 0 and @meter.last + @steps_to_dequeue() <= max_steps { @free_one() }
  @free.size - free_before
}

// Starts a call that makes a new structure, and returns its empty root.
internal fn CellHeap.start_structure(edit self) -> Root {
  @meter.start_call()
  Root { heap_id: @id, link: no_cell }
}

// Starts a call on a structure.
internal fn CellHeap.start_call(edit self, root: Root) {
  @check_owns(root)
  @meter.start_call()
}

internal fn CellHeap.check_owns(self, root: Root) {
  if root.heap_id != @id { panic("a structure was used with a heap that isn't its own") }
}

// This is the whole of each structure's `share`.
internal fn CellHeap.share_root(edit self, root: Root) -> Root {
  @start_call(root)
  @hold(root.link)
  root
}

// This is the whole of each structure's `release`.
internal fn CellHeap.release_root(edit self, root: Root) {
  @start_call(root)
  @release(root.link)
}

// Moves a handle's hold to another cell, which may hang beneath the one that it leaves.
internal fn CellHeap.move_root(edit self, edit root: Root, to: Link) {
  @hold(to)
  @release(replace(edit root.link, to))
}

// Reads a cell.
internal fn CellHeap.visit(edit self, link: Link) -> Cell<Item> {
  @meter.count_step()
  @cells[link]
}

// Overwrites a link, and leaves the counts of holders to the caller.
internal fn CellHeap.set_child(edit self, link: Link, side: Side, child: Link) {
  require link < @cells.size and @cells[link].holders == 1

  @meter.count_step()
  @cells[link].children[Int(side)] = child
}

internal fn CellHeap.set_entry(edit self, link: Link, key: Int, item: Item) {
  require link < @cells.size and @cells[link].holders == 1

  @meter.count_step()
  @cells[link].key = key
  @cells[link].item = item
}

// Passes each key and item of a structure to `visit`, from left to right. The way back up is kept
// in the cells, so any depth will do. Shared cells are safe too, since none is its own ancestor.
internal fn CellHeap.walk<Item: Plain, E>(edit self, root: Root, visit: fn(Int, Item) fails E)
    fails E {
  @start_call(root)
  var ancestors = Stack {}, link = root.link
  while link != no_cell or ancestors.size > 0 {
    if link != no_cell {
      ancestors.push(edit @cells, link)
      link = @visit(link).children[0]
    } else {
      cell = @visit(ancestors.pop(@cells))
      visit(cell.key, cell.item)
      link = cell.children[1]
    }
  }
}

// Makes sure that the next `needed` calls of `allocate` will find cells. A change calls this before
// it touches anything, so a refused one has nothing to undo.
internal fn CellHeap.make_room(edit self, needed: Size) fails Full {
  while @free.size + @queue.size < needed {
    if @queue.size == 0 { fail Full { needed, available: @free.size } }
    @free_one()
  }
}

// Returns a cell with one holder, which takes over the caller's holds on `children`.
internal fn CellHeap.allocate(edit self, item: Item, children: [Link; 2], key: Int = 0) -> Link {
  require @free.size + @queue.size > 0

  // Garbage goes first, so that it wears away even if no spare time is ever offered.
  link = if @queue.size > 0 {
    @dequeue()
  } else {
    @meter.count_step()
    @free.pop(@cells)
  }

  @cells[link] = Cell { holders: 1, children, key, item }
  link
}

// Adds a holder to a cell.
internal fn CellHeap.hold(edit self, link: Link) {
  if link == no_cell { return }
  @meter.count_step()
  @cells[link].holders += 1
}

// Takes a holder from a cell, and queues the cell if that was its last.
internal fn CellHeap.release(edit self, link: Link) {
  if link == no_cell { return }
  @meter.count_step()
  @cells[link].holders -= 1
  if @cells[link].holders == 0 { @queue.push(edit @cells, link) }
}

// Takes a cell off the queue, and releases its children.
fn CellHeap.dequeue(edit self) -> Link {
  link = @queue.pop(@cells)
  @release_children(link)
  link
}

fn CellHeap.release_children(edit self, link: Link) {
  [left, right] = @visit(link).children
  @release(right)
  @release(left)
}

// Undoes `release_children` for each of these cells.
fn CellHeap.restore_holds(edit self, parents: Stack) {
  var rest = parents
  while rest.size > 0 {
    for child in @visit(rest.pop(@cells)).children { @hold(child) }
  }
}

fn CellHeap.steps_to_dequeue(self) -> Int {
  [left, right] = @cells[@queue.top].children
  1 + Int(left != no_cell) + Int(right != no_cell)
}

fn CellHeap.free_one(edit self) {
  link = @dequeue()
  @free.push(edit @cells, link)
}
