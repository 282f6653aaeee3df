// What a cell stores, and the stacks that are linked through cells.
//
// To keep cells small, two fields have several uses. Each use has its own reader here.
//
//   Field                  In a cell that's           It has                   Read by
//   Cell.link_or_hash      a map's                    its hash's high half     Payload.hash
//                          a list's or a tree's       a cell to prefetch       cell_to_prefetch
//                          on a Stack                 the next cell there      next_on_stack
//   Contents.mark_or_hash  a map's                    its hash's low half      Payload.hash
//                          a mark of a tree's cursor  the cell that it marks   marked_cell

part of heap

// A cell's number. Cell 0 is never handed out, so that 0 can mean "no cell".
internal type Link = u32

internal const no_cell: Link = 0

pub type Side = left | right

// The part of a cell that a search or a release reads. Items are kept apart, so that four of these
// fit in a line of the processor's cache, whatever the item is.
internal data Cell {
  // How many handles and cells point here. A queued cell still counts as holding its children.
  holders: u32 = 0,
  link_or_hash: u32 = 0,
  // A free cell has none, and keeps a cell to prefetch in the first.
  children: [Link; 2] = [no_cell, no_cell],
}

// This is only a guess. It may be any number in a map's cell, or once a walk has stacked the cell.
internal inline fn Cell.cell_to_prefetch(self) -> u32 { @link_or_hash }

inline fn Cell.next_on_stack(self) -> Link { @link_or_hash }

// The rest of a cell.
internal data Contents<Item: Plain> { item: Item, mark_or_hash: u32 = 0 }

internal inline fn Contents.marked_cell(self) -> Link { @mark_or_hash }

// All that's put in a cell, or copied from one, apart from its holders and its children.
internal data Payload<Item: Plain> { link_or_hash: u32 = 0, contents: Contents<Item> }

// For a list, an array or a tree.
internal inline fn Payload.of_item(item: Item) -> Payload<Item> {
  Payload { contents: Contents { item } }
}

// For a mark of a tree's cursor. Every cell needs an item, but a mark's is never read.
internal inline fn Payload.of_mark(marked: Link, item: Item) -> Payload<Item> {
  Payload { contents: Contents { item, mark_or_hash: marked } }
}

// For a map.
internal inline fn Payload.of_entry(hash: u64, item: Item) -> Payload<Item> {
  contents = Contents { item, mark_or_hash: u32.wrap(hash) }
  Payload { link_or_hash: u32(hash >> 32), contents }
}

// For a copy of a cell, whichever structure it's in.
internal inline fn Payload.of_cell(cell: Cell, contents: Contents<Item>) -> Payload<Item> {
  Payload { link_or_hash: cell.link_or_hash, contents }
}

internal inline fn Payload.hash(self) -> u64 { (u64(@link_or_hash) << 32) | @contents.mark_or_hash }

// Whether a map's cell that's being visited has this hash. It reads the cell's contents only if the
// high half matches.
internal fn CellHeap.has_hash(self, link: Link, hash: u64) -> Bool {
  @cells[link].link_or_hash == hash >> 32 and @contents[link].mark_or_hash == u32.wrap(hash)
}

// A stack that's linked through its cells, so it needs no memory of its own. The free cells and the
// queue are stacks, and a walk and a count of the garbage each make one for a while.
type Stack {
  top: Link = no_cell,
  size: u32 = 0,
  // Its cells, from the bottom up.
  links: ProofOnly<List<Int>> = proof_only([]),
}

fn Stack.push(edit self, edit cells: [Cell], link: Link) {
  cells[link].link_or_hash = @top
  @top = link
  @size += 1
  @links = proof_only(@links + [Int(link)])
}

fn Stack.pop(edit self, cells: [Cell]) -> Link {
  require @size > 0

  link = @top
  @top = cells[link].next_on_stack()
  @size -= 1
  @links = proof_only(@links[..max(@links.size - 1, 0)])
  link
}
