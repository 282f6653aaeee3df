// What a cell stores, and the stacks that are linked through cells.

part of heap

// A cell's number. Cell 0 is never handed out, so that 0 can mean "no cell".
internal type Link = u32

internal const no_cell: Link = 0

pub type Side = left | right

// The part of a cell that a search or a release reads. Items are kept apart, so that four of these
// fit in a line of the processor's cache, whatever the item is.
internal data Cell {
  // How many handles and cells point here. A queued cell still counts as holding its children.
  holders: u32 = 0,
  // In a map, this is the high half of the key's hash, and in a list or a tree it's a cell to
  // prefetch. In a cell that's free or queued, or that `walk` has passed, it's a stack's next link.
  word: u32 = 0,
  // A free cell has none, and keeps a cell to prefetch in the first.
  children: [Link; 2] = [no_cell, no_cell],
}

// The rest of a cell. In a map, `word` is the low half of the key's hash, and in a cell that a
// tree's cursor has borrowed, it's the cell to come back to.
internal data Contents<Item: Plain> { item: Item, word: u32 = 0 }

// A stack that's linked through the cells' words, so it needs no memory of its own.
type Stack {
  top: Link = no_cell,
  size: u32 = 0,
  // Its cells, from the bottom up.
  links: ProofOnly<List<Int>> = proof_only([]),
}

fn Stack.push(edit self, edit cells: [Cell], link: Link) {
  cells[link].word = @top
  @top = link
  @size += 1
  @links = proof_only(@links + [Int(link)])
}

fn Stack.pop(edit self, cells: [Cell]) -> Link {
  require @size > 0

  link = @top
  @top = cells[link].word
  @size -= 1
  @links = proof_only(@links[..max(@links.size - 1, 0)])
  link
}
