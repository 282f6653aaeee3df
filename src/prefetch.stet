// Loading cells before they're needed. None of this changes an answer or takes a step.

part of heap

// How many cells ahead a list, a tree or the stack of free cells is prefetched.
const prefetch_distance = 8

// The last few cells that were added to a chain.
type Trail { links: [Link; prefetch_distance] = [no_cell; prefetch_distance], oldest: u64 = 0 }

// Returns the cell that was added `prefetch_distance` before this one.
inline fn Trail.add(edit self, link: Link) -> Link {
  earlier = replace(edit @links[@oldest], link)
  @oldest = (@oldest + 1) % prefetch_distance
  earlier
}

// Has the processor start to load a cell. That changes nothing, so any guess will do.
internal fn CellHeap.prefetch(self, guess: u32) {
  // An address that's far outside the heap would be slow to look up.
  link = min(Int(guess), @cells.size)
  @cells.prefetch(link)
  @contents.prefetch(link)
}

// Prefetches the cells that a search of a map is likely to visit.
internal inline fn CellHeap.prefetch_search(self, hash: u64, map_size: Size) {
  @hints.guess(hash, map_size, link => @cells.prefetch(link))
}
