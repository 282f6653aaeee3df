// Guesses at which cell is in each position of a large map.
//
// A search can't know its next cell until the last has come from memory. With these it can prefetch
// them all at once. All maps share the table, and a wrong guess only wastes a prefetch.

import ./memory { resident_list }

// The top cell's position is 1, and a child's is twice its parent's, plus its side.
internal type Position = u64

// The levels above this one are used so often that the processor keeps them anyway.
const first_level = 11

// A smaller map mostly fits in the processor's cache.
const smallest_map = 1 << 16

// Its size is a power of two, so that it has whole levels.
internal type Hints { links: List<u32> }

internal fn Hints.new(capacity: Size) -> Hints {
  // The lowest level of the largest map would double the table, and gains next to nothing.
  levels = if capacity < smallest_map { 0 } else { u64(capacity).bit_width() - 1 }
  Hints { links: resident_list(1 << levels, u32(0)) }
}

internal inline fn Hints.note(edit self, position: Position, link: u32) {
  if position < @links.size { @links[position] = link }
}

// Passes `visit` the likely cells on the way to a hash, in a map that has `size` entries.
internal inline fn Hints.guess(self, hash: u64, size: Size, visit: fn(u32)) {
  if size < smallest_map { return }
  way = (u64(1) << 63) | (hash >> 1)
  for level in first_level..u64(min(size, @links.size - 1)).bit_width() {
    visit(@links[way >> (63 - level)])
  }
}
