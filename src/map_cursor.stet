// A cursor on a map.

part of cell_map

// A place in a map, which has to be released. It gives the map as it was at opening.
pub unique type MapCursor<Item: Plain> { internal bookmark: Bookmark } must finish

// The cell that this cursor holds.
pub spec fn MapCursor.top(self) -> Int { @bookmark.root.link }

// Opens a cursor at the first entry, in one step.
pub fn CellMap.cursor(self, edit heap: CellHeap<Item>) -> MapCursor<Item> {
  claim heap.steps().last <= 1
  claim result.top() == @top()
  claim if (old heap).is_sound_with(@top()) { heap.has_moved_hold(old heap, no_cell, @top()) }

  MapCursor { bookmark: Bookmark.open(edit heap, @root) }
}

// Returns a second cursor at the same place, in one step.
pub fn MapCursor.share(self, edit heap: CellHeap<Item>) -> MapCursor<Item> {
  claim heap.steps().last <= 1
  claim result.top() == @top()
  claim if (old heap).is_sound_with(@top()) { heap.has_moved_hold(old heap, no_cell, @top()) }

  MapCursor { bookmark: @bookmark.share(edit heap) }
}

// Gives the cursor up, in one step.
pub fn MapCursor.release(take self, edit heap: CellHeap<Item>) {
  claim heap.steps().last <= 1
  claim if (old heap).is_sound_with(@top()) { heap.has_moved_hold(old heap, @top(), no_cell) }

  MapCursor { bookmark } = take self
  heap.release_root(bookmark.root)
}

// Gives the next key and item, in the order of `each`. The cursor holds the whole map until it
// answers `finished`.
pub fn MapCursor.next(edit self, edit heap: CellHeap<Item>) -> MapAnswer<Item> {
  claim heap.steps().last <= 66
  claim @top() == if result is :finished { no_cell } else { (old self).top() }
  claim if (old heap).is_sound_with((old self).top()) {
    heap.has_moved_hold(old heap, (old self).top(), @top())
  }

  link = @bookmark.advance(edit heap) else return :finished
  :entry(key_of(heap.hash_of(link)), heap.contents_of(link).item)
}
