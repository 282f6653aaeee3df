// A cursor on a map.

part of cell_map

// A place in a map, which has to be released. It gives the map as it was at opening.
pub unique type MapCursor<Item: Plain> { internal bookmark: Bookmark<Item> } must finish

// The cell that this cursor holds.
pub spec fn MapCursor.top(self) -> Int { @bookmark.root.link }

internal spec fn MapCursor.rest(self) -> Rest<Item> { @bookmark.rest() }

internal spec fn MapCursor.is_in(self, heap: CellHeap<Item>) -> Bool { @bookmark.is_in(heap) }

// Opens a cursor at the first entry, in one step.
pub fn CellMap.cursor(self, edit heap: CellHeap<Item>) -> MapCursor<Item> {
  claim heap.steps().last <= 1
  claim result.top() == @top()
  claim if (old heap).is_sound_with(@top()) { heap.has_moved_hold(old heap, no_cell, @top()) }
  claim if (old heap).is_sound_with(@top()) {
    result.is_in(heap) and identical(result.rest(), (old heap).all_under(@top()))
  }

  MapCursor { bookmark: Bookmark<Item>.open(edit heap, @root) }
}

// Returns a second cursor at the same place, in one step.
pub fn MapCursor.share(self, edit heap: CellHeap<Item>) -> MapCursor<Item> {
  claim heap.steps().last <= 1
  claim result.top() == @top()
  claim if (old heap).is_sound_with(@top()) { heap.has_moved_hold(old heap, no_cell, @top()) }
  claim identical(result.rest(), @rest())
  claim if @is_in(old heap) { result.is_in(heap) }

  MapCursor { bookmark: @bookmark.share(edit heap) }
}

// Gives the cursor up, in one step.
pub fn MapCursor.release(take self, edit heap: CellHeap<Item>) {
  claim heap.steps().last <= 1
  claim if (old heap).is_sound_with(@top()) { heap.has_moved_hold(old heap, @top(), no_cell) }

  MapCursor { bookmark } = take self
  heap.release_root(bookmark.root)
}

// Gives the next key and item, in the order of `each`. The cursor holds the whole map until it
// answers `finished`.
pub fn MapCursor.next(edit self, edit heap: CellHeap<Item>) -> MapAnswer<Item> {
  claim heap.steps().last <= 66
  claim @top() == if result is :finished { no_cell } else { (old self).top() }
  claim if (old heap).is_sound_with((old self).top()) {
    heap.has_moved_hold(old heap, (old self).top(), @top())
  }

  // It gives the first of what was to come, and is finished only if there was nothing.
  spec before = (old self).rest()
  claim if (old self).is_in(old heap) {
    @is_in(heap) and match result {
      :entry(key, item) => @rest().comes_after(before, item)
        and key == key_of(heap.payload_of(Link(before.cells[0])).hash())
      :finished => before.cells == [] and @rest().cells == []
    }
  }

  link = @bookmark.advance(edit heap) else return :finished
  :entry(key_of(heap.payload_of(link).hash()), heap.contents_of(link).item)
}
