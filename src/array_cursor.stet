// A cursor on an array.

part of cell_array

// A place in an array, which has to be released. It gives the array as it was at opening.
pub unique type ArrayCursor<Item: Plain> { internal bookmark: Bookmark<Item> } must finish

// The cell that this cursor holds.
pub spec fn ArrayCursor.top(self) -> Int { @bookmark.root.link }

internal spec fn ArrayCursor.rest(self) -> Rest<Item> { @bookmark.rest() }

internal spec fn ArrayCursor.is_in(self, heap: CellHeap<Item>) -> Bool { @bookmark.is_in(heap) }

// Opens a cursor at the first item, in one step.
pub fn CellArray.cursor(self, edit heap: CellHeap<Item>) -> ArrayCursor<Item> {
  claim heap.steps().last <= 1
  claim result.top() == @top()
  claim if (old heap).is_sound_with(@top()) { heap.has_moved_hold(old heap, no_cell, @top()) }
  claim if (old heap).is_sound_with(@top()) {
    result.is_in(heap) and identical(result.rest(), (old heap).all_under(@top()))
  }

  ArrayCursor { bookmark: Bookmark<Item>.open(edit heap, @root) }
}

// Returns a second cursor at the same place, in one step.
pub fn ArrayCursor.share(self, edit heap: CellHeap<Item>) -> ArrayCursor<Item> {
  claim heap.steps().last <= 1
  claim result.top() == @top()
  claim if (old heap).is_sound_with(@top()) { heap.has_moved_hold(old heap, no_cell, @top()) }
  claim identical(result.rest(), @rest())
  claim if @is_in(old heap) { result.is_in(heap) }

  ArrayCursor { bookmark: @bookmark.share(edit heap) }
}

// Gives the cursor up, in one step.
pub fn ArrayCursor.release(take self, edit heap: CellHeap<Item>) {
  claim heap.steps().last <= 1
  claim if (old heap).is_sound_with(@top()) { heap.has_moved_hold(old heap, @top(), no_cell) }

  ArrayCursor { bookmark } = take self
  heap.release_root(bookmark.root)
}

// Gives the next item. The cursor holds the whole array until it answers `finished`.
pub fn ArrayCursor.next(edit self, edit heap: CellHeap<Item>) -> Answer<Item> {
  claim heap.steps().last <= 66
  claim @top() == if result is :finished { no_cell } else { (old self).top() }
  claim if (old heap).is_sound_with((old self).top()) {
    heap.has_moved_hold(old heap, (old self).top(), @top())
  }

  // It gives the first of what was to come, and is finished only if there was nothing.
  spec before = (old self).rest()
  claim if (old self).is_in(old heap) {
    @is_in(heap) and match result {
      :item(item) => @rest().comes_after(before, item)
      :finished => before.cells == [] and @rest().cells == []
    }
  }

  link = @bookmark.advance(edit heap) else return :finished
  :item(heap.contents_of(link).item)
}
