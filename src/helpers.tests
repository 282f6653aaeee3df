import ./heap { CellHeap }

// A test that holds a structure can't just fail, so it calls this where it expects room.
pub fn no_room() -> never { panic("the heap should have had room") }

pub fn expect_nothing_lost(edit heap: CellHeap<Int>) {
  _ = heap.tidy(Int.max_value())
  expect heap.free_cells() == heap.capacity()
}

pub data Found { item: Int }
