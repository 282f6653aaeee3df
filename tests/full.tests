// What a program sees when a call is refused.

import trickle { CellArray, CellHeap, Full }

fn refusal_of(size: Size, capacity: Int) -> Text {
  var heap = CellHeap<Int>.new(capacity, 0, id: 0)
  array = CellArray<Int>.filled_by(edit heap, size, _ => 0) catch full { return "{full}" }
  array.release(edit heap)
  panic("the array shouldn't fit")
}

test refusal_of {
  25_000, 20_000 => "the heap is full: 25,000 cells needed, 20,000 available"
  1000, 999      => "the heap is full: 1,000 cells needed, 999 available"
  1, 0           => "the heap is full: 1 cell needed, 0 available"
}

expect "{Full { needed: 1, available: 0 }}" == "the heap is full: 1 cell needed, 0 available"
