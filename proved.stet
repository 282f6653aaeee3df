// This file is only here for its proofs, which show that calls keep away from the system's
// allocator, since that could pause the program.

import ./trickle { CellArray, CellHeap, CellList, CellMap, CellTree, Full }

pub fn release_one_of_each(
  edit heap: CellHeap<Int>,
  take list: CellList<Int>,
  take array: CellArray<Int>,
  take map: CellMap<Int>,
  take tree: CellTree<Int>,
) {
  claim terminates
  claim never allocates
  claim never frees

  list.release(edit heap)
  array.release(edit heap)
  map.release(edit heap)
  tree.release(edit heap)
}

pub fn request_list_cell(edit heap: CellHeap<Int>, edit list: CellList<Int>, item: Int) fails Full {
  claim terminates
  claim never allocates
  claim never frees

  list.push_front(edit heap, item)
}

pub fn request_tree_cell(
  edit heap: CellHeap<Int>,
  take left: CellTree<Int>,
  item: Int,
  take right: CellTree<Int>,
) -> CellTree<Int> fails Full {
  claim terminates
  claim never allocates
  claim never frees

  CellTree<Int>.node(edit heap, take left, item, take right)
}

pub fn change_and_tidy(
  edit heap: CellHeap<Int>,
  edit array: CellArray<Int>,
  edit map: CellMap<Int>,
  number: Int,
) fails Full {
  claim never allocates
  claim never frees

  array.push(edit heap, number)
  array.set(edit heap, 0, number)
  _ = array.get(edit heap, 0)
  _ = array.pop(edit heap)
  map.put(edit heap, number, number)
  _ = map.get(edit heap, number)
  _ = map.remove(edit heap, number)
  _ = heap.count_garbage()
  _ = heap.tidy(number)
}
