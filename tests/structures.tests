// One structure of each kind, for the tests that try every call.

import trickle { CellArray, CellHeap, CellList, CellMap, CellTree }
import /src/helpers { leaning_tree, no_room }

pub data Structures {
  list: CellList<Int>,
  array: CellArray<Int>,
  map: CellMap<Int>,
  tree: CellTree<Int>,
}

// Each has `size` cells. The map's keys count up from 0, and the tree is as deep as it can be.
pub fn Structures.new(edit heap: CellHeap<Int>, size: Size) -> Structures {
  var list = CellList<Int>.new(edit heap), array = CellArray<Int>.new(edit heap)
  var map = CellMap<Int>.new(edit heap)
  for item in 0..size {
    list.push_front(edit heap, item) catch _ { no_room() }
    array.push(edit heap, item) catch _ { no_room() }
    map.put(edit heap, item, item) catch _ { no_room() }
  }

  Structures { list, array, map, tree: leaning_tree(edit heap, size, :left) }
}

pub fn Structures.share(self, edit heap: CellHeap<Int>) -> Structures {
  Structures {
    list: @list.share(edit heap),
    array: @array.share(edit heap),
    map: @map.share(edit heap),
    tree: @tree.share(edit heap),
  }
}

pub fn Structures.release(take self, edit heap: CellHeap<Int>) {
  Structures { list, array, map, tree } = take self
  list.release(edit heap)
  array.release(edit heap)
  map.release(edit heap)
  tree.release(edit heap)
}
