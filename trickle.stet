// A reference-counted heap of equal cells. It takes dead structures apart a little at a time,
// during later allocations, so dropping a huge map costs no more than dropping one number.

pub module

import ./src/answer
import ./src/cell_array
import ./src/cell_list
import ./src/cell_map
import ./src/cell_tree
import ./src/heap
import ./src/meter

pub type CellHeap<Item: Plain> = heap.CellHeap<Item>
pub type Capacity = heap.Capacity
pub type Full = heap.Full
pub type Steps = meter.Steps

pub type CellArray<Item: Plain> = cell_array.CellArray<Item>
pub type CellList<Item: Plain> = cell_list.CellList<Item>
pub type CellMap<Item: Plain> = cell_map.CellMap<Item>
pub type CellTree<Item: Plain> = cell_tree.CellTree<Item>
pub type Side = heap.Side

pub type ArrayCursor<Item: Plain> = cell_array.ArrayCursor<Item>
pub type ListCursor<Item: Plain> = cell_list.ListCursor<Item>
pub type MapCursor<Item: Plain> = cell_map.MapCursor<Item>
pub type TreeCursor<Item: Plain> = cell_tree.TreeCursor<Item>
pub type Answer<Item: Plain> = answer.Answer<Item>
pub type MapAnswer<Item: Plain> = answer.MapAnswer<Item>
pub type TreeAnswer<Item: Plain> = answer.TreeAnswer<Item>
