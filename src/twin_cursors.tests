// Cursors that are each paired with what a walk gave just before they were opened.

import ./answer { TreeAnswer }
import ./cell_array { ArrayCursor }
import ./cell_list { ListCursor }
import ./cell_map { MapCursor }
import ./cell_tree { TreeCursor }
import ./heap { CellHeap, Full, Link, no_cell }
import ./helpers { cells_under, levels_under }
import ./twins { Twin }

type Cursor =
  | list(ListCursor<Int>)
  | array(ArrayCursor<Int>)
  | map(MapCursor<Int>)
  | tree(TreeCursor<Int>)

// The key is 0 unless it's a map's.
type Entry = (Int, Int)

// What a cursor was opened on, and what it has done since.
type History {
  entries: List<Entry>,
  cells: Set<Link>,
  levels: Int,
  given: Size = 0,
  not_yets: Size = 0,
  steps: Int = 0,
  is_finished: Bool = false,
}

pub type TwinCursor { cursor: Cursor, history: History }

pub fn TwinCursor.open(edit heap: CellHeap<Int>, twin: Twin) -> TwinCursor {
  var entries = List<Entry>()
  match twin {
    :list(list, _) => list.each(edit heap, item => entries.push((0, item)))
    :array(array, _) => array.each(edit heap, item => entries.push((0, item)))
    :map(map, _) => map.each(edit heap, (key, item) => entries.push((key, item)))
    :tree(tree, _) => tree.each(edit heap, item => entries.push((0, item)))
  }

  cells = cells_under(edit heap, [twin.top()])
  levels = levels_under(edit heap, twin.top())
  cursor: Cursor = match twin {
    :list(list, _) => :list(list.cursor(edit heap))
    :array(array, _) => :array(array.cursor(edit heap))
    :map(map, _) => :map(map.cursor(edit heap))
    :tree(tree, _) => :tree(tree.cursor(edit heap))
  }

  expect heap.steps().last == min(entries.size, 1)
  TwinCursor { cursor, history: History { entries, cells, levels } }
}

pub fn TwinCursor.share(self, edit heap: CellHeap<Int>) -> TwinCursor {
  cursor: Cursor = match @cursor {
    :list(list) => :list(list.share(edit heap))
    :array(array) => :array(array.share(edit heap))
    :map(map) => :map(map.share(edit heap))
    :tree(tree) => :tree(tree.share(edit heap))
  }

  expect heap.steps().last == Int(@top() != no_cell)
  TwinCursor { cursor, history: @history }
}

pub fn TwinCursor.release(take self, edit heap: CellHeap<Int>) {
  top = @top()
  match take @cursor {
    :list(list) => list.release(edit heap)
    :array(array) => array.release(edit heap)
    :map(map) => map.release(edit heap)
    :tree(tree) => tree.release(edit heap)
  }

  expect heap.steps().last == Int(top != no_cell)
}

pub fn TwinCursor.top(self) -> Link {
  match @cursor {
    :list(list) => list.root.link
    :array(array) => array.bookmark.root.link
    :map(map) => map.bookmark.root.link
    :tree(tree) => tree.root.link
  }
}

pub fn TwinCursor.ask(edit self, edit heap: CellHeap<Int>) fails Full {
  answer = @cursor.next(edit heap)
  edit history = @history
  match answer {
    :item(entry) => {
      expect history.entries.get(history.given) == entry
      history.given += 1
    }
    :not_yet => history.not_yets += 1
    :finished => expect history.given == history.entries.size
  }

  if history.is_finished { expect answer == :finished and heap.steps().last == 0 }
  history.is_finished = answer == :finished
  history.steps += heap.steps().last
  expect history.not_yets <= history.entries.size
  (per_ask, per_item) = match @cursor {
    :list(_) => (3, 3)
    :array(_) | :map(_) => (history.levels + 1, 2)
    :tree(_) => (4, 8)
  }

  expect heap.steps().last <= per_ask and history.steps <= per_item * history.entries.size + 1
}

pub fn TwinCursor.expect_right_cells(self, edit heap: CellHeap<Int>) {
  held = cells_under(edit heap, [@top()])
  version = @history.cells
  match @cursor {
    _ if @history.is_finished => expect held.size == 0
    :list(_) => expect version.has_all(held) and held.size == version.size - @history.given
    :array(_) | :map(_) => expect held == version
    :tree(_) => expect held.has_all(version) and held.size - version.size < max(@history.levels, 1)
  }
}

fn Cursor.next(edit self, edit heap: CellHeap<Int>) -> TreeAnswer<Entry> fails Full {
  match edit self {
    :list(list) => if list.next(edit heap) is :item(item) { :item((0, item)) } else { :finished }
    :array(array) => if array.next(edit heap) is :item(item) { :item((0, item)) } else { :finished }
    :map(map) => if map.next(edit heap) is :entry(key, item) {
      :item((key, item))
    } else {
      :finished
    }
    :tree(tree) => match tree.next(edit heap) {
      :item(item) => :item((0, item))
      :not_yet => :not_yet
      :finished => :finished
    }
  }
}
