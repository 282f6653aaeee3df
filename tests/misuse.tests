// Mistakes that the compiler can't refuse.

import runtime
import sim
import tasks
import trickle {
  ArrayCursor, CellArray, CellHeap, CellList, CellMap, CellTree, Full, ListCursor, MapCursor,
  TreeCursor,
}
import /src/helpers { no_room }
import ./structures { Structures }

type Mistake = set_before_start | set_past_end | descend_empty_tree | count_up_to_negative

fn make(mistake: Mistake) {
  var heap = CellHeap<Int>.new(4, 0, id: 0)
  var array = CellArray<Int>.of(edit heap, [1, 2]), tree = CellTree<Int>.new(edit heap)
  match mistake {
    :set_before_start => array.set(edit heap, -1, 0) catch _ {}
    :set_past_end => array.set(edit heap, 2, 0) catch _ {}
    :descend_empty_tree => tree.descend(edit heap, :left)
    :count_up_to_negative => _ = heap.count_garbage_up_to(-1)
  }

  array.release(edit heap)
  tree.release(edit heap)
}

test "a mistake that could damage a heap is a panic" {
  sim.allow_panics(1)
  mistake = each(Mistake.all)
  expect tasks.isolated(() => make(mistake)) fails tasks.StopReport { reason: :panic, .. }
}

type Call =
  | list_share
  | list_release
  | list_cursor
  | list_each
  | list_first
  | list_push_front
  | list_pop_front
  | array_share
  | array_release
  | array_cursor
  | array_each
  | array_get
  | array_set
  | array_push
  | array_pop
  | map_share
  | map_release
  | map_cursor
  | map_each
  | map_get
  | map_put
  | map_remove
  | tree_share
  | tree_release
  | tree_cursor
  | tree_each
  | tree_item
  | tree_descend
  | tree_on_left
  | tree_on_right

// Passes `heap` to one call, and `own` to any other that the structures need.
fn Structures.call(edit self, edit own: CellHeap<Int>, edit heap: CellHeap<Int>, call: Call)
    fails Full {
  match call {
    :list_share => @list.share(edit heap).release(edit own)
    :list_release => @list.share(edit own).release(edit heap)
    :list_cursor => @list.cursor(edit heap).release(edit own)
    :list_each => @list.each(edit heap, _ => {})
    :list_first => _ = @list.first(edit heap)
    :list_push_front => @list.push_front(edit heap, 2)
    :list_pop_front => _ = @list.pop_front(edit heap)
    :array_share => @array.share(edit heap).release(edit own)
    :array_release => @array.share(edit own).release(edit heap)
    :array_cursor => @array.cursor(edit heap).release(edit own)
    :array_each => @array.each(edit heap, _ => {})
    :array_get => _ = @array.get(edit heap, 0)
    :array_set => @array.set(edit heap, 0, 2)
    :array_push => @array.push(edit heap, 2)
    :array_pop => _ = @array.pop(edit heap)
    :map_share => @map.share(edit heap).release(edit own)
    :map_release => @map.share(edit own).release(edit heap)
    :map_cursor => @map.cursor(edit heap).release(edit own)
    :map_each => @map.each(edit heap, (_, _) => {})
    :map_get => _ = @map.get(edit heap, 0)
    :map_put => @map.put(edit heap, 1, 2)
    :map_remove => _ = @map.remove(edit heap, 0)
    :tree_share => @tree.share(edit heap).release(edit own)
    :tree_release => @tree.share(edit own).release(edit heap)
    :tree_cursor => @tree.cursor(edit heap).release(edit own)
    :tree_each => @tree.each(edit heap, _ => {})
    :tree_item => _ = @tree.item(edit heap)
    :tree_descend => @tree.descend(edit heap, :left)
    :tree_on_left | :tree_on_right => {
      var left = @tree.share(edit own), right = CellTree<Int>.new(edit heap)
      if call == :tree_on_right { swap(edit left, edit right) }
      CellTree<Int>.node(edit heap, take left, 2, take right).release(edit heap)
    }
  }
}

// The two heaps have the same cells, so a call that ignores their ids goes through. It panics even
// then, since what's damaged can't be released.
fn call_with_wrong_heap(call: Call) {
  var ours = CellHeap<Int>.new(8, 0, id: 0), theirs = CellHeap<Int>.new(8, 0, id: 1)
  var mine = Structures.new(edit ours, size: 1), yours = Structures.new(edit theirs, size: 1)
  mine.call(edit ours, edit theirs, call) catch _ { no_room() }
  panic("the call went through")
}

fn expect_wrong_heap(call: fn()) {
  sim.allow_panics(1)
  expect tasks.isolated(() => call()) fails tasks.StopReport { reason: :panic, .. }
  expect runtime.last_stop()?.message == "a structure was used with a heap that isn't its own"
}

test "each call panics if it's given another heap" {
  call = each(Call.all)
  expect_wrong_heap(() => call_with_wrong_heap(call))
}

// The two lists are in the same cells of their heaps, so only the ids tell them apart.
fn mix_up_lists(releases: Bool) {
  var a = CellHeap<Int>.new(4, 0, id: 1), b = CellHeap<Int>.new(4, 0, id: 2)
  list = CellList<Int>.of(edit a, [1, 2]) catch _ { no_room() }
  other = CellList<Int>.of(edit b, [8, 9]) catch _ { no_room() }
  if releases {
    list.release(edit b)
    panic("the release went through")
  }

  list.each(edit b, _ => {})
  panic("the read went through")
}

test "reading or releasing a list with a heap of another id is a panic" {
  releases = each(false, true)
  expect_wrong_heap(() => mix_up_lists(releases))
}

// Each list is from a heap of its own, so either heap is wrong for one of them.
fn prepend_across_heaps(path_size: Size, detour_size: Size, uses_paths_heap: Bool) {
  var ours = CellHeap<Int>.new(8, 0, id: 1), theirs = CellHeap<Int>.new(8, 0, id: 2)
  var path = CellList<Int>.of(edit ours, List.filled(path_size, 1)) catch _ { no_room() }
  var detour = CellList<Int>.of(edit theirs, List.filled(detour_size, 2)) catch _ { no_room() }
  edit heap = if uses_paths_heap { ours } else { theirs }
  path.prepend(edit heap, edit detour) catch _ { no_room() }
  panic("the call went through")
}

test "a detour and a path of different heaps are a panic with either, even if they're empty" {
  (path_size, detour_size, uses_paths_heap) = (each(0, 1), each(0, 1), each(false, true))
  expect_wrong_heap(() => prepend_across_heaps(path_size, detour_size, uses_paths_heap))
}

type CursorCall =
  | list_share
  | list_release
  | list_next
  | array_share
  | array_release
  | array_next
  | map_share
  | map_release
  | map_next
  | tree_share
  | tree_release
  | tree_next

type Cursors {
  list: ListCursor<Int>,
  array: ArrayCursor<Int>,
  map: MapCursor<Int>,
  tree: TreeCursor<Int>,
}

fn Cursors.new(edit heap: CellHeap<Int>, structures: Structures) -> Cursors {
  Cursors {
    list: structures.list.cursor(edit heap),
    array: structures.array.cursor(edit heap),
    map: structures.map.cursor(edit heap),
    tree: structures.tree.cursor(edit heap),
  }
}

fn Cursors.call(edit self, edit own: CellHeap<Int>, edit heap: CellHeap<Int>, call: CursorCall)
    fails Full {
  match call {
    :list_share => @list.share(edit heap).release(edit own)
    :list_release => @list.share(edit own).release(edit heap)
    :list_next => _ = @list.next(edit heap)
    :array_share => @array.share(edit heap).release(edit own)
    :array_release => @array.share(edit own).release(edit heap)
    :array_next => _ = @array.next(edit heap)
    :map_share => @map.share(edit heap).release(edit own)
    :map_release => @map.share(edit own).release(edit heap)
    :map_next => _ = @map.next(edit heap)
    :tree_share => @tree.share(edit heap).release(edit own)
    :tree_release => @tree.share(edit own).release(edit heap)
    :tree_next => _ = @tree.next(edit heap)
  }
}

// After two asks, a cursor is finished.
fn call_cursor_with_wrong_heap(call: CursorCall, asks: Int) {
  var ours = CellHeap<Int>.new(8, 0, id: 0), theirs = CellHeap<Int>.new(8, 0, id: 1)
  var mine = Structures.new(edit ours, size: 1), yours = Structures.new(edit theirs, size: 1)
  var cursors = Cursors.new(edit ours, mine)
  for _ in 0..asks {
    _ = (cursors.list.next(edit ours), cursors.array.next(edit ours), cursors.map.next(edit ours))
    _ = cursors.tree.next(edit ours) catch _ { no_room() }
  }

  cursors.call(edit ours, edit theirs, call) catch _ { no_room() }
  panic("the call went through")
}

test "each call on a cursor panics if it's given another heap, even once it's finished" {
  (call, asks) = (each(CursorCall.all), each(0..=2))
  expect_wrong_heap(() => call_cursor_with_wrong_heap(call, asks))
}
