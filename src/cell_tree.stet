// Immutable binary trees of any shape.

part mark_rules, tree_cursor

import ./answer { TreeAnswer }
import ./heap {
  CellHeap, Full, Link, Payload, Rest, Root, Side, Version, children_are_in_use, comes_up,
  goes_down, is_among, is_kept, no_cell, reached_cells_are_kept, spared, starts_at_top,
  used_cells_are_kept, version_stays,
}
import ./ledger { added }

// A handle on a tree, which has to be released or made part of a larger tree.
pub unique type CellTree<Item: Plain> { internal root: Root } must finish

// The cell that this handle holds.
pub spec fn CellTree.top(self) -> Int { @root.link }

// Makes an empty tree, which takes no cell.
pub fn CellTree.new(edit heap: CellHeap<Item>) -> CellTree<Item> {
  claim result.top() == no_cell
  claim if (old heap).is_sound() { heap.has_moved_hold(old heap, no_cell, no_cell) }

  CellTree { root: heap.start_structure() }
}

pub fn CellTree.leaf(edit heap: CellHeap<Item>, item: Item) -> CellTree<Item> fails Full {
  claim heap.steps().last <= 3
  claim fails == ((old heap).free_cells() == 0 and (old heap).queued_cells() == 0)
  claim if fails { heap.has_taken_nothing(old heap) }
  claim if succeeds and (old heap).is_sound() {
    heap.has_moved_hold(old heap, no_cell, result.top())
  }

  left = CellTree<Item>.new(edit heap)
  right = CellTree<Item>.new(edit heap)
  CellTree<Item>.node(edit heap, take left, item, take right)
}

// Joins two trees under one new cell. If there's no cell for it, both trees are released.
pub fn CellTree.node(
  edit heap: CellHeap<Item>,
  take left: CellTree<Item>,
  item: Item,
  take right: CellTree<Item>,
) -> CellTree<Item> fails Full {
  claim heap.steps().last <= 3
  claim fails == ((old heap).free_cells() == 0 and (old heap).queued_cells() == 0)

  claim identical(heap.cache, old heap.cache)

  // The two holds go to the new cell, or else are given up.
  spec tops = [old left.root.link, old right.root.link]
  spec is_ready = (old heap).is_sound() and (old heap).are_held(tops)
  claim if is_ready and fails { heap.has_joined(old heap, tops, no_cell) }
  claim if fails and tops == [no_cell, no_cell] { heap.has_taken_nothing(old heap) }
  claim if is_ready and succeeds { heap.has_joined(old heap, tops, result.top()) }

  CellTree { root: left_root } = take left
  CellTree { root: right_root } = take right
  heap.check_owns(left_root)
  heap.check_owns(right_root)

  var root = heap.start_structure()
  heap.make_room(1) catch full {
    heap.release(left_root.link)
    heap.release(right_root.link)
    proof if is_ready {
      spared(old heap, heap, added((old heap).others(tops[0]), tops[1], -1), no_cell)
    }

    fail full
  }

  root.link = heap.allocate_in_chain(item, [left_root.link, right_root.link])
  CellTree { root }
}

// Returns a second handle on the same cells, in one step.
pub fn CellTree.share(self, edit heap: CellHeap<Item>) -> CellTree<Item> {
  claim heap.steps().last <= 1
  claim result.top() == @top()
  claim if (old heap).is_sound_with(@top()) { heap.has_moved_hold(old heap, no_cell, @top()) }

  CellTree { root: heap.share_root(@root) }
}

// Gives the tree up, in one step.
pub fn CellTree.release(take self, edit heap: CellHeap<Item>) {
  claim heap.steps().last <= 1
  claim if (old heap).is_sound_with(@top()) { heap.has_moved_hold(old heap, @top(), no_cell) }

  CellTree { root } = take self
  heap.release_root(root)
}

pub fn CellTree.is_empty(self) -> Bool { @root.link == no_cell }

// The item in the top cell, or none if the tree is empty.
pub fn CellTree.item(self, edit heap: CellHeap<Item>) -> Item? {
  claim heap.steps().last <= 1
  claim if (old heap).is_sound_with(@top()) { heap.is_undisturbed(old heap) }

  heap.start_call(@root)
  if @is_empty() { none } else { heap.visit_item(@root.link) }
}

// Moves this handle down to a subtree, and gives up the rest. To keep the rest, share it first.
pub fn CellTree.descend(edit self, edit heap: CellHeap<Item>, side: Side) {
  require not @is_empty()
  claim heap.steps().last <= 3
  claim if (old heap).is_sound_with((old self).top()) {
    heap.has_moved_hold(old heap, (old self).top(), @top())
  }

  heap.start_call(@root)
  child = heap.visit(@root.link).children[Int(side)]
  proof children_are_in_use(heap, @root.link)
  heap.move_root(edit @root, child)
}

// Passes each item to `visit`, from left to right, and stops if that fails. A subtree that's in
// several places is walked in each, so n cells can take as long as 2^n items.
pub fn CellTree.each<Item: Plain, E>(self, edit heap: CellHeap<Item>, visit: fn(Item) fails E)
    fails E {
  claim if (old heap).is_sound_with(@top()) { heap.is_only_walked(old heap) }

  heap.walk(@root, visit)
}
