// Structures that are each paired with a plain value, which is changed in the same ways.

import ./cell_array { CellArray }
import ./cell_list { CellList }
import ./cell_map { CellMap }
import ./cell_tree { CellTree }
import ./heap { CellHeap, Full, Link }
import ./helpers { Found, levels_under, stopped_walk_limit }

// A model's places, which are a map's keys, are below this.
pub const place_count = 24

pub type Kind = list | array | map | tree
pub type PlainTree = empty | node(PlainTree, Int, PlainTree)

pub type Twin =
  | list(CellList<Int>, List<Int>)
  | array(CellArray<Int>, List<Int>)
  | map(CellMap<Int>, Map<Int, Int>)
  | tree(CellTree<Int>, PlainTree)

// Only lists and arrays can be built in one call, so the others start empty.
pub fn Twin.new(edit heap: CellHeap<Int>, kind: Kind, items: [Int]) -> Twin fails Full {
  twin: Twin = match kind {
    :list => :list(CellList<Int>.of(edit heap, items), copy items)
    :array => :array(CellArray<Int>.of(edit heap, items), copy items)
    :map => :map(CellMap<Int>.new(edit heap), Map())
    :tree => :tree(CellTree<Int>.new(edit heap), :empty)
  }

  expect heap.steps().last <= 6 * items.size
  twin
}

pub fn Twin.share(self, edit heap: CellHeap<Int>) -> Twin {
  match self {
    :list(list, plain) => :list(list.share(edit heap), plain)
    :array(array, plain) => :array(array.share(edit heap), plain)
    :map(map, plain) => :map(map.share(edit heap), plain)
    :tree(tree, plain) => :tree(tree.share(edit heap), plain)
  }
}

pub fn Twin.release(take self, edit heap: CellHeap<Int>) {
  match take self {
    :list(list, _) => list.release(edit heap)
    :array(array, _) => array.release(edit heap)
    :map(map, _) => map.release(edit heap)
    :tree(tree, _) => tree.release(edit heap)
  }

  expect heap.steps().last <= 1
}

pub fn Twin.top(self) -> Link {
  match self {
    :list(list, _) => list.root.link
    :array(array, _) => array.root.link
    :map(map, _) => map.root.link
    :tree(tree, _) => tree.root.link
  }
}

// Adds or replaces an item. `place` chooses where, if there's a choice.
pub fn Twin.write(edit self, edit heap: CellHeap<Int>, place: Int, item: Int) fails Full {
  match edit self {
    :list(list, plain) => {
      list.push_front(edit heap, item)
      expect heap.steps().last <= 3
      plain.insert(0, item)
    }
    :array(array, plain) => if place < plain.size {
      array.set(edit heap, place, item)
      expect heap.steps().last <= array_step_limit(plain.size)
      plain[place] = item
    } else {
      array.push(edit heap, item)
      expect heap.steps().last <= array_step_limit(plain.size)
      plain.push(item)
    }
    :map(map, plain) => {
      map.put(edit heap, place, item)
      plain[place] = item
    }
    :tree(tree, plain) => {
      // The new top has the old tree on its left. Its right side is the old top's, which is always
      // empty, so the model's trees have only left sides. `tree_of` in helpers.tests makes others.
      left = tree.share(edit heap)
      var right = tree.share(edit heap)
      if not right.is_empty() { right.descend(edit heap, :right) }
      joined = CellTree<Int>.node(edit heap, take left, item, take right)
      expect heap.steps().last <= 3
      replace(edit tree, take joined).release(edit heap)
      plain = :node(plain, item, plain.subtree(is_left: false))
    }
  }
}

pub fn Twin.remove(edit self, edit heap: CellHeap<Int>, place: Int) fails Full {
  match edit self {
    :list(list, plain) => {
      expect list.pop_front(edit heap) == plain.first()
      expect heap.steps().last <= 3
      if not plain.is_empty() { plain.remove(0) }
    }
    :array(array, plain) => {
      item = array.pop(edit heap)
      expect heap.steps().last <= array_step_limit(plain.size)
      expect item == plain.pop()
    }
    :map(map, plain) => {
      item = map.remove(edit heap, place)
      expect item == plain.swap_remove(place)
    }
    :tree(tree, plain) => if not tree.is_empty() {
      is_left = place % 4 != 0
      tree.descend(edit heap, if is_left { :left } else { :right })
      expect heap.steps().last <= 3
      plain = plain.subtree(is_left)
    }
  }
}

// Puts the detour in front, if both are lists.
pub fn Twin.prepend(edit self, edit heap: CellHeap<Int>, edit detour: Twin) fails Full {
  if edit self is :list(list, plain) and edit detour is :list(front, plain_front) {
    list.prepend(edit heap, edit front)
    expect heap.steps().last <= 16 * plain_front.size + 16
    plain = replace(edit plain_front, []) + plain
  }
}

// Stops a walk at the item in this place, if there is one.
pub fn Twin.walk_to(self, edit heap: CellHeap<Int>, place: Int) {
  levels = levels_under(edit heap, @top())
  heap.reset_steps()  // Finding the levels isn't part of the action.
  var passed = 0, was_stopped = false
  @each(edit heap, () => {
    passed += 1
    if passed > place { fail Found { item: place } }
  }) catch _ {
    was_stopped = true
  }

  expect passed == min(place + 1, @size()) and was_stopped == (place < @size())
  limit = if was_stopped and self is not :list(_, _) {
    stopped_walk_limit(passed, levels)
  } else {
    2 * passed
  }

  expect heap.steps().last <= limit
}

fn Twin.size(self) -> Size {
  match self {
    :list(_, plain) => plain.size
    :array(_, plain) => plain.size
    :map(_, plain) => plain.size
    :tree(_, plain) => plain.items().size
  }
}

fn Twin.each(self, edit heap: CellHeap<Int>, visit: fn() fails Found) fails Found {
  match self {
    :list(list, _) => list.each(edit heap, _ => visit())
    :array(array, _) => array.each(edit heap, _ => visit())
    :map(map, _) => map.each(edit heap, (_, _) => visit())
    :tree(tree, _) => tree.each(edit heap, _ => visit())
  }
}

pub fn Twin.expect_alike(self, edit heap: CellHeap<Int>) {
  var items = List<Int>()
  match self {
    :list(list, plain) => {
      list.each(edit heap, item => items.push(item))
      expect items == plain and list.size == plain.size and heap.steps().last == items.size
    }
    :array(array, plain) => {
      array.each(edit heap, item => items.push(item))
      expect items == plain and array.size == plain.size and heap.steps().last == 2 * items.size
      for index, item in plain {
        expect array.get(edit heap, index) == item
        expect heap.steps().last <= u64(plain.size).bit_width()
      }
    }
    :map(map, plain) => {
      map.each(edit heap, (_, item) => items.push(item))
      expect items.sorted() == plain.values().sorted() and map.size == plain.size
      expect heap.steps().last == 2 * items.size
      for key in -1..=place_count { expect map.get(edit heap, key) == plain.get(key) }
    }
    :tree(tree, plain) => {
      tree.each(edit heap, item => items.push(item))
      expect items == plain.items() and heap.steps().last == 2 * items.size
    }
  }
}

fn array_step_limit(size: Size) -> Int { 14 * (u64(size).bit_width() + 1) }

fn PlainTree.subtree(self, is_left: Bool) -> PlainTree {
  :node(left, _, right) = self else return :empty
  if is_left { left } else { right }
}

fn PlainTree.items(self) -> List<Int> {
  :node(left, item, right) = self else return []
  left.items() + [item] + right.items()
}
