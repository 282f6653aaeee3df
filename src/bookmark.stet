// A place in an array or a map, for their cursors.
//
// These have few levels, so the way back up fits in the bookmark and needs no cell. It holds only
// the top cell, as a handle does, and that keeps any change from writing to the cells beneath.

import ./heap { CellHeap, Link, Root, no_cell }
import ./route { max_levels }

internal type Bookmark {
  pub readonly root: Root,
  // The top of the cells that come next, or no_cell if an ancestor does.
  subtree: Link,
  // The first `depth` are the cells above whose items are still to come, from the top down.
  ancestors: [Link; max_levels] = [no_cell; max_levels],
  depth: Int = 0,
}

// This is the whole of an array's or a map's `cursor`.
internal fn Bookmark.open<Item: Plain>(edit heap: CellHeap<Item>, root: Root) -> Bookmark {
  Bookmark { root: heap.share_root(root), subtree: root.link }
}

internal fn Bookmark.share<Item: Plain>(self, edit heap: CellHeap<Item>) -> Bookmark {
  Bookmark { ..self, root: heap.share_root(@root) }
}

// Visits the next cell, and returns it. After the last, it lets go of the top cell.
internal inline fn Bookmark.advance<Item: Plain>(edit self, edit heap: CellHeap<Item>) -> Link? {
  claim heap.steps().last <= max_levels + 1
  claim @root.link == if result is none { no_cell } else { old @root.link }
  claim if (old heap).is_sound_with(old @root.link) {
    heap.has_moved_hold(old heap, old @root.link, @root.link)
  }

  heap.start_call(@root)
  while @subtree != no_cell {
    invariant heap.spent() == 0 or heap.spent() <= @depth <= max_levels

    @ancestors[@depth] = @subtree
    @depth += 1
    @subtree = heap.visit(@subtree).children[0]
  }

  if @depth == 0 {
    heap.move_root(edit @root, no_cell)
    return none
  }

  @depth -= 1
  link = @ancestors[@depth]
  @subtree = heap.visit(link).children[1]
  link
}
