// A place in an array or a map, for their cursors.
//
// These have few levels, so the way back up fits in the bookmark and needs no cell. It holds only
// the top cell, as a handle does, and that keeps any change from writing to the cells beneath.

import ./heap {
  CellHeap, Link, Rest, Root, Version, comes_up, goes_down, is_among, no_cell,
  reached_cells_are_kept, starts_at_top, version_stays,
}
import ./route { max_levels }

internal type Bookmark<Item: Plain> {
  pub readonly root: Root,
  // The top of the cells that come next, or no_cell if an ancestor does.
  subtree: Link,
  // The first `depth` are the cells above whose items are still to come, from the top down.
  ancestors: [Link; max_levels] = [no_cell; max_levels],
  depth: Int = 0,
  version: ProofOnly<Version<Item>>,
}

internal spec fn Bookmark.rest(self) -> Rest<Item> { @version.rest(@subtree, @waiting()) }

// Whether the heap has all that the bookmark has yet to give, beneath the cell that it holds.
internal spec fn Bookmark.is_in(self, heap: CellHeap<Item>) -> Bool {
  0 <= @depth <= max_levels
    and if @root.link == no_cell {
      @subtree == no_cell and @depth == 0
    } else {
      @version.top == @root.link and @version.has_place(heap, @subtree, @waiting())
    }
}

spec fn Bookmark.waiting(self) -> [Link] { @ancestors[..@depth.clamp(0, max_levels)] }

// This is the whole of an array's or a map's `cursor`.
internal fn Bookmark.open(edit heap: CellHeap<Item>, root: Root) -> Bookmark<Item> {
  spec is_ready = (old heap).is_sound_with(root.link)
  claim if is_ready { result.is_in(heap) }
  claim if is_ready { identical(result.rest(), (old heap).all_under(root.link)) }

  proof if is_ready { starts_at_top(heap, root.link) }
  spec version = heap.version(root.link)
  Bookmark { root: heap.share_root(root), subtree: root.link, version: proof_only(version) }
}

internal fn Bookmark.share(self, edit heap: CellHeap<Item>) -> Bookmark<Item> {
  Bookmark { ..self, root: heap.share_root(@root) }
}

// Visits the next cell, and returns it. After the last, it lets go of the top cell.
internal inline fn Bookmark.advance(edit self, edit heap: CellHeap<Item>) -> Link? {
  claim heap.steps().last <= max_levels + 1
  claim @root.link == if result is none { no_cell } else { old @root.link }
  claim if (old heap).is_sound_with(old @root.link) {
    heap.has_moved_hold(old heap, old @root.link, @root.link)
  }

  spec is_ready = (old self).is_in(old heap)
  claim if is_ready { @is_in(heap) }
  claim if is_ready and result is none { (old self).rest().cells == [] and @rest().cells == [] }
  claim if is_ready and result is some(link) {
    @rest().comes_after((old self).rest(), heap.contents_of(link).item)
      and (old self).rest().cells[0] == link
  }

  heap.start_call(@root)
  while @subtree != no_cell {
    invariant heap.spent() == 0 or heap.spent() <= @depth <= max_levels
    invariant if is_ready { @is_in(old heap) and identical(@rest(), (old self).rest()) }

    proof if is_ready { goes_down(@version, old heap, @subtree, @waiting()) }
    @ancestors[@depth] = @subtree
    @depth += 1
    @subtree = heap.visit(@subtree).children[0]
  }

  if @depth == 0 {
    heap.move_root(edit @root, no_cell)
    return none
  }

  @depth -= 1
  link = @ancestors[@depth]
  proof if is_ready { comes_up(@version, old heap, link, @waiting()) }
  @subtree = heap.visit(link).children[1]
  link
}

// No call on another handle takes a bookmark's cells from it.
internal proof fn bookmark_stays<Item: Plain>(
  bookmark: Bookmark<Item>,
  before: CellHeap<Item>,
  after: CellHeap<Item>,
  handles: [Int],
) {
  require before.is_sound(), before.has_handles(handles), after.keeps_items(before, handles)
  require bookmark.is_in(before), is_among(handles, bookmark.root.link)
  claim bookmark.is_in(after)

  if bookmark.root.link != no_cell {
    reached_cells_are_kept(before, after, handles, bookmark.root.link)
    version_stays(bookmark.version, before, after, before.cells_reached_by(handles))
  }
}
