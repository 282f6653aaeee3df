// How a structure's handle or a cursor starts a call, and holds its top cell.

part of heap

// What a structure's handle holds: its top cell, and which heap that's in.
internal data Root { heap_id: u32, link: Link }

// Starts a call that makes a new structure, and returns its empty root.
internal fn CellHeap.start_structure(edit self) -> Root {
  @meter.start_call()
  Root { heap_id: @id, link: no_cell }
}

// Starts a call on a structure.
internal fn CellHeap.start_call(edit self, root: Root) {
  @check_owns(root)
  @meter.start_call()
}

internal fn CellHeap.check_owns(self, root: Root) {
  if root.heap_id != @id { panic("a structure was used with a heap that isn't its own") }
}

// This is the whole of each structure's `share`.
internal fn CellHeap.share_root(edit self, root: Root) -> Root {
  claim result == root
  claim if (old self).is_sound_with(root.link) { @has_moved_hold(old self, no_cell, root.link) }

  @start_call(root)
  @hold(root.link)
  proof if (old self).is_sound_with(root.link) {
    spared(old self, self, (old self).others(no_cell), no_cell)
  }

  root
}

// This is the whole of each structure's `release`.
internal fn CellHeap.release_root(edit self, root: Root) {
  claim if (old self).is_sound_with(root.link) { @has_moved_hold(old self, root.link, no_cell) }

  @start_call(root)
  @release(root.link)
  proof if (old self).is_sound_with(root.link) {
    spared(old self, self, (old self).others(root.link), no_cell)
  }
}

// Moves a handle's hold to another cell, which may hang beneath the one that it leaves.
internal fn CellHeap.move_root(edit self, edit root: Root, to: Link) {
  claim root.link == to
  spec is_ready = (old self).is_sound_with(old root.link) and (old self).is_in_use(to)
  claim if is_ready { @has_moved_hold(old self, old root.link, to) }

  @hold(to)
  @release(replace(edit root.link, to))
  proof if is_ready {
    spared(old self, self, (old self).others(old root.link), no_cell)
  }
}
