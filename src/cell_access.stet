// Reading and writing the cells that are in use, and counting the steps of that.

part of heap

// This is part of the step that then visits the cell.
internal fn CellHeap.is_shared(self, link: Link) -> Bool { @cells[link].holders > 1 }

// Reads a cell.
internal fn CellHeap.visit(edit self, link: Link) -> Cell {
  @meter.count_step()
  @cells[link]
}

// Reads the rest of a cell that's being visited.
internal fn CellHeap.contents_of(self, link: Link) -> Contents<Item> { @contents[link] }

// Reads the payload of a cell that's being visited.
internal inline fn CellHeap.payload_of(self, link: Link) -> Payload<Item> {
  Payload<Item>.of_cell(@cells[link], @contents[link])
}

// Visits a cell only for its item.
internal fn CellHeap.visit_item(edit self, link: Link) -> Item {
  @meter.count_step()
  @contents[link].item
}

// Counts the step of a call that the cache answered.
internal fn CellHeap.count_cache_hit(edit self) { @meter.count_step() }

// Overwrites a link. The caller gives up a hold on `child`, and gets any that the link had.
internal fn CellHeap.set_child(edit self, link: Link, side: Int, child: Link) {
  require link < @cells.size and @cells[link].holders == 1

  spec is_ready = (old self).can_set_child(link, side, child)
  claim if is_ready { @has_new_child(old self, link, side, child) }

  @meter.count_step()
  proof if is_ready { ledger.room_keeps_layers(@ledger, link, child) }
  @ledger = proof_only(@ledger.with_room_for(link, child))
  @cells[link].children[side] = child
  prove if is_ready { @is_balanced() and @can_hold(link, @cells[link].children) }
  @note_holds(link, proof_only(@children_of(link)))
}

internal fn CellHeap.set_item(edit self, link: Link, item: Item) {
  require link < @cells.size and @cells[link].holders == 1
  claim if (old self).is_sound() { @is_sound() and @only_writes(old self, link, link) }

  @meter.count_step()
  @contents[link].item = item
}

internal fn CellHeap.set_payload(edit self, link: Link, payload: Payload<Item>) {
  require link < @cells.size and @cells[link].holders == 1
  claim if (old self).is_sound() { @is_sound() and @only_writes(old self, link, link) }

  @meter.count_step()
  @cells[link].link_or_hash = payload.link_or_hash
  @contents[link] = payload.contents
}
