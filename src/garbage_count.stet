// Counting the garbage without freeing it. count_rules.stet says why the count is true.

part of heap

// Counts all of the garbage, including what hangs beneath the queue, and frees none. It takes up to
// six steps for each cell that it counts, so it's for a status screen and not for a control loop.
pub fn CellHeap.count_garbage(edit self) -> Size {
  spec was_sound = (old self).is_sound()
  claim if was_sound {
    result == @capacity() - @free_cells() - (old self).reachable_cells()
  }

  claim if was_sound { @is_undisturbed(old self) }
  claim identical(@cache, old @cache)
  claim @free_cells() == (old self).free_cells() and @queued_cells() == (old self).queued_cells()
  claim @steps().last <= 6 * result

  @count_garbage_up_to(Int.max_value())
}

// Returns the smaller of `limit` and the count of all the garbage. It takes up to six steps for
// each cell in that answer, however much more is waiting.
pub fn CellHeap.count_garbage_up_to(edit self, limit: Int) -> Size {
  require limit >= 0

  spec was_sound = (old self).is_sound()
  claim if was_sound {
    result == min(limit, @capacity() - @free_cells() - (old self).reachable_cells())
  }

  claim if was_sound { @is_undisturbed(old self) }
  claim identical(@cache, old @cache)
  claim @free_cells() == (old self).free_cells() and @queued_cells() == (old self).queued_cells()
  claim @steps().last <= 6 * result

  proof if was_sound { nothing_is_aside(self) }
  proof if was_sound { dead_cells_are_garbage(self, self) }
  @meter.start_call()
  if @queue.size >= limit { return limit }

  // Release what the garbage holds, to see which cells would die.
  queued = replace(edit @queue, Stack {})
  proof ledger.setting_queue_aside(@ledger.places)
  @ledger = proof_only(Ledger { ..@ledger, places: ledger.with_queue_aside(@ledger.places) })
  var rest = copy queued, beneath = Stack {}
  while rest.size > 0 {
    invariant if was_sound { @is_counting(old self, rest, beneath) and beneath.size == 0 }
    invariant @spent() <= 3 * (queued.size - rest.size)

    spec (earlier, waiting) = (self, rest)
    proof if was_sound { can_let_go(old self, self, rest, beneath) }
    @release_children(rest.pop(@cells))
    proof if was_sound {
      one_more_lets_go(old self, earlier, self, waiting, rest, beneath)
    }
  }

  while @queue.size > 0 and beneath.size < limit - queued.size {
    invariant beneath.size <= limit - queued.size
    invariant if was_sound { @is_counting(old self, rest, beneath) }
    invariant @spent() <= 3 * (queued.size + beneath.size)

    spec (earlier, found) = (self, beneath)
    proof if was_sound { can_let_go(old self, self, rest, beneath) }
    link = @dequeue()
    spec dequeued = self
    beneath.push(edit @cells, link)
    proof if was_sound {
      one_more_is_found(old self, earlier, dequeued, self, rest, found, beneath)
    }
  }

  // Any cells that the limit left in the queue come back to life too, as their parents hold them.
  spec counted = self
  proof if was_sound { dead_cells_are_garbage(old self, self) }
  proof if was_sound and @queue.size == 0 { garbage_is_aside(old self, self, rest, beneath) }
  proof if was_sound { can_restore_queue(old self, self, rest, beneath) }
  @restore_holds(queued)
  spec halfway = self
  proof if was_sound { can_restore_rest(old self, counted, self, rest, beneath) }
  @restore_holds(beneath)
  spec restored = self
  @queue = queued
  @ledger = proof_only(old @ledger)
  proof if was_sound {
    all_is_restored(old self, counted, halfway, restored, self, rest, beneath)
  }

  Int(queued.size) + beneath.size
}

// Undoes `release_children` for each of these cells.
fn CellHeap.restore_holds(edit self, parents: Stack) {
  spec is_ready = (old self).can_restore(parents)
  claim if is_ready { @has_restored(old self, parents.links) }
  claim @spent() <= (old self).spent() + 3 * parents.size

  var rest = parents
  while rest.size > 0 {
    invariant if is_ready {
      rest.is_linked(@cells) and rest.links.is_prefix_of(parents.links)
    }

    invariant if is_ready { @has_restored(old self, parents.links[rest.links.size..]) }
    invariant @spent() <= (old self).spent() + 3 * (parents.size - rest.size)

    parent = rest.pop(@cells)
    children = @visit(parent).children
    @hold(children[0])
    @hold(children[1])
    proof if is_ready { ledger.parents_after_change(@ledger.holds, parent, children) }
    @note_holds(parent, proof_only(children))
  }
}
