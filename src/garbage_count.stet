// Counting the garbage without freeing it.
//
// A count releases what the garbage holds, to see which cells would die, and then undoes that.
// count_rules.stet says why it's true. In the proofs, `first` is the heap as the count found it.

part of heap

// Counts all of the garbage, including what hangs beneath the queue, and frees none. It takes up to
// six steps for each cell that it counts, so it's for a status screen and not for a control loop.
pub fn CellHeap.count_garbage(edit self) -> Size {
  spec was_sound = (old self).is_sound()
  claim if was_sound {
    result == @capacity() - @free_cells() - (old self).reachable_cells()
  }

  claim if was_sound { @is_undisturbed(old self) }
  claim identical(@cache, old @cache)
  claim @free_cells() == (old self).free_cells() and @queued_cells() == (old self).queued_cells()
  claim @steps().last <= 6 * result

  @count_garbage_up_to(Int.max_value())
}

// Returns the smaller of `limit` and the count of all the garbage. It takes up to six steps for
// each cell in that answer, however much more is waiting.
pub fn CellHeap.count_garbage_up_to(edit self, limit: Int) -> Size {
  require limit >= 0

  spec was_sound = (old self).is_sound()
  claim if was_sound {
    result == min(limit, @capacity() - @free_cells() - (old self).reachable_cells())
  }

  claim if was_sound { @is_undisturbed(old self) }
  claim identical(@cache, old @cache)
  claim @free_cells() == (old self).free_cells() and @queued_cells() == (old self).queued_cells()
  claim @steps().last <= 6 * result

  proof if was_sound { nothing_is_aside(self) }
  proof if was_sound { dead_cells_are_garbage(self, self) }
  @meter.start_call()
  if @queue.size >= limit { return limit }

  spec first = self
  queued = @let_queue_go()
  beneath = @find_beneath(proof_only(first), most: limit - queued.size)
  proof if was_sound { dead_cells_are_garbage(first, self) }
  proof if was_sound and @queue.size == 0 { garbage_is_aside(first, self, beneath) }
  @undo_count(proof_only(first), queued, beneath)
  Int(queued.size) + beneath.size
}

// Sets the queue aside and returns it. Its cells release their children, and any of those that die
// make a new queue.
inline fn CellHeap.let_queue_go(edit self) -> Stack {
  spec was_sound = (old self).is_sound()
  claim if was_sound { @has_found(old self, Stack {}) }
  claim identical(result, old @queue) and @spent() <= (old self).spent() + 3 * result.size

  proof if was_sound { nothing_is_aside(self) }
  queued = replace(edit @queue, Stack {})
  proof ledger.setting_queue_aside(@ledger.places)
  @ledger = proof_only(Ledger { ..@ledger, places: ledger.with_queue_aside(@ledger.places) })
  var rest = copy queued
  while rest.size > 0 {
    invariant if was_sound { @is_counting(old self, rest, Stack {}) }
    invariant @spent() <= (old self).spent() + 3 * (queued.size - rest.size)

    spec (earlier, waiting) = (self, rest)
    proof if was_sound { can_let_go(old self, self, rest, Stack {}) }
    @release_children(rest.pop(@cells))
    proof if was_sound {
      one_more_lets_go(old self, earlier, self, waiting, rest, Stack {})
    }
  }

  queued
}

// Takes up to `most` cells off the new queue, and returns them. Each releases its children in turn.
inline fn CellHeap.find_beneath(edit self, first: ProofOnly<CellHeap<Item>>, most: Int) -> Stack {
  spec is_ready = first.is_sound() and (old self).has_found(first, Stack {})
  claim if is_ready { @has_found(first, result) }
  claim result.size <= max(most, 0) and (@queue.size == 0 or result.size >= most)
  claim @spent() <= (old self).spent() + 3 * result.size

  var beneath = Stack {}
  while @queue.size > 0 and beneath.size < most {
    invariant beneath.size <= max(most, 0)
    invariant if is_ready { @has_found(first, beneath) }
    invariant @spent() <= (old self).spent() + 3 * beneath.size

    spec (earlier, found) = (self, beneath)
    proof if is_ready { can_let_go(first, self, Stack {}, beneath) }
    link = @dequeue()
    spec dequeued = self
    beneath.push(edit @cells, link)
    proof if is_ready {
      one_more_is_found(first, earlier, dequeued, self, found, beneath)
    }
  }

  beneath
}

// Has all of these cells hold their children again, and puts the first queue back. Any cells that
// the limit left in the new queue come back to life too, as their parents hold them.
inline fn CellHeap.undo_count(
  edit self,
  first: ProofOnly<CellHeap<Item>>,
  queued: Stack,
  beneath: Stack,
) {
  spec is_ready = first.is_sound()
    and (old self).has_found(first, beneath)
    and identical(queued, first.queue)
    and identical(first, CellHeap {
      ..old self,
      cells: first.cells,
      queue: first.queue,
      meter: first.meter,
      ledger: first.ledger,
    })

  claim if is_ready { @is_undisturbed(first) }
  claim @spent() <= (old self).spent() + 3 * (queued.size + beneath.size)

  proof if is_ready { can_restore_queue(first, self, beneath) }
  @restore_holds(queued)
  spec halfway = self
  proof if is_ready { can_restore_rest(first, old self, self, beneath) }
  @restore_holds(beneath)
  spec restored = self
  @queue = queued
  @ledger = proof_only(first.ledger)
  proof if is_ready {
    all_is_restored(first, old self, halfway, restored, self, beneath)
  }
}

// Undoes `release_children` for each of these cells.
fn CellHeap.restore_holds(edit self, parents: Stack) {
  spec is_ready = (old self).can_restore(parents)
  claim if is_ready { @has_restored(old self, parents.links) }
  claim @spent() <= (old self).spent() + 3 * parents.size

  var rest = parents
  while rest.size > 0 {
    invariant if is_ready {
      rest.is_linked(@cells) and rest.links.is_prefix_of(parents.links)
    }

    invariant if is_ready { @has_restored(old self, parents.links[rest.links.size..]) }
    invariant @spent() <= (old self).spent() + 3 * (parents.size - rest.size)

    parent = rest.pop(@cells)
    children = @visit(parent).children
    @hold(children[0])
    @hold(children[1])
    proof if is_ready { ledger.parents_after_change(@ledger.holds, parent, children) }
    @note_holds(parent, proof_only(children))
  }
}
