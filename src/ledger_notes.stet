// Calls that change only the ledger. Proofs need them, and they do nothing in a built program.

part of heap

// Notes that a cell takes over the caller's holds on `pair`, and that the caller gets the cell's.
internal inline fn CellHeap.note_holds(edit self, link: Link, pair: ProofOnly<Pair>) {
  claim if (old self).is_balanced() and (old self).can_hold(link, pair) { @is_balanced() }
  claim @ledger == (old @ledger).with_holds(link, pair)
  claim @handles().size == (old self).handles().size and every each in 1..@handles().size {
    @handles()[each]
      == (old self).handles()[each]
        + times_in((old @ledger).holds_of(link), each)
        - times_in(pair, each)
  }

  proof if link < @ledger.holds.size { ledger.parents_after_change(@ledger.holds, link, pair) }
  @ledger = proof_only(@ledger.with_holds(link, pair))
}

// Makes the ledger's levels exact, so that steps which are counted against them are too.
internal inline fn CellHeap.note_exact_levels(edit self) {
  claim if (old self).is_sound() { @is_sound() }
  claim every link in 0..@ledger.levels.size {
    @ledger.levels_of(link) == (old @ledger).height(link)
  }

  proof if @is_sound() { ledger.heights_are_layered(@ledger) }
  @ledger = proof_only(@ledger.with_exact_levels())
}

// Raises the levels of the cells that only the handle on `top` reaches, so that any of them may
// hold `child`, which another handle holds.
internal inline fn CellHeap.note_room_above(edit self, top: Link, child: Link) {
  spec is_ready = (old self).is_sound() and (old self).are_held([top, child])
  claim if is_ready { @is_sound() }
  claim @ledger == Ledger { ..old @ledger, levels: @ledger.levels }
  claim if is_ready {
    every link in 1..@cells.size {
      if @is_private(top, link) { @ledger.levels_of(link) > @ledger.levels_of(child) }
    }
  }

  proof if is_ready { reached_cells_are_kept(self, self, @others(top), child) }
  spec kept = @cells_reached_by(@others(top))
  @ledger = proof_only(@ledger.with_rest_raised(kept, @ledger.levels_of(child)))
}
