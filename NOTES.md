# Notes

## Open questions
None.

## Rules that must always hold
1. Every call keeps to its limit on steps in README.md, also when it's stopped early. Taking or releasing one cell has a fixed limit, whatever hangs beneath it, and so has each call on a cursor. Tidying never takes more steps than I offered, and a long path makes it no slower to put a detour in front.
2. I'm refused a cell only when every cell is reachable from something that I hold.
3. A structure that can't be completed gives back everything it took, and a change that's refused changes nothing, except that a refused join of two trees releases both.
4. What I hold never changes or disappears because of what's done to another structure or version.
5. No cell is ever lost: once I've released my cursors and structures, at whatever point, I can use every cell again.
6. The numbers that I'm shown, of steps and of garbage, are true. That's so wherever a count of the garbage stops, and a count changes nothing that I hold and loses no cell.
7. A cursor gives all the items of the version that I opened, in order, with none missed or repeated, whatever else I do with the heap, and even after a refusal.
8. Once I've put a detour in front of a path, the path gives the detour's items and then its own, in order, with none missed or repeated.
9. No heap gets an id that I didn't choose.

## Other rules
**Cells**
- A heap has at most 2^32 - 1 cells, and a cell at most that many holders.
- A new cell is taken from the garbage before the free cells, and the newest garbage goes first.
- A call that needs several cells first takes apart enough garbage to be sure of them. So a refused call leaves no earlier garbage waiting, and `Full` says exactly how many cells were needed and available.
- A cell that dies in an array's `pop` holds no other, so it's a dead top cell of its own in `queued_cells`.
- `prepend` needs one cell for each of the detour's items that another handle or a cursor holds, even if that's the path. It needs none for those that only garbage holds, as after a `pop_front`, but copies them if there's room. The originals are then garbage, so as many cells are available as before.

**Steps**
- Prefetching and keeping the cache up to date aren't counted as steps, and add at most a fixed amount of work to each step and each call.
- Reading a size, a count of cells or the steps isn't a call to the meter, and leaves `last` as it was. `count_garbage` is one, and so is `count_garbage_up_to`, which takes no step if the queue alone reaches its limit.
- The item at which a walk is stopped counts as passed.
- The step of an ask that's refused isn't part of the limit on going right through, since a program can repeat it any number of times.

**Reading**
- `get` returns none for an index that's out of range.
- The cache never changes an answer or a count of cells. It only lowers the steps of a `get`, or of a `remove` whose key is absent.
- A tree's cursor answers "not yet" once for each item that has anything on its left, and only those asks borrow a cell. A cell that it gives back is garbage, like any other that's released.
- A cursor on an array, a map or a tree holds its whole version until it answers "finished", and not just until its last item.
