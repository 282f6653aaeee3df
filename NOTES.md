# Notes

## Open questions
None.

## Rules that must always hold
1. Taking or releasing one cell never costs more than a fixed number of steps, whatever hangs beneath it.
2. I'm refused a cell only when every cell is reachable from something that I hold.
3. A structure that can't be completed gives back everything it took, and a change that's refused changes nothing. A refused join of two trees releases both, so to keep them I share them first.
4. What I hold never changes or disappears because of what's done to another structure or version.
5. No cell is ever lost: once I've released my cursors and structures, at whatever point, I can use every cell again.
6. Tidying never takes more steps than I offered.
7. The numbers that I'm shown, of steps and of garbage, are true.
8. A cursor gives all the items of the version that I opened, in order, with none missed or repeated, whatever else I do with the heap, and even after a refusal.
9. No call on a cursor takes more than a fixed number of steps.
10. Once I've put a detour in front of a path, the path gives the detour's items and then its own, in order, with none missed or repeated.
11. A long path makes that call no slower.
12. No heap gets an id that I didn't choose.
13. Every call keeps to its limit in README.md, also when it's stopped early.
14. Counting garbage, wherever the count stops, gives a true answer, changes nothing that I hold, and loses no cell.

## Other rules
- A step is one visit to one cell, to read or to write it, or one answer from the cache. Prefetching and keeping the cache up to date aren't counted, and add at most a fixed amount of work to each step and each call.
- Garbage is shown in both ways: the length of the queue at once, and the exact total by a walk that a program has to ask for.
- Heaps' ids are the caller's to choose, since the package should need nothing from the system.
- A new cell is taken from the garbage before the free cells, and the newest garbage goes first.
- A call that needs several cells first takes apart enough garbage to be sure of them. So a refused call leaves no earlier garbage waiting, and `Full` says exactly how many cells were needed and available.
- Reading a size, a count of cells or the steps isn't a call to the meter, and leaves `last` as it was. `count_garbage` is one, and so is `count_garbage_up_to`, which takes no step if the queue alone reaches its limit.
- The cache never changes an answer or a count of cells. It only lowers the steps of a `get`, or of a `remove` whose key is absent.
- A cell that dies in an array's `pop` holds no other, so it's a dead top cell of its own in `queued_cells`.
- The item at which a walk is stopped counts as passed.
- `get` returns none for an index that's out of range.
- A heap has at most 2^32 - 1 cells, and a cell at most that many holders.
- Opening, sharing or releasing a cursor may take at most 2 steps, an ask 70, and going right through 16 for each item and 16 more. README.md gives the lower limits that the package keeps to.
- An ask that's refused takes a step, which isn't part of the limit on going right through, since a program can repeat it any number of times.
- A cursor on an array, a map or a tree holds its whole version until it answers "finished", and not just until its last item.
- A tree's cursor answers "not yet" once for each item that has anything on its left, and only those asks borrow a cell. A cell that it gives back is garbage, like any other that's released.
- Putting a detour in front of a path may take at most 16 steps for each of the detour's items, and 16 more.
- That call needs one cell for each of the detour's items that another handle or a cursor holds, even if that's the path. It needs none for what only garbage holds, or if the path is empty.
- Cells of a detour that garbage still holds, as it does after a `pop_front`, are copied if there's room. The originals are then garbage, so as many cells are available as before.
