# Notes

## Open questions
- **Should a heap notice another heap's structure without being given an id?** SPEC.md speaks of one heap. Here ids are the caller's to choose, and are 0 by default. With two such heaps, a structure that's passed the wrong one reads and frees the other's cells with no panic, which breaks rules 4 and 5. A random id would catch that, but every user would have to grant the package `Random`, and it now needs nothing from the system. Making `id:` required would break existing callers, and still allow equal ones.
- **What is a step?** SPEC.md doesn't say. Here it's one visit to one cell, or one answer from the cache. Prefetching and keeping the cache up to date aren't counted, and add at most a fixed amount of work to each step and each call.
- **Does the garbage that's "still waiting" include what hangs beneath the queue?** Versions share cells, so that number can't be known without a walk. The heap gives both: the length of the queue at once, and the exact total by a walk that a program has to ask for.

## Rules that must always hold
1. Taking or releasing one cell never costs more than a fixed number of steps, whatever hangs beneath it.
2. I'm refused a cell only when every cell is reachable from something that I hold.
3. A structure that can't be completed gives back everything it took, and a change that's refused changes nothing.
4. What I hold never changes or disappears because of what's done to another structure or version.
5. No cell is ever lost: once I've released everything, I can use every cell again.
6. Tidying never takes more steps than I offered.
7. The numbers that I'm shown, of steps and of garbage, are true.

## Other rules
- A new cell is taken from the garbage before the free cells, and the newest garbage goes first.
- A call that needs several cells first takes apart enough garbage to be sure of them. So a refused call leaves no earlier garbage waiting, and `Full` says exactly how many cells were needed and available.
- Reading a size, a count of cells or the steps isn't a call to the meter, and leaves `last` as it was. `count_garbage` is one.
- The cache never changes an answer or a count of cells. It only lowers the steps of a `get`, or of a `remove` whose key is absent.
- `get` returns none for an index that's out of range.
- A heap has at most 2^32 - 1 cells, and a cell at most that many holders.
