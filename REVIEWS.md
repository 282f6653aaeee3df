# Reviews

## 2027-01-08, at d82ebcd
**No bug found.** All of this was tried from a separate program that added the package, in built code.

- **Random calls** on every kind of structure and cursor, against plain lists and maps: 4.5 million actions, of which 271,630 were refused, for each of eight item types, including optionals, an empty record and 320-byte items. Heaps had 0 to 1,000 cells and up to 80 handles, and keys were extreme, crowded in the cache, or chosen to make a map deep. No answer was wrong, and no cell was lost.
- **Large structures:** maps of a million keys in twelve patterns, which had 21 to 33 levels, a path of ten million put in front of itself, and a cursor on a tree of five million levels. A detour of three took the same steps, and about the same time, in front of one item and of ten million.
- **About 40 ways to misuse a handle,** such as dropping it inside a collection or on a failure, passing one list as both path and detour, or using the heap inside `each`. The compiler refused each.
- **README.md's three examples,** which print what they say, and a release of the demo.

### For the owner to decide
Each of these was seen, and could hurt a user. All but the last are documented.

1. **Two heaps with the default id can be mixed up without warning.** Make the list 1, 2 in heap A and 8, 9 in heap B, with 4 cells each. The first, read with B, gives 8, 9. Release it with B and make the list 5 there, and B's own list gives just 5, with size 2. Should `id:` have to be given?
2. **A detour that a cursor holds is refused in a full heap.** In 5 cells, build the path 30, 40, 50 and the detour 10, 20, and open a cursor on the detour. `prepend` fails with 2 needed and 0 available, and works once the cursor is released. This is the open question in NOTES.md.
3. **A refused `CellTree.node` costs the caller both subtrees.** In 2 cells, joining a tree of 2 under a new item fails, and that tree is then garbage. Rule 3 in NOTES.md says that a refused change changes nothing, and doesn't give this exception.
4. **A tree that fills the heap may be readable only all at once.** In 2 cells, a cursor on a node with a left leaf is refused at its first ask.
5. **A request that could never fit frees all the garbage before it's refused.** With 20 million cells of garbage, `filled_by` for more than the heap's capacity took 39,999,999 steps to fail.
6. **An array that was never shared can cost as much as a shared one.** With 2^20 items and 30 spare cells, `set` at index 0 takes 22 steps, but 119 straight after a `pop`. That's within the limit of 294, but README.md suggests "about 1 or 2 for each level if nothing is shared", and only for `prepend` does it say that garbage counts as sharing.

### What's called proved
In a copy, `stet prove` still passed with three slips together: `pop_front` returned the wrong item, a map gave back every key wrong, and an unshared `prepend` took an extra step. README.md could be read as calling those proved, and the next commit corrects it.

## 2027-01-08, a second review, at f6efd92
**One minor bug, in a limit on steps.** No item was wrong, and no cell was lost.

### Bug: an `each` that's stopped early goes over its limit
- **Input:** in a heap of 1,000,000 cells, start with an empty tree, and a million times make it the left side of a new `node` whose right side is empty. Call `each` with a function that fails at the first item, as a search would once it had found it.
- **The right answer:** at most 2 steps. README.md's table allows `each` "2 for each item that it passes", and it passed one. Stopping it by a failure is a documented use, and the table doesn't say that the limit is only for a whole walk.
- **What it did:** `steps().last` was 1,000,001, and the call took 4 ms. Stopped at the first item, the array 1, 2 takes 3 steps, an array of a million 21, and a map of the keys 0 to 999,999 takes 20. A list takes 1.

It's minor because none of these is more than the whole walk would be allowed.

### Tried, and found right
All but the benchmarks ran in a separate program that added the package.

- **Maps of 65 levels in a full heap,** in three shapes. Each key was removed and replaced, with the map wholly or partly shared, with a handle or only with garbage. Cells were given back one at a time, and each refused change went in at exactly the number that `Full` had asked for.
- **Other builds.** Those maps, and a checked run through every kind of structure with extreme keys and items, gave the same answers and steps in a plain build, a release, JavaScript and Wasm. So did that run in 16 tasks, each with its own heap. The program builds for 64-bit ARM, but wasn't run there.
- **Memory,** for ten item types of 1 to about 19,200 bytes, including blanks that are `none` or an empty case. Filling a heap took at most 4 KB more than making it had.
- **The cache,** with a place taken and given up 140 million times, and floats such as -0 and NaN, which keep their bits whether they're cached or not.
- **16 more misuses,** such as a heap of a similar item type, a handle as an item or in a `Frozen`, and a `filled_by` whose function can fail. The compiler refused each.
- **Speed before and after `prepend` was added.** Twelve alternating runs of bench/main.stet at 455c0e8 and now showed no difference beyond the noise, which was about 20%.

### For the owner to decide
These are documented, but could hurt a user. The first review's six are still open.

7. **Showing how much garbage is waiting pauses the program for longer than freeing it all.** After a map of a million keys is released, `count_garbage` takes 3,999,998 steps and about 250 ms, where tidying to the end takes 1,999,999 and about 65 ms. The only quick figure, `queued_cells`, is 1. Is that what SPEC.md means by showing it?
8. **Going through a map with a cursor to remove entries needs spare cells, just when a program is trying to get some.** Put the keys 0 to 999 in a map, open a cursor, and remove each even key as it's given. All 500 removals are refused in a heap of 1,000 cells, 220 in one of 1,250, and none in one of 1,500.
9. **An array can go uncached in a heap that's little more than half full.** In 100,000 cells, build an array of 55,000 items and then one of 1,000. A `get` on the second takes 9 steps on average, and not 1, though there are only two handles. README.md warns only of "a crowded cache".
