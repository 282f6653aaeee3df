# Reviews

## 2027-01-08, at d82ebcd
**No bug found.** All of this was tried from a separate program that added the package, in built code.

- **Random calls** on every kind of structure and cursor, against plain lists and maps: 4.5 million actions, of which 271,630 were refused, for each of eight item types, including optionals, an empty record and 320-byte items. Heaps had 0 to 1,000 cells and up to 80 handles, and keys were extreme, crowded in the cache, or chosen to make a map deep. No answer was wrong, and no cell was lost.
- **Large structures:** maps of a million keys in twelve patterns, which had 21 to 33 levels, a path of ten million put in front of itself, and a cursor on a tree of five million levels. A detour of three took the same steps, and about the same time, in front of one item and of ten million.
- **About 40 ways to misuse a handle,** such as dropping it inside a collection or on a failure, passing one list as both path and detour, or using the heap inside `each`. The compiler refused each.
- **README.md's three examples,** which print what they say, and a release of the demo.

### For the owner to decide
Each of these was seen, and could hurt a user. All but the last are documented.

1. **Two heaps with the default id can be mixed up without warning.** Make the list 1, 2 in heap A and 8, 9 in heap B, with 4 cells each. The first, read with B, gives 8, 9. Release it with B and make the list 5 there, and B's own list gives just 5, with size 2. Should `id:` have to be given?
2. **A detour that a cursor holds is refused in a full heap.** In 5 cells, build the path 30, 40, 50 and the detour 10, 20, and open a cursor on the detour. `prepend` fails with 2 needed and 0 available, and works once the cursor is released. This is the open question in NOTES.md.
3. **A refused `CellTree.node` costs the caller both subtrees.** In 2 cells, joining a tree of 2 under a new item fails, and that tree is then garbage. Rule 3 in NOTES.md says that a refused change changes nothing, and doesn't give this exception.
4. **A tree that fills the heap may be readable only all at once.** In 2 cells, a cursor on a node with a left leaf is refused at its first ask.
5. **A request that could never fit frees all the garbage before it's refused.** With 20 million cells of garbage, `filled_by` for more than the heap's capacity took 39,999,999 steps to fail.
6. **An array that was never shared can cost as much as a shared one.** With 2^20 items and 30 spare cells, `set` at index 0 takes 22 steps, but 119 straight after a `pop`. That's within the limit of 294, but README.md suggests "about 1 or 2 for each level if nothing is shared", and only for `prepend` does it say that garbage counts as sharing.

### What's called proved
In a copy, `stet prove` still passed with three slips together: `pop_front` returned the wrong item, a map gave back every key wrong, and an unshared `prepend` took an extra step. README.md could be read as calling those proved, and the next commit corrects it.
