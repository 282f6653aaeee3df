# Notes

## Open questions
- **What is a step?** SPEC.md doesn't say. Here it's one visit to one cell.
- **Does the garbage that's "still waiting" include what hangs beneath the queue?** Versions share cells, so that number can't be known without a walk. The heap gives both: the length of the queue at once, and the exact total by a walk that a program has to ask for.

## Rules that must always hold
1. Taking or releasing one cell never costs more than a fixed number of steps, whatever hangs beneath it.
2. I'm refused a cell only when every cell is reachable from something that I hold.
3. A structure that can't be completed gives back everything it took, and a change that's refused changes nothing.
4. What I hold never changes or disappears because of what's done to another structure or version.
5. No cell is ever lost: once I've released everything, I can use every cell again.
6. Tidying never takes more steps than I offered.
7. The numbers that I'm shown, of steps and of garbage, are true.
