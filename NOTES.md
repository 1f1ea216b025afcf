# Notes

## Open questions
- Should a reset go on past an erase that didn't take? The ticket says to drop the remaining steps, so README.md does too. But a cell that won't erase in the idle block then keeps the value in the other block, at every retry. Going on would remove it, though a cut meanwhile could leave any value.

## Rules that must always hold
1. An update never clears a bit, except by a durable layout's erase step.
2. After a finished update, the cells read as exactly the new value.
3. Writing the value that's already there uses nothing, even when the cells are worn out, or after a power cut.
4. Without power cuts, an erase is never demanded before the guaranteed number of writes has been made, except by a reset.
5. A layout guarantees at least as many writes as were asked for.
6. Erased cells read as 0 and take any value, so one erase is always enough.

For durable layouts, where a reset is an update to 0 but isn't a write:

7. If the blocks began erased, then wherever an update is cut, and whatever cuts came before, they read as the value that they had just before that update, or as its new value.
8. An update has at most four steps, and unless it's a reset, at most one is an erase. Each step that isn't an erase sets clear cells in one block.
9. Without cuts, the blocks are erased in turn. A reset's erases don't count as turns.
10. `writes_left` never promises too much, even after cuts, if no more follow.
11. Blocks that hold anything at all read as some value, with no repair, and an uncut update of them works.
12. A block takes at most three times the ordinary layout's bytes, plus two. A 32-bit register's takes at most 300 for 100 writes.
13. Sizing by bytes gives the same layout as asking for the largest number of writes that fits.
14. After a finished reset, both blocks are erased, whatever they held before. The guarantee and the turns then start afresh, as on a new device.
15. A reset never erases a block that's already erased by then. It takes no steps exactly when both are erased already.
16. After a stop between steps, asking for the same update or reset gives exactly the steps that were left, whatever the blocks held.
17. If the blocks began erased, a reset that's cut during a step next gives no more steps than were unfinished, counting that one.
18. A reset's erases alone leave both blocks erased.

## Other rules
- The same arguments must always give the same arrangement of cells, ordinary or durable, since stored cells outlive a version of the package. That includes how sizing breaks ties. arrangement.stet defines it, and neither the meaning of that file's definitions nor the answers in tests/stored* may change.
- Cell n is bit n % 8 of byte n / 8, counting from the lowest. Spare bits are never read or set. They're in an ordinary layout's last byte, and in the last byte of each of a durable block's three parts.
- A program that says `must not panic` can be released with any of the package's calls in it. The gate doesn't check that, so run slow/no_panic.sh after changing code or claims.
- An erase is only due when the code finds no room, so updates go on past the guarantee for as long as they fit. README.md says what room each code looks for.
- An update is all or nothing. If part of a value doesn't fit, no bits are returned.
- If the cells are the wrong size and the value is too large as well, the failure is `WrongSize`. If both blocks are the wrong size, it gives the first one's.
- No step of a durable update has an empty mask.
- If neither block has a value, and an update has to erase the second while the first holds an unfinished write, it begins by setting one cell of the first. That cancels the write, which could otherwise cost the first block its turn at being erased (rule 9). No other update takes four steps.
- A durable layout's `writes_left` counts one block, even while the other is erased.
