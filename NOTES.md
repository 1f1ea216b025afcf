# Notes

## Rules that must always hold
For every layout:

1. A mask has only cells that are clear, and nothing but an erase clears a cell.
2. After a finished update, the cells read as exactly the new value.
3. Writing the value that's already there uses nothing, even when the cells are worn out, or after a power cut.
4. A layout guarantees at least as many writes as were asked for, and a series of uncut updates makes that many before it needs an erase.
5. Erased cells read as 0 and take any value, so one erase is always enough.
6. The same arguments always give the same arrangement of cells, down to how sizing breaks ties, since stored cells outlive a version of the package. Neither the meaning of arrangement.stet's definitions nor the answers in tests/stored* may change.
7. A program that says `must not panic` can be released with any of the package's calls in it. The gate doesn't check that, so run slow/no_panic.sh after changing code or claims.

For durable layouts, where a change is either an update or a reset:

8. A change has at most four steps, and each either sets cells in one block or erases one.
9. If the blocks began erased, then wherever a change is cut, and whatever cuts came before, they read as they did just before it, or as they would after it.
10. After a stop between steps, asking for the same change gives exactly the steps that were left, whatever the blocks held.
11. An update erases at most once, and a series of uncut updates erases the blocks in turn.
12. A reset leaves both blocks erased, whatever they held, so the guarantee and the turns start afresh. Its erases are enough for that by themselves, and none is of a block that's erased by then. It has no steps exactly when both are erased already.
13. If the blocks began erased, a reset that's cut during a step next gives no more steps than were unfinished, counting that one.
14. `writes_left` never promises too much, even after cuts, if no more follow.
15. Blocks that hold anything at all read as some value, with no repair, and an uncut update of them works.
16. A block takes at most three times the ordinary layout's bytes, plus two. A 32-bit register's takes at most 300 for 100 writes.
17. Sizing by bytes gives the same layout as asking for the largest number of writes that fits.

## Other rules
- Cell n is bit n % 8 of byte n / 8, counting from the lowest. The spare bits are in an ordinary layout's last byte, and in the last byte of a durable block's header and of each of its two slots.
- An update is all or nothing. If part of a value doesn't fit, no bits are returned.
- A durable update takes four steps only if neither block has a value, and it has to erase the second while the first holds an unfinished write. It begins by setting one cell of the first. That cancels the write, which could otherwise cost the first block its turn at being erased (rule 11).
- A durable layout's `writes_left` counts one block, even while the other is erased.
