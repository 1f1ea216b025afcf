# Notes

## Open questions
- **Must a durable update erase a block that's already erased?** The ticket doesn't say. It takes cells to read steadily, so a block that reads as erased is used as it is, and two new blocks both fill up before the first erase. The alternative is to erase it anyway, which costs wear, but suits a device whose half-erased cells can drift.
- **Should a durable layout's `writes_left` count a second block that's still erased?** The ticket only says that it never promises too much. It counts one block, so it runs down from `writes()` as an ordinary layout's does, and can be 0 although the next update needs no erase. The alternative is to add `writes()` while the other block is erased.

## Rules that must always hold
1. An update never clears a bit, except by a durable layout's erase step.
2. After a finished update, the cells read as exactly the new value.
3. Writing the value that's already there uses nothing, even when the cells are worn out, or after a power cut.
4. Without power cuts, an erase is never demanded before the guaranteed number of writes has been made.
5. A layout guarantees at least as many writes as were asked for.
6. Erased cells read as 0 and take any value, so one erase is always enough.

For durable layouts:

7. If the blocks began erased, then wherever an update is cut, and whatever cuts came before, they read as the value that they had just before that update, or as its new value.
8. An update has at most four steps, and at most one is an erase. Each of the others sets clear cells in one block.
9. Without cuts, the blocks are erased in turn.
10. `writes_left` never promises too much, even after cuts, if no more follow.
11. Blocks that hold anything at all read as some value, with no repair, and an uncut update of them works.
12. A block takes at most three times the ordinary layout's bytes, plus two. A 32-bit register's takes at most 300 for 100 writes.
13. Sizing by bytes gives the same layout as asking for the largest number of writes that fits.

## Other rules
- The same arguments must always give the same arrangement of cells, ordinary or durable, since stored cells outlive a version of the package. That includes how sizing breaks ties. arrangement.stet defines it, and neither the meaning of that file's definitions nor the answers in tests/stored* may change.
- Cell n is bit n % 8 of byte n / 8, counting from the lowest. Spare bits are never read or set. They're in an ordinary layout's last byte, and in the last byte of each of a durable block's three parts.
- An erase is only due when the code finds no room, so updates go on past the guarantee for as long as they fit. README.md says what room each code looks for.
- An update is all or nothing. If part of a value doesn't fit, no bits are returned.
- If the cells are the wrong size and the value is too large as well, the failure is `WrongSize`. If both blocks are the wrong size, it gives the first one's.
- No step of a durable update has an empty mask.
