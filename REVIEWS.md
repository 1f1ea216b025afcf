# Reviews

## 2027-01-07, at 5727c6e
**No bug found in the program.** One sentence of README.md promised more than the program does: that a durable `writes_left` falls by exactly one for each single write. In `DurableLayout.flag_set(2, 10)`, writing 1, 2 and 3 leaves 9, 7 and 7. That's a safe answer, so the sentence is what's wrong.

### What was tried
All of it ran from a separate project that added the package with `stet add`.
- Every kind and width, at 13 numbers of writes from 1 to 1,000: 5 million ordinary updates, and 7.5 million durable updates and resets. The values included repeats, 0, the largest, falls and going round. About one durable call in six was cut, some with only the block's first byte changed, or all but that. There was no wrong value, early erase, needless erase, empty mask or panic.
- `fitting` for 64 bits, in blocks from 4 KB to 16 MB. Times grew with the size, and the slowest update took 0.3 s. Sizing for 2^56 bytes took under 0.5 s. Blocks of 0 to 2 bytes were refused, even for one bit.
- The demo, and `stet release` and `stet prove deps` in the caller's project.

### Gaps for the owner to decide
Each of these follows from a limit that README.md or a ticket names, and each could hurt a user. The layout is `DurableLayout.register(16, 10)` unless another is given.

1. **One worn cell can stop a reset for good.** Write 4821 and reset. The first step sets a cell of the second block. If that cell won't set, README.md says to drop the other steps and reset again, which gives the same steps, so 4821 is never erased. Likewise, a write of 7 or 9 needs one particular cell of the tally, and every retry asks for it again.
2. **A cut erase that sets a cell can bring back an old value.** The ticket rules that out, but README.md suggests flash, and some flash programs a block before it erases it. Write 1 to 20, and start on 21, which erases the first block. If the cut leaves that block's first three cells as 0, 0, 1, the blocks read 10.
3. **A cut reset can look finished.** Write 4821, reset, and cut after the first step. The blocks read 0, and the first still holds 4821. Only another call of `reset` shows that it's unfinished, and nothing tells a restarted device that one had begun.
4. **Leftovers make a cut unsafe long after the first update.** From two blocks with every bit set, write 1 to 10, and cut the erase for 11 so that the first block begins 0, 1, 0. The blocks read 0. No call says whether blocks are safe from this.
5. **Damage, or the wrong layout, gives a wrong value and no failure.** After writing 1, 2 and 3, a tally cell that reads as clear again gives 2. Blocks that hold 5 in `DurableLayout.register(32, 100)` read 0 in `fitting(:counter, 32, 267)`.
6. **A reset only looks at the layout's cells.** A block with only spare bits set isn't erased. Nor is one whose leftovers are all past `block_bytes()`, which for `fitting(:register, 32, 4096)` is the last 382 bytes of the device's block.
7. **An ordinary layout's cut update can leave a third value.** In `Layout.flag_set(16, 100)`, going from 256 to 260 can read 257.
